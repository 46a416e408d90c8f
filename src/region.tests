import ./plain/grid { Grid }

// Takes the masked pixels out of a whole row.
pub fn pack<T: Plain>(row: Row, whole: [T], padding: T) -> List<T> {
  var packed = List<T>()
  for span in row.spans { packed.extend(whole[span.left..span.right]) }
  packed.grow_to(row.coverage.size, padding)
  packed
}

// Spreads packed rows out over the whole rectangle.
pub fn unpack<T: Plain>(area: Region, packed: [List<T>], outside: T) -> Grid<T> {
  grid.from_rows(
    area.width,
    area.height(),
    y => area.rows[y].unpack(packed[y], area.width, outside),
  )
}

test "spans hold each masked pixel once, with its coverage" (marks: List<u8?>) {
  coverage = marks.map(mark => mark else 0)
  row = Row.of(coverage)
  expect row.spans.sum(span => span.size()) == coverage.count(c => c > 0)
  expect row.coverage.size % row_unit == 0 and pack(row, coverage, 0) == row.coverage
  expect row.unpack(row.coverage, coverage.size, 0) == coverage
}
