test "spans hold each masked pixel once, with its coverage" (marks: List<u8?>) {
  coverage = marks.map(mark => mark else 0)
  row = Row.of(coverage)
  expect row.spans.sum(span => span.size()) == coverage.count(c => c > 0)
  expect row.coverage.size % row_unit == 0 and row.pack(coverage, 0) == row.coverage
  expect row.unpack(row.coverage, coverage.size, 0) == coverage
}
