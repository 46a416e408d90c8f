import ./plain/grid { Grid }
import ./scene

fn whole_filled(values: Grid<F32>, trust: Grid<F32>) -> Grid<F32> {
  area = scene.region_of(values.map(_ => u8(255)))
  var packed = area.map_rows(y => region.pack(area.rows[y], values.rows[y], 0.0))
  gaps(
    area,
    edit packed,
    area.map_rows(y => region.pack(area.rows[y], trust.rows[y].map(weight => weight > 0.0), false)),
  )
  region.unpack(area, packed, 0.0)
}

type Side = Int where 1 <= it <= 20

test "one known value fills a whole plane" (width: Side, height: Side, place: u16) {
  trust =
    grid.filled_by(width, height, (x, y) => F32(Int(y * width + x == place % (width * height))))
  found = whole_filled(trust.map(weight => F32(if weight > 0.0 { 3 } else { 99 })), trust)
  expect found.rows.all(row => row.all(value => value.is_near(3.0, 0.0001)))
}

test "a gap runs smoothly between its sides, which are kept" {
  values = grid.filled_by(32, 1, (x, _) => F32(if x < 8 { 1 } else if x < 24 { 99 } else { 2 }))
  row = whole_filled(values, values.map(value => F32(Int(value < 99.0)))).rows[0]
  expect row[7] == 1.0 and row[24] == 2.0
  for x in 8..=24 { expect 0.0 <= row[x] - row[x - 1] < 0.2 }
}
