type Side = Int where 1 <= it <= 20

test "one known value fills a whole plane" (width: Side, height: Side, place: u16) {
  trust =
    grid.filled_by(width, height, (x, y) => F32(Int(y * width + x == place % (width * height))))
  filled = gaps(trust.map(weight => F32(if weight > 0.0 { 3 } else { 99 })), trust)
  expect filled.rows.all(row => row.all(value => value.is_near(3.0, 0.0001)))
}

test "a gap runs smoothly between its sides, which are kept" {
  values = grid.filled_by(32, 1, (x, _) => F32(if x < 8 { 1 } else if x < 24 { 99 } else { 2 }))
  row = gaps(values, values.map(value => F32(Int(value < 99.0)))).rows[0]
  expect row[7] == 1.0 and row[24] == 2.0
  for x in 8..=24 { expect 0.0 <= row[x] - row[x - 1] < 0.2 }
}
