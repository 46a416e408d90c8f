fn ranges_of(bits: u16) -> List<Range> {
  columns = List.filled_by(16, x => x).filter(x => ((bits >> x) & 1) == 1)
  union(columns.map(x => Range { start: x, end: x + 1 }), [])
}

expect ranges_of(0b1_0110) == [Range { start: 1, end: 3 }, Range { start: 4, end: 5 }]
expect union(ranges_of(0b1000_0001), ranges_of(0b1000), min_gap: 3) == ranges_of(0b1000_1111)

test "ranges combine as bits do" (first: u16, second: u16) {
  expect union(ranges_of(first), ranges_of(second)) == ranges_of(first | second)
  expect without(ranges_of(first), ranges_of(first & second)) == ranges_of(first & ~second)
}
