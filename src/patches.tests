expect Patches { pixels: 3, count: 2 }.totals([1, 10, 100]) == [12, 210]
expect Patches { pixels: 60, count: 7 }.reach(3) == Range { start: 25, end: 35 }

test "a patch's total is what its pixels' parts add up to" (first: u8, rest: List<u8>, seed: u8) {
  values = ([first] + rest).map(value => Int(value))
  line = Patches { pixels: values.size, count: 1 + seed % values.size }
  parts = values.flat_map(value => List.filled(line.count, value))
  expected = parts.chunks(line.pixels).map(patch => patch.sum())
  expect line.totals(values) == expected

  for patch, total in expected {
    Range { start, end } = line.reach(patch)
    weights = List.filled_by(line.pixels, pixel => Int(line.weight(patch, pixel)))
    expect every pixel, weight in weights { (weight > 0) == (start <= pixel < end) }
    expect List.filled_by(line.pixels, pixel => weights[pixel] * values[pixel]).sum() == total
  }
}
