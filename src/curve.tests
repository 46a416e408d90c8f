// A painter finds a place by other roundings than it finds the light, so it may be this many
// floats off.
const slack = 4

fn is_right_if_sure(light: F32) -> Bool {
  for nudge in [-slack, 0, slack] {
    level = estimate(pieces, F32.from_bits(u32(Int(place_of(light).bits()) + nudge)))
    if is_sure(level) and byte(level) != color.to_byte(light) { return false }
  }

  true
}

fn first_light_of(level: u8) -> u32 {
  var low: u32 = 0, high = F32(1).bits()
  while low + 1 < high {
    middle = (low + high) / 2
    if color.to_byte(F32.from_bits(middle)) < level { low = middle } else { high = middle }
  }

  high
}

// Only a light that's near a boundary could be put on the wrong side of it.
test "a sure estimate is right on both sides of every boundary between bytes" {
  for level in 1..=255 {
    boundary = Int(first_light_of(u8(level)))
    for bits in boundary - 100..boundary + 100 { expect is_right_if_sure(F32.from_bits(u32(bits))) }
  }
}

test "nearly all estimates are sure, and those are right" {
  lights = List.filled_by(20_000, step => (F32(step) / 19_000.0).powi(2))
  expect lights.all(is_right_if_sure)
  expect lights.count(light => not is_sure(estimate(pieces, place_of(light)))) < 40
}

expect [F32(-1e-6), color.knee, 1.0, 1e30].all(is_right_if_sure)
