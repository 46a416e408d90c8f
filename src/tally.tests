import random

expect color.light_of_byte.all(
  light => (F64(light) * F64(exact_parts)).floor() == F64(light) * F64(exact_parts)
)

test "the mean is a plain loop's, whether or not neighbors are alike" (
  seed: u16,
  spread: u8,
  lowest: u8,
) {
  var rng = random.new(seed), tally = Tally(), total = 0.0
  red = List.filled_by(192, _ => lowest +% u8(rng.below(Int(spread) + 1)))
  marks = List.filled_by(192, i => i == 0 or rng.below(4) > 0)
  for i, level in red {
    if marks[i] { total += F64(color.light_of_byte[level]) }
  }

  tally.add(Levels { red, green: List.filled(192, u8(0)), blue: List.filled(192, u8(255)) }, marks)
  count = marks.count(is_marked => is_marked)
  expect tally.mean() == Rgb { red: F32(total) / F32(count), green: 0.0, blue: 1.0 }
}

test "a row longer than an i32 could add up is averaged" {
  set_time_limit(120s)
  levels = List.filled(max_pixels + 64, u8(254))
  var tally = Tally()
  tally.add(Levels { red: levels, green: levels, blue: levels }, List.filled(levels.size, true))
  expect tally.mean().red.is_near(color.light_of_byte[254], 1e-7)
}
