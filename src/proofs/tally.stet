// Why adding up light a digit and a block at a time gives its exact total.
part of tally

proof fn light_joins(levels: [u8], is_counted: [Bool], at: Int, size: Int) {
  require 0 <= at, 0 <= size, at + size <= min(levels.size, is_counted.size)

  claim total_light(levels, is_counted[..at + size])
    == total_light(levels, is_counted[..at])
      + total_light(levels[at..][..size], is_counted[at..][..size])
}

spec fn total_digits(digit: Int, levels: [u8], is_counted: [Bool], start: Int, end: Int) -> Int {
  require 0 <= digit < 5

  range_list(start, end)
    .sum(i => if is_counted.get(i) == true { Int(digits[digit][levels.get(i) else 0]) } else { 0 })
}

spec fn block_digits(digit: Int, bytes: [u8; 64], counted: [u8; 64]) -> Int {
  require 0 <= digit < 5

  range_list(0, 64).sum(k => if counted[k] == 0 { 0 } else { Int(digits[digit][bytes[k]]) })
}

spec fn digits_below(digit: Int, bytes: [u8; 64], counted: [u8; 64], limit: Int) -> Int {
  require 0 <= digit < 5

  range_list(0, 64)
    .sum(k => if counted[k] == 0 or bytes[k] >= limit { 0 } else { Int(digits[digit][bytes[k]]) })
}

proof fn digits_make_light(level: u8) {
  claim exact_light[level]
    == digits[0][level] + 256 * (
      digits[1][level]
        + 256 * (digits[2][level] + 256 * (digits[3][level] + 256 * digits[4][level]))
    )
}

proof fn digits_make_total(levels: [u8], is_counted: [Bool], size: Int) {
  require 0 <= size <= is_counted.size

  claim total_light(levels, is_counted[..size]) == range_list(0, 5)
    .sum(digit => total_digits(digit, levels, is_counted, 0, size) * (1 << (8 * digit)))

  if size > 0 {
    digits_make_total(levels, is_counted, size - 1)
    digits_make_light(levels.get(size - 1) else 0)
    prove total_light(levels, is_counted[..size])
      == total_light(levels, is_counted[..size - 1])
        + if is_counted[size - 1] { exact_light[levels.get(size - 1) else 0] } else { 0 }
    prove every digit in 0..5 {
      total_digits(digit, levels, is_counted, 0, size)
        == total_digits(digit, levels, is_counted, 0, size - 1)
          + if is_counted[size - 1] { Int(digits[digit][levels.get(size - 1) else 0]) } else { 0 }
    }
  }
}
