// Averages finished bytes in linear light, which is the color that they blend to from a distance.
part proofs/tally

import masks
import ./color { Levels, Rgb }
import ./dot

// Every byte's light is a whole number of these parts of 1, so totals are exact.
const exact_parts = 1 << 35

// Each byte's light, in those parts.
const exact_light: List<Int> = color.light_of_byte.map(
  light => (F64(light) * F64(exact_parts)).to_int() else panic("light is at most 1")
)

// That number's five bytes, for each level.
const digits: [[u8; 256]; 5] = digits_of_light()

fn digits_of_light() -> [[u8; 256]; 5] {
  var table = [[u8(0); 256]; 5]
  for level, light in exact_light {
    for digit in 0..5 { table[digit][level] = u8.wrap(light >> (8 * digit)) }
  }

  table
}

// The light of the levels that are counted.
pub spec fn total_light(levels: [u8], is_counted: [Bool]) -> Int {
  range_list(0, is_counted.size)
    .sum(i => if is_counted[i] { exact_light[levels.get(i) else 0] } else { 0 })
}

// The digits of this many pixels add up within an i32.
const max_pixels = 1 << 20

// `totals` are in those parts of 1, for red, green and blue.
pub type Tally { pub readonly totals: [i128; 3], pub readonly count: Size }

pub fn Tally.new() -> Tally { Tally { totals: [0; 3], count: 0 } }

pub fn Tally.add(edit self, levels: Levels, is_counted: [Bool]) {
  require is_counted.size % 64 == 0

  claim @has_added(old self, levels, is_counted)

  var at: Size = 0
  while at < is_counted.size {
    // The pixels before `at` have been added.
    invariant at <= is_counted.size and @has_added(old self, levels, is_counted[..at])

    marks = is_counted[at..].first_items(max_pixels)
    @totals[0] += light_in(levels.red[at..][..marks.size], marks)
    @totals[1] += light_in(levels.green[at..][..marks.size], marks)
    @totals[2] += light_in(levels.blue[at..][..marks.size], marks)
    @count += count_of(marks)

    // Each channel's pieces add up to its whole row.
    proof light_joins(levels.red, is_counted, at, marks.size)
    proof light_joins(levels.green, is_counted, at, marks.size)
    proof light_joins(levels.blue, is_counted, at, marks.size)
    at += marks.size
  }
}

pub spec fn Tally.has_added(self, before: Tally, levels: Levels, is_counted: [Bool]) -> Bool {
  @totals[0] == before.totals[0] + total_light(levels.red, is_counted)
    and @totals[1] == before.totals[1] + total_light(levels.green, is_counted)
    and @totals[2] == before.totals[2] + total_light(levels.blue, is_counted)
    and @count == before.count + is_counted.count(is_marked => is_marked)
}

// Whether it has added up just the counted pixels of these rows.
pub spec fn Tally.is_of(self, rows: [Levels], is_counted: [List<Bool>]) -> Bool {
  if rows.size > is_counted.size { return false }
  ys = range_list(0, rows.size)
  @totals[0] == ys.sum(y => total_light(rows[y].red, is_counted[y]))
    and @totals[1] == ys.sum(y => total_light(rows[y].green, is_counted[y]))
    and @totals[2] == ys.sum(y => total_light(rows[y].blue, is_counted[y]))
    and @count == ys.sum(y => is_counted[y].count(is_marked => is_marked))
}

// Whether `average` is the mean light of the counted pixels of these rows. The sums are exact.
pub spec fn is_mean(average: Rgb, rows: [Levels], is_counted: [List<Bool>]) -> Bool {
  any exact: Tally {
    exact.is_of(rows, is_counted)
      and identical(average.red, F32(F64(exact.totals[0]) / F64(exact_parts)) / F32(exact.count))
      and identical(average.green, F32(F64(exact.totals[1]) / F64(exact_parts)) / F32(exact.count))
      and identical(average.blue, F32(F64(exact.totals[2]) / F64(exact_parts)) / F32(exact.count))
  }
}

pub fn Tally.mean(self) -> Rgb {
  Rgb { red: @mean_of(0), green: @mean_of(1), blue: @mean_of(2) }
}

fn Tally.mean_of(self, channel: Int) -> F32 {
  F32(F64(@totals[channel]) / F64(exact_parts)) / F32(@count)
}

pub simd fn count_of(marks: [Bool]) -> Size {
  claim result == marks.count(is_marked => is_marked)

  var count = 0
  for block in 0..marks.size / 64 {
    invariant count == marks[..64 * block].count(is_marked => is_marked)

    count += count_of_64(marks[64 * block..][..64])
  }

  count + marks.last_items(marks.size % 64).count(is_marked => is_marked)
}

inline fn count_of_64(marks: [Bool]) -> Int {
  require marks.size == 64

  claim result == marks.count(is_marked => is_marked)

  bits = masks.bitmask_x64(k => marks[k])
  prove bits.count_ones() == range_list(0, 64).count(k => (bits >> k) & 1 == 1)
  bits.count_ones()
}

// A shuffle can look up 64 levels, and neighbors are nearly always within that many of each other.
simd fn light_in(levels: [u8], is_counted: [Bool]) -> Int {
  require is_counted.size == levels.size <= max_pixels, levels.size % 64 == 0

  claim result == total_light(levels, is_counted)

  var sums = [[i32(0); 16]; 5]
  for block in 0..levels.size / 64 {
    invariant every digit in 0..5 {
      every sum in sums[digit] { 0 <= sum <= 4080 * block }
    }

    invariant every digit in 0..5 {
      sums[digit].sum() == total_digits(digit, levels, is_counted, 0, 64 * block)
    }

    var bytes = [u8(0); 64], counted = [u8(0); 64]
    for k in 0..64 { bytes[k] = levels[64 * block + k] }
    for k in 0..64 { counted[k] = u8(is_counted[64 * block + k]) }
    add_block(edit sums, bytes, counted, levels[64 * block + 32])
    prove every digit in 0..5 {
      block_digits(digit, bytes, counted)
        == total_digits(digit, levels, is_counted, 64 * block, 64 * block + 64)
    }
  }

  var total = 0
  for digit in 0..5 {
    invariant total == range_list(0, digit)
      .sum(d => total_digits(d, levels, is_counted, 0, levels.size) * (1 << (8 * d)))

    total += sum_of_lanes(sums[digit]) * (1 << (8 * digit))
  }

  proof digits_make_total(levels, is_counted, levels.size)
  total
}

inline fn sum_of_lanes(lanes: [i32; 16]) -> Int {
  proved require every lane in lanes { 0 <= lane <= 1 << 26 }

  claim result == lanes.sum()

  var sum: i32 = 0
  for k in 0..16 { sum +%= lanes[k] }
  sum
}

inline fn add_block(edit sums: [[i32; 16]; 5], bytes: [u8; 64], counted: [u8; 64], middle: u8) {
  proved require every mark in counted { mark <= 1 }
  proved require every digit in 0..5 {
    every sum in sums[digit] { 0 <= sum <= 1 << 26 }
  }

  claim every digit in 0..5 {
    every k in 0..16 { 0 <= sums[digit][k] <= (old sums)[digit][k] + 4080 }
  }

  claim every digit in 0..5 {
    sums[digit].sum() == (old sums)[digit].sum() + block_digits(digit, bytes, counted)
  }

  lowest = middle.clamp(32, 224) - 32
  if masks.bitmask_x64(k => (counted[k] != 0) & (bytes[k] -% lowest >= 64)) == 0 {
    add_range(edit sums, bytes, counted, lowest)
  } else {
    for quarter in 0..4 {
      invariant every digit in 0..5 {
        every k in 0..16 { 0 <= sums[digit][k] <= (old sums)[digit][k] + 1020 * quarter }
      }

      invariant every digit in 0..5 {
        sums[digit].sum()
          == (old sums)[digit].sum() + digits_below(digit, bytes, counted, 64 * quarter)
      }

      var within = [u8(0); 64]
      for k in 0..64 {
        within[k] = if bytes[k] -% u8(64 * quarter) < 64 { counted[k] } else { 0 }
      }

      add_range(edit sums, bytes, within, u8(64 * quarter))
      prove every digit in 0..5 {
        digits_below(digit, bytes, counted, 64 * quarter + 64)
          == digits_below(digit, bytes, counted, 64 * quarter) + block_digits(digit, bytes, within)
      }
    }
  }
}

inline fn add_range(edit sums: [[i32; 16]; 5], bytes: [u8; 64], counted: [u8; 64], lowest: u8) {
  require lowest <= 192

  // Each byte that's counted is one of the 64 levels from `lowest` up.
  proved require every k in 0..64 {
    counted[k] == 0 or (counted[k] == 1 and lowest <= bytes[k] < lowest + 64)
  }

  proved require every digit in 0..5 {
    every sum in sums[digit] { 0 <= sum <= 1 << 27 }
  }

  claim every digit in 0..5 {
    every k in 0..16 { 0 <= sums[digit][k] <= (old sums)[digit][k] + 1020 }
  }

  claim every digit in 0..5 {
    sums[digit].sum() == (old sums)[digit].sum() + block_digits(digit, bytes, counted)
  }

  var weights = [i8(0); 64], places = [u8(0); 64]
  for k in 0..64 { weights[k] = i8.wrap(counted[k]) }
  for k in 0..64 { places[k] = bytes[k] -% lowest }
  for digit in 0..5 {
    invariant every d in digit..5 { sums[d] == (old sums)[d] }

    invariant every d in 0..digit {
      sums[d].sum() == (old sums)[d].sum() + block_digits(d, bytes, counted)
    }

    var range = [u8(0); 64], found = [u8(0); 64]
    for k in 0..64 { range[k] = digits[digit][Int(lowest) + k] }
    for k in 0..64 { found[k] = range[Int(places[k] & 63)] }
    add_lanes(edit sums[digit], found, weights)
  }
}

inline fn add_lanes(edit lanes: [i32; 16], found: [u8; 64], weights: dot.Weights) {
  proved require every weight in weights { weight is 0 | 1 }
  proved require every lane in lanes { 0 <= lane <= 1 << 27 }

  claim every k in 0..16 { 0 <= lanes[k] <= (old lanes)[k] + 1020 }
  claim lanes.sum()
    == (old lanes).sum()
      + range_list(0, 64).sum(k => if weights[k] == 0 { 0 } else { Int(found[k]) })

  for k in 0..16 {
    invariant every i in 0..16 {
      if i < k { 0 <= lanes[i] <= (old lanes)[i] + 1020 } else { lanes[i] == (old lanes)[i] }
    }

    invariant lanes.sum()
      == (old lanes).sum()
        + range_list(0, 4 * k).sum(i => if weights[i] == 0 { 0 } else { Int(found[i]) })

    lanes[k] +%= dot.of(found, weights, k)
  }
}
