// Averages finished bytes in linear light, which is the color that they blend to from a distance.
import masks
import ./color { Levels, Rgb }
import ./dot

// Every byte's light is a whole number of these parts of 1, so totals are exact.
const unit = 1 << 35

// That number's five bytes, for each level.
const digits: [[u8; 256]; 5] = digits_of_light()

fn digits_of_light() -> [[u8; 256]; 5] {
  var table = [[u8(0); 256]; 5]
  for level, light in color.light_of_byte {
    units = (F64(light) * F64(unit)).to_int() else panic("light is at most 1")
    for digit in 0..5 { table[digit][level] = u8.wrap(units >> (8 * digit)) }
  }

  table
}

// The digits of this many pixels add up within an i32.
const max_pixels = 1 << 20

pub type Tally { totals: [i128; 3], count: Size }

pub fn Tally.new() -> Tally { Tally { totals: [0; 3], count: 0 } }

pub fn Tally.add(edit self, levels: Levels, is_counted: [Bool]) {
  require is_counted.size % 64 == 0

  for at in 0..is_counted.size by max_pixels {
    marks = is_counted[at..].first_items(max_pixels)
    @totals[0] += light_in(levels.red[at..][..marks.size], marks)
    @totals[1] += light_in(levels.green[at..][..marks.size], marks)
    @totals[2] += light_in(levels.blue[at..][..marks.size], marks)
    @count += count_of(marks)
  }
}

pub fn Tally.mean(self) -> Rgb {
  [red, green, blue] = @totals.map(total => F32(F64(total) / F64(unit)) / F32(@count))[..]
    else panic("there are three")
  Rgb { red, green, blue }
}

pub simd fn count_of(marks: [Bool]) -> Size {
  var count = 0
  for block in 0..marks.size / 64 {
    count += masks.bitmask_x64(k => marks[64 * block + k]).count_ones()
  }

  count + marks.last_items(marks.size % 64).count(is_marked => is_marked)
}

// A shuffle can look up 64 levels, and neighbors are nearly always within that many of each other.
simd fn light_in(levels: [u8], is_counted: [Bool]) -> Int {
  require is_counted.size == levels.size <= max_pixels

  var sums = [[i32(0); 16]; 5]
  for block in 0..levels.size / 64 {
    var bytes = [u8(0); 64], counted = [u8(0); 64]
    for k in 0..64 { bytes[k] = levels[64 * block + k] }
    for k in 0..64 { counted[k] = u8(is_counted[64 * block + k]) }

    lowest = levels[64 * block + 32].clamp(32, 224) - 32
    if masks.bitmask_x64(k => (counted[k] != 0) & (bytes[k] -% lowest >= 64)) == 0 {
      add_range(edit sums, bytes, counted, lowest)
    } else {
      for quarter in 0..4 {
        var within = [u8(0); 64]
        for k in 0..64 {
          within[k] = if bytes[k] -% u8(64 * quarter) < 64 { counted[k] } else { 0 }
        }

        add_range(edit sums, bytes, within, u8(64 * quarter))
      }
    }
  }

  var total = 0
  for digit in 0..5 {
    var sum: i32 = 0
    for k in 0..16 { sum +%= sums[digit][k] }
    total += Int(sum) * (1 << (8 * digit))
  }

  total
}

// Each byte that's counted is one of the 64 levels from `lowest` up.
inline fn add_range(edit sums: [[i32; 16]; 5], bytes: [u8; 64], counted: [u8; 64], lowest: u8) {
  require lowest <= 192

  var weights = [i8(0); 64], places = [u8(0); 64]
  for k in 0..64 { weights[k] = i8.wrap(counted[k]) }
  for k in 0..64 { places[k] = bytes[k] -% lowest }
  for digit in 0..5 {
    var range = [u8(0); 64], found = [u8(0); 64]
    for k in 0..64 { range[k] = digits[digit][Int(lowest) + k] }
    for k in 0..64 { found[k] = range[Int(places[k] & 63)] }
    for k in 0..16 { sums[digit][k] +%= dot.of(found, weights, k) }
  }
}
