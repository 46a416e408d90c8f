// What can be wrong with a swatch that recoloring can't make up for, so that it gets a caution.
import ./color { Pixel }
import ./mask { Swatch }

// Whether the pixels that aren't solid have more than a tenth of the weight.
pub fn is_too_soft(swatch: Swatch) -> Bool {
  claim result == is_over_soft_limit(swatch)

  10 * total_of(swatch, :soft_weight) > total_of(swatch, :weight)
}

// Whether more than 1 in 20 of the solid pixels have a channel at 255, and aren't pure white.
pub fn is_overexposed(swatch: Swatch) -> Bool {
  claim result == is_over_exposure_limit(swatch)

  20 * total_of(swatch, :cut_off) > total_of(swatch, :solid)
}

pub spec fn is_over_soft_limit(swatch: Swatch) -> Bool {
  10 * total(swatch, :soft_weight) > total(swatch, :weight)
}

pub spec fn is_over_exposure_limit(swatch: Swatch) -> Bool {
  20 * total(swatch, :cut_off) > total(swatch, :solid)
}

// Something to add up over the masked pixels.
type Measure = weight | soft_weight | solid | cut_off

spec fn total(swatch: Swatch, measure: Measure) -> Int {
  range_list(0, swatch.region.rows.size)
    .sum(y => row_total(swatch.region.rows[y].coverage, swatch.pixels.get(y) else [], measure))
}

spec fn row_total(coverage: [u8], pixels: [Pixel], measure: Measure) -> Int {
  range_list(0, coverage.size).sum(at => amount(coverage[at], pixels.get(at) else 0, measure))
}

spec fn amount(coverage: u8, pixel: Pixel, measure: Measure) -> Int {
  (red, green, blue, alpha) = (pixel % 256, pixel / 256 % 256, pixel / 65_536 % 256, pixel >> 24)
  is_solid = coverage >= 250 and alpha >= 250
  match measure {
    :weight => min(coverage, alpha)
    :soft_weight => if is_solid { 0 } else { min(coverage, alpha) }
    :solid => Int(is_solid)
    :cut_off =>
      Int(is_solid and max(red, max(green, blue)) == 255 and min(red, min(green, blue)) < 255)
  }
}

fn total_of(swatch: Swatch, measure: Measure) -> Int {
  claim result == total(swatch, measure)

  swatch.region
    .map_rows(y => total_in(swatch.region.rows[y].coverage, swatch.pixels[y], measure))
    .sum()
}

// A row's padding has no coverage, so it adds nothing.
simd fn total_in(coverage: [u8], pixels: [Pixel], measure: Measure) -> Int {
  require pixels.size == coverage.size

  claim result == row_total(coverage, pixels, measure)

  var sum = 0
  for at in 0..coverage.size { sum += amount_of(coverage[at], pixels[at], measure) }
  sum
}

inline fn amount_of(coverage: u8, pixel: Pixel, measure: Measure) -> u8 {
  claim result == amount(coverage, pixel, measure)

  is_solid = mask.is_solid(coverage, pixel)
  weight = min(coverage, color.alpha_of(pixel))
  (red, green, blue) = (u8.wrap(pixel), u8.wrap(pixel >> 8), u8.wrap(pixel >> 16))
  match measure {
    :weight => weight
    :soft_weight => if is_solid { 0 } else { weight }
    :solid => u8(is_solid)
    :cut_off => u8(is_solid & (max(red, max(green, blue)) == 255) & ((red & green & blue) != 255))
  }
}
