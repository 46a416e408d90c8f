// What the user should know about a photo before trusting any of its variants. Each caution has a
// case, a rule and a message here, and a rule reads only the `Evidence`.
import ./color { Pixel }
import ./mask { Swatch }

// They're shown in this order.
pub type Caution = not_srgb | too_soft | overexposed | dull

// `Product.new` gathers this as it goes, since the photo and the swatch are dropped on the way.
pub data Evidence {
  is_srgb: Bool,
  totals: Totals,
  peak: F32?,  // how bright the strong highlights are, if there are any
}

pub fn deserved(evidence: Evidence) -> List<Caution> {
  claim every caution: Caution { result.has(caution) == caution.applies(evidence) }

  Caution.all.filter(caution => caution.applies(evidence))
}

// Noise alone makes fainter highlights than this, and no finish can brighten those to satin's.
const min_peak: F32 = 0.1

fn Caution.applies(self, evidence: Evidence) -> Bool {
  Evidence { is_srgb, totals, peak } = evidence
  match self {
    :not_srgb => not is_srgb
    :too_soft => 10 * totals.soft_weight > totals.weight
    :overexposed => 20 * totals.cut_off > totals.solid
    :dull => (peak else 0.0) < min_peak
  }
}

pub fn Caution.message(self) -> Text {
  match self {
    :not_srgb => "The photo isn't in sRGB, so no shade will show as its target. Convert it first."
    :too_soft => "Much of the swatch isn't solid, so it loses its gloss and texture. "
      + "Paint the mask pure white on all the lipstick, and keep the photo opaque there. "
      + "For a cut-out, use its alpha as the mask, and not its colors."
    :overexposed => "The swatch is overexposed, so dark shades may turn gray "
      + "on its lit side. Photograph it again with less light."
    :dull => "The swatch has no highlights, or only faint ones, so gloss will look dull."
  }
}

// Sums over the masked pixels.
pub data Totals {
  weight: Int,       // Each weighs the smaller of its coverage and its alpha.
  soft_weight: Int,  // the weight of those that aren't solid
  solid: Int,        // how many are solid
  cut_off: Int,      // how many of those have a channel at 255, and aren't pure white
}

pub fn Totals.of(swatch: Swatch) -> Totals {
  claim result.weight == total(swatch, :weight)
    and result.soft_weight == total(swatch, :soft_weight)
  claim result.solid == total(swatch, :solid) and result.cut_off == total(swatch, :cut_off)

  Totals {
    weight: total_of(swatch, :weight),
    soft_weight: total_of(swatch, :soft_weight),
    solid: total_of(swatch, :solid),
    cut_off: total_of(swatch, :cut_off),
  }
}

// Whether the pixels that aren't solid have more than a tenth of the weight.
pub spec fn is_over_soft_limit(swatch: Swatch) -> Bool {
  10 * total(swatch, :soft_weight) > total(swatch, :weight)
}

// Whether more than 1 in 20 of the solid pixels are cut off.
pub spec fn is_over_exposure_limit(swatch: Swatch) -> Bool {
  20 * total(swatch, :cut_off) > total(swatch, :solid)
}

// Something to add up over the masked pixels.
type Measure = weight | soft_weight | solid | cut_off

spec fn total(swatch: Swatch, measure: Measure) -> Int {
  range_list(0, swatch.region.rows.size)
    .sum(y => row_total(swatch.region.rows[y].coverage, swatch.pixels.get(y) else [], measure))
}

spec fn row_total(coverage: [u8], pixels: [Pixel], measure: Measure) -> Int {
  range_list(0, coverage.size).sum(at => amount(coverage[at], pixels.get(at) else 0, measure))
}

spec fn amount(coverage: u8, pixel: Pixel, measure: Measure) -> Int {
  (red, green, blue, alpha) = (pixel % 256, pixel / 256 % 256, pixel / 65_536 % 256, pixel >> 24)
  is_solid = coverage >= 250 and alpha >= 250
  match measure {
    :weight => min(coverage, alpha)
    :soft_weight => if is_solid { 0 } else { min(coverage, alpha) }
    :solid => Int(is_solid)
    :cut_off =>
      Int(is_solid and max(red, max(green, blue)) == 255 and min(red, min(green, blue)) < 255)
  }
}

fn total_of(swatch: Swatch, measure: Measure) -> Int {
  claim result == total(swatch, measure)

  swatch.region
    .map_rows(y => total_in(swatch.region.rows[y].coverage, swatch.pixels[y], measure))
    .sum()
}

// A row's padding has no coverage, so it adds nothing.
simd fn total_in(coverage: [u8], pixels: [Pixel], measure: Measure) -> Int {
  require pixels.size == coverage.size

  claim result == row_total(coverage, pixels, measure)

  var sum = 0
  for at in 0..coverage.size { sum += amount_of(coverage[at], pixels[at], measure) }
  sum
}

inline fn amount_of(coverage: u8, pixel: Pixel, measure: Measure) -> u8 {
  claim result == amount(coverage, pixel, measure)

  is_solid = mask.is_solid(coverage, pixel)
  weight = min(coverage, color.alpha_of(pixel))
  (red, green, blue) = (u8.wrap(pixel), u8.wrap(pixel >> 8), u8.wrap(pixel >> 16))
  match measure {
    :weight => weight
    :soft_weight => if is_solid { 0 } else { weight }
    :solid => u8(is_solid)
    :cut_off => u8(is_solid & (max(red, max(green, blue)) == 255) & ((red & green & blue) != 255))
  }
}
