// Separates a swatch one whole rectangle at a time, as a check on src/layers.
import random
import /src/color { Pixel, Rgb }
import ./fill
import ./grid { Grid }
import ./window { Window }

// Estimates are made from about this many pixels, which puts a mean within a fraction of a percent.
const sample_size = 32_768

// Light under this is mostly the camera's noise. Adding it keeps ratios steady in black lipstick.
const noise_floor: F32 = 0.002

// A step of this many stops is a crease or a facet, which is shading. Smaller ones are texture.
const crease_stops: F32 = 0.5

// A step of this much white is the rim of a highlight. Smaller ones are noise.
const highlight_rim: F32 = 0.02

// The mask's rectangle, with 0 for each pixel that's outside the mask.
pub data Swatch { pixels: Grid<Pixel>, coverage: Grid<u8> }

pub data Spot { x: Size, y: Size }

pub data Layers {
  swatch: Swatch,
  span: Size,             // the side of a square with as many pixels as are solid
  body: Rgb,              // the lipstick's typical color
  shading: Grid<F32>,     // broad light and shadow, as a factor around 1
  texture: Grid<F32>,     // fine grain and streaks, as a factor around 1
  highlights: Grid<F32>,  // reflected white light, which is exactly 0 away from highlights
  sheen: Grid<F32>,       // the highlights as a rough surface would scatter them
  peak: F32?,             // how bright the strong highlights are, if there are any
  sample: List<Spot>,     // some of the pixels for which `is_measured` holds, and at least one
}

pub fn Swatch.is_solid(self, x: Int, y: Int) -> Bool {
  @coverage.at(x, y) >= 250 and @pixels.at(x, y) >> 24 >= 250
}

// Whether a pixel counts toward a variant's average color.
pub fn Layers.is_measured(self, x: Int, y: Int) -> Bool {
  @swatch.is_solid(x, y) and @highlights.at(x, y) == 0.0
}

// Only solid pixels are read. The others get their layers from the solid ones nearby.
pub fn separate(take swatch: Swatch) -> Layers {
  solid = grid.filled_by(swatch.pixels.width, swatch.pixels.height(), (x, y) => {
    F32(if swatch.is_solid(x, y) { 1 } else { 0 })
  })

  area = solid.rows.sum(row => row.count(weight => weight == 1.0))
  spots = sample_of_solid(swatch, area.ceil_div(sample_size))
  body = median_color(spots.map(spot => Rgb.of(swatch.pixels.at(spot.x, spot.y))))

  // Windows grow with the swatch, so that a photo separates alike at any resolution.
  span = area.isqrt()
  broad_radius = max(span / 30, 2)
  broad = Window(broad_radius, solid)

  luminance = swatch.pixels.map(pixel => Rgb.of(pixel).luminance())
  surround = Window(max(span / 5, 3), solid).mean(luminance)
  white = swatch.pixels.zip(surround, (pixel, around) => reflected_white(pixel, around, body))
  steady_white = Window(max(span / 300, 1), solid).smooth(white, highlight_rim)
  shiny = may_shine(swatch, broad_radius)
  highlights = only_where(shiny, fill.gaps(standing_out(steady_white, spots, body), solid))

  stops = stops_of_light(luminance, highlights, solid, body, broad_radius)
  broad_stops = broad.smooth(stops, crease_stops)
  whites = spots.map(spot => highlights.at(spot.x, spot.y)).sorted_by(strength => strength)
  strengths = whites.filter(strength => strength > 0.0)
  brightest = whites[whites.size - 1 - whites.size / 4096]  // Any above this may be dust.
  Layers {
    swatch,
    span,
    body,
    shading: broad_stops.map(level => level.exp2()),
    texture: stops.zip(broad_stops, (level, broad_level) => (level - broad_level).exp2()),
    // One mean alone would leave square edges.
    sheen: only_where(shiny, broad.mean(broad.mean(highlights))),
    peak: if strengths.is_empty() {
      none
    } else {
      max(percentile(strengths, 95), 0.75 * brightest)
    },
    sample: spots.filter(spot => highlights.at(spot.x, spot.y) == 0.0),
    highlights,
  }
}

// A pixel that isn't solid has no highlight, unless at least half the masked ones around it are.
fn may_shine(swatch: Swatch, radius: Size) -> Grid<Bool> {
  (width, height) = (swatch.coverage.width, swatch.coverage.height())
  grid.filled_by(width, height, (x, y) => {
    if swatch.is_solid(x, y) { return true }

    var masked = 0, solid = 0
    for near_y in max(y - radius, 0)..min(y + radius + 1, height) {
      for near_x in max(x - radius, 0)..min(x + radius + 1, width) {
        masked += Int(swatch.coverage.at(near_x, near_y) > 0)
        solid += Int(swatch.is_solid(near_x, near_y))
      }
    }

    2 * solid >= masked
  })
}

fn only_where(is_kept: Grid<Bool>, plane: Grid<F32>) -> Grid<F32> {
  plane.zip(is_kept, (value, keeps) => if keeps { value } else { 0.0 })
}

// Takes about one solid pixel in `stride`. The gaps vary, or they could line up with a pattern.
fn sample_of_solid(swatch: Swatch, stride: Int) -> List<Spot> {
  var spots = List<Spot>(), rng = random.new(0), to_skip = 0
  for y in 0..swatch.pixels.height() {
    for x in 0..swatch.pixels.width {
      if not swatch.is_solid(x, y) { continue }
      if to_skip == 0 {
        spots.push(Spot { x, y })
        to_skip = rng.below(2 * stride - 1)
      } else {
        to_skip -= 1
      }
    }
  }

  spots
}

fn percentile(take values: List<F32>, percent: Int) -> F32 {
  require not values.is_empty(), 0 <= percent < 100

  values.sort_by_int(value => value.ordered_bits())
  values[values.size * percent / 100]
}

fn median_color(colors: [Rgb]) -> Rgb {
  Rgb {
    red: percentile(colors.map(rgb => rgb.red), 50),
    green: percentile(colors.map(rgb => rgb.green), 50),
    blue: percentile(colors.map(rgb => rgb.blue), 50),
  }
}

// How much of a pixel's luminance the pigment doesn't explain. White has no tint, so the pixel's
// share of the body's tint says how well the pigment is lit. A gray or black lipstick has no tint
// to go by, and there a highlight is whatever is far brighter than its surround.
inline fn reflected_white(pixel: Pixel, surround: F32, body: Rgb) -> F32 {
  rgb = Rgb.of(pixel)
  tint = body.map(channel => channel - (body.red + body.green + body.blue) / 3.0)
  faint_tint = 0.15 * body.luminance() + 5.0 * noise_floor
  doubt = faint_tint * faint_tint

  by_tint = body.luminance() * rgb.dot(tint)
  by_surround = doubt * min(rgb.luminance(), 1.4 * surround)
  explained = (by_tint + by_surround) / (tint.dot(tint) + doubt)

  // No channel may have gained less than a quarter of the white, or it's a second tone.
  white = rgb.luminance() - explained
  for channel, seen in rgb.channels() {
    share = body.channels()[channel] / (body.luminance() + noise_floor)
    gain = seen - share * min(explained, 1.4 * surround)
    if white > 0.0 and 4.0 * gain < white { return 0.0 }
  }

  white
}

// Keeps the white that's clearly more than the typical pixel's, and fades it in to avoid an
// outline. So at least half of the spots are left with no highlight.
fn standing_out(white: Grid<F32>, spots: [Spot], body: Rgb) -> Grid<F32> {
  typical = max(percentile(spots.map(spot => white.at(spot.x, spot.y)), 50), 0.0)
  margin = 0.004 + 0.04 * body.luminance()
  white.map(amount => {
    excess = amount - typical
    if excess > margin { excess - margin * margin / excess } else { 0.0 }
  })
}

// The light on the pigment, in stops above the body color.
fn stops_of_light(
  luminance: Grid<F32>,
  highlights: Grid<F32>,
  solid: Grid<F32>,
  body: Rgb,
  radius: Size,
) -> Grid<F32> {
  usual = body.luminance() + noise_floor
  seen = luminance.map(light => stops_above(light, usual))
  clear = solid.zip(highlights, (weight, white) => if white == 0.0 { weight } else { 0.0 })
  nearby = fill.gaps(Window(radius, clear).mean(seen), clear)

  stops = grid.filled_by(seen.width, seen.height(), (x, y) => {
    white = highlights.at(x, y)
    if white == 0.0 { return seen.at(x, y) }

    // A camera squeezes the tint out of a highlight, which then seems stronger than it is. Taking
    // it all away would leave a dark smudge, so that stops at the level of the clear pixels nearby.
    around = nearby.at(x, y)
    remainder = stops_above(max(luminance.at(x, y) - white, 0.0), usual)
    beneath = max(remainder, min(around, seen.at(x, y)))

    // A highlight that's as bright as the body drowns it altogether.
    around + (beneath - around) * max(1.0 - white / usual, 0.0)
  })

  fill.gaps(stops, solid)
}

inline fn stops_above(light: F32, usual: F32) -> F32 { ((light + noise_floor) / usual).log2() }
