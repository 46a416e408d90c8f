// Takes the color out of a swatch, and leaves the layers that make it look real. In linear light,
//
//     pixel = body color × shading × texture + highlight × white
//
// since pigment colors the light that enters the lipstick, but not what its surface reflects.
import parallel
import random
import ./color { Pixel, Rgb }
import ./fill
import ./mask { Swatch }
import ./region { Packed, Plane, Region }
import ./tally { count_of }
import ./window { Window }

// Estimates are made from about this many pixels, which puts a mean within a fraction of a percent.
const sample_size = 32_768

// Light under this is mostly the camera's noise. Adding it keeps ratios steady in black lipstick.
const noise_floor: F32 = 0.002

// A step of this many stops is a crease or a facet, which is shading. Smaller ones are texture.
const crease_stops: F32 = 0.5

// A step of this much white is the rim of a highlight. Smaller ones are noise.
const highlight_rim: F32 = 0.02

// A highlight is at most this many times what it adds to its weakest channel, even in a warm light.
const max_imbalance: F32 = 4.0

// A pixel with more than this many times its surround's luminance is far brighter than it.
const max_contrast: F32 = 1.4

// A tint is too faint to go by if it's under this share of the body's luminance, plus the floor.
const faint_tint_share: F32 = 0.15
const faint_tint_floor: F32 = 5.0 * noise_floor

// White stands out if it's above the typical pixel's by this share of the body's luminance, plus
// the floor. Less than that may be grain or noise.
const margin_share: F32 = 0.04
const margin_floor: F32 = 0.004

// The peak is at least this share of the brightest highlight that can't be dust.
const min_peak_share: F32 = 0.75

// Up to one pixel in this many may be a speck of dust, which says nothing of the lipstick's shine.
const pixels_per_speck = 4096

// The light at one pixel: how much falls on the pigment, and how much white is reflected.
pub data Lighting { diffuse: F32, white: F32 }

pub inline fn Lighting.on(self, pigment: F32) -> F32 { pigment * @diffuse + @white }

// `at` is its place in the packed row.
pub data Spot { x: Size, y: Size, at: Size }

pub data Layers {
  region: Region,
  span: Size,         // the side of a square with as many pixels as are solid
  body: Rgb,          // the lipstick's typical color
  shading: Plane,     // broad light and shadow, as a factor around 1
  texture: Plane,     // fine grain and streaks, as a factor around 1
  highlights: Plane,  // reflected white light, which is exactly 0 away from highlights
  sheen: Plane,       // the highlights as a rough surface would scatter them
  peak: F32?,         // how bright the strong highlights are, if there are any
  // the pixels that count toward an average: solid, with no highlight
  measured: Packed<Bool>,
  sample: List<Spot>,       // some of those, and at least one
  edges: List<List<Edge>>,  // for each row
}

pub const edge_size = 16

// Pixels from `at` in a packed row, of which some are on a soft edge. Such a pixel's light is a
// share of the lipstick's, plus the backdrop's. The others have a share of 1, and no backdrop.
pub data Edge { at: Size, shares: [F32; edge_size], backdrop: [[F32; edge_size]; 3] }

data SoftPixel { at: Size, pixel: Pixel }

// Only solid pixels are read, and there has to be one. The others get their layers from the solid
// ones nearby, but a whole part that isn't solid gets no highlight or sheen. Each plane is dropped
// as soon as it can be, since they take most of the memory.
pub fn separate(take swatch: Swatch) -> Layers {
  claim result.region == swatch.region

  // Averages are taken from just the solid pixels that have no highlight.
  claim every y, row in swatch.region.rows {
    result.measured.get(y) is some(marks)
      and marks.size == row.coverage.size
      and every at, is_measured in marks {
        is_measured == (swatch.is_solid_at(y, at) and result.highlights.get(y)?.get(at) == 0.0)
      }
  }

  solid = swatch.region.map_rows(y => swatch.solid_in(y))
  Swatch { region: area, pixels } = take swatch
  counts = area.map_rows(y => count_of(solid[y]))
  spots = sample_of_solid(area, solid, counts, counts.sum().ceil_div(sample_size))
  body = median_color(spots.map(spot => Rgb.of(pixels[spot.y][spot.at])))
  soft = area.map_rows(y => soft_pixels(area.rows[y].coverage, pixels[y]))

  // Windows grow with the swatch, so that a photo separates alike at any resolution.
  span = counts.sum().isqrt()
  broad = Window { region: area, chosen: solid, radius: max(span / 30, 2) }

  // The highlights come first, since the pigment can only be seen once they're taken away.
  luminance = area.map_rows(y => luminance_in(pixels[y]))
  var highlights = highlights_of(pixels, luminance, body, spots, broad, span)
  may_shine = solid_or_surrounded(broad)
  keep_only(edit highlights, may_shine)
  measured = area.map_rows(y => clear_in(solid[y], highlights[y]))

  // What's left is the light on the pigment. Its broad part is shading, and the rest is texture.
  stops = stops_of_light(luminance, highlights, body, Window { ..broad, chosen: measured })
  (shading, texture) = shading_and_texture(stops, broad)

  var sheen = broad.mean(broad.mean(highlights))  // One mean alone would leave square edges.
  keep_only(edit sheen, may_shine)

  edges = area.map_rows(y => edges_in(soft[y], area.rows[y].coverage, body, at => Lighting {
    diffuse: shading[y][at] * texture[y][at],
    white: highlights[y][at],
  }))

  Layers {
    region: area,
    span,
    body,
    shading,
    texture,
    sheen,
    peak: peak_of(spots.map(spot => highlights[spot.y][spot.at])),
    sample: spots.filter(spot => measured[spot.y][spot.at]),
    highlights,
    measured,
    edges,
  }
}

simd fn clear_in(solid: [Bool], highlights: [F32]) -> List<Bool> {
  require highlights.size == solid.size

  List.filled_by(solid.size, i => solid[i] & (highlights[i] == 0.0))
}

// The solid pixels, which `around` chooses, and any other whose masked neighbors are at least half
// solid. So a highlight runs on over a thin edge or a speck, but not into a whole part.
fn solid_or_surrounded(around: Window) -> Packed<Bool> {
  (area, solid) = (around.region, around.chosen)
  covered = area.map_rows(y => covered_in(area.rows[y].coverage))
  signs = area.map_rows(y => signs_of(solid[y]))
  Window { ..around, chosen: covered }.map_means(
    signs,
    (y, means) => solid_or_surrounded_in(solid[y], means),
  )
}

// This leaves out just the row's padding.
simd fn covered_in(coverage: [u8]) -> List<Bool> { coverage.map(c => c > 0) }

// A solid pixel is 1 and any other is -1, so a mean is at least 0 just when half or more are solid.
// That's exact, where a mean of ones and zeros could be rounded to just under a half.
simd fn signs_of(solid: [Bool]) -> List<F32> {
  solid.map(is_solid => F32(if is_solid { 1 } else { -1 }))
}

simd fn solid_or_surrounded_in(solid: [Bool], mean_signs: [F32]) -> List<Bool> {
  require mean_signs.size == solid.size

  List.filled_by(solid.size, i => solid[i] | (mean_signs[i] >= 0.0))
}

fn keep_only(edit plane: Plane, is_kept: Packed<Bool>) {
  plane.parallel_each((y, edit row) => keep_only_in(edit row, is_kept[y]))
}

simd fn keep_only_in(edit values: [F32], is_kept: [Bool]) {
  require is_kept.size == values.size

  for i in 0..values.size {
    values[i] = if is_kept[i] { values[i] } else { 0.0 }
  }
}

// The pixels that are part backdrop. What's transparent in a pixel isn't backdrop, so it's all
// lipstick if the mask covers as much as its alpha.
simd fn soft_pixels(coverage: [u8], pixels: [Pixel]) -> List<SoftPixel> {
  var soft = List<SoftPixel>(), at = 0
  while coverage[at..].find_where(c => (c > 0) & (not mask.is_white(c))) is some(skipped) {
    at += skipped
    if coverage[at] < color.alpha_of(pixels[at]) { soft.push(SoftPixel { at, pixel: pixels[at] }) }
    at += 1
  }

  soft
}

// Blending a new color over a soft edge would leave a fringe of the old one, so the old lipstick's
// share is taken out first.
fn edges_in(
  soft: [SoftPixel],
  coverage: [u8],
  body: Rgb,
  lighting: fn(Size) -> Lighting,
) -> List<Edge> {
  soft.chunks_by(found => found.at / edge_size).map(block => {
    start = block[0].at / edge_size * edge_size
    var edge = Edge { at: start, shares: [1.0; edge_size], backdrop: [[0.0; edge_size]; 3] }
    for SoftPixel { at, pixel } in block {
      share = F32(coverage[at]) / F32(color.alpha_of(pixel))
      photographed = lighting(at)

      // The mask is only an estimate, so what's left is held to what a backdrop could have given.
      backdrop = Rgb.of(pixel).zip(body, (seen, pigment) => {
        (seen - share * photographed.on(pigment)).clamp(0.0, 1.0 - share)
      })

      edge.shares[at - start] = share
      for channel, light in backdrop.channels() { edge.backdrop[channel][at - start] = light }
    }

    edge
  })
}

// Takes about one solid pixel in `stride`. The gaps vary, or they could line up with a pattern.
fn sample_of_solid(area: Region, solid: Packed<Bool>, counts: [Size], stride: Int) -> List<Spot> {
  var rng = random.new(0), next = 0, ranks = List<List<Int>>()
  for count in counts {
    var row = List<Int>()
    while next < count {
      row.push(next)
      next += 1 + rng.below(2 * stride - 1)
    }

    ranks.push(row)
    next -= count
  }

  area.map_rows(y => spots_in(area.rows[y], y, solid[y], ranks[y])).flatten()
}

// `ranks` rise, and say how many solid pixels of the row come before each spot.
fn spots_in(row: region.Row, y: Size, solid: [Bool], ranks: [Int]) -> List<Spot> {
  var at = 0, passed = 0
  ranks.map(rank => {
    while passed < rank {
      skipped = rank - passed
      passed += count_of(solid[at..at + skipped])
      at += skipped
    }

    while not solid[at] { at += 1 }
    span = row.spans[row.spans.partition_point(span => span.at <= at) - 1]
    Spot { x: span.left + at - span.at, y, at }
  })
}

fn percentile(take values: List<F32>, percent: Int) -> F32 {
  require not values.is_empty(), 0 <= percent < 100

  values.sort_by_int(value => value.ordered_bits())
  values[values.size * percent / 100]
}

// Noise or a wide glare can make so many faint highlights that they outnumber the strong ones. So
// the peak is never far below the brightest.
fn peak_of(highlights: [F32]) -> F32? {
  strengths = highlights.filter(white => white > 0.0).sorted_by(white => -white)
  if strengths.is_empty() { return none }

  typical = percentile(strengths, 95)
  brightest = strengths.get(highlights.size / pixels_per_speck) else return typical
  max(typical, min_peak_share * brightest)
}

fn median_color(colors: [Rgb]) -> Rgb {
  medians =
    parallel.filled_by(3, channel => percentile(colors.map(rgb => rgb.channels()[channel]), 50))
  Rgb { red: medians[0], green: medians[1], blue: medians[2] }
}

simd fn luminance_in(pixels: [Pixel]) -> List<F32> {
  pixels.map(pixel => Rgb.of(pixel).luminance())
}

// The reflected white that stands out. `broad` chooses the solid pixels, and the others get theirs
// from those nearby.
fn highlights_of(
  take pixels: Packed<Pixel>,
  luminance: Plane,
  body: Rgb,
  spots: [Spot],
  broad: Window,
  span: Size,
) -> Plane {
  fine = Window { ..broad, radius: max(span / 300, 1) }

  // A column of luminances adds up exactly, so this window can have bands to suit its size.
  wide = Window {
    ..broad,
    radius: max(span / 5, 3),
    band_height: broad.region.height().ceil_div(8),
  }

  var highlights = fine.smooth(white_of(pixels, luminance, body, wide), highlight_rim)
  keep_what_stands_out(edit highlights, spots, body)
  fill.gaps(broad.region, edit highlights, broad.chosen)
  highlights
}

// This is the last use of the pixels, so their memory is free for the filters.
fn white_of(take pixels: Packed<Pixel>, luminance: Plane, body: Rgb, wide: Window) -> Plane {
  wide.map_means(luminance, (y, surround) => reflected_white(pixels[y], surround, body))
}

// How much of each pixel's luminance is white light that its surface reflects.
simd fn reflected_white(pixels: [Pixel], surround: [F32], body: Rgb) -> List<F32> {
  require surround.size == pixels.size

  pigment = Pigment.of(body)
  List.filled_by(pixels.size, i => {
    rgb = Rgb.of(pixels[i])
    far_brighter = max_contrast * surround[i]
    explained = pigment.explains(rgb, far_brighter)
    white = rgb.luminance() - explained

    // A highlight adds to every channel, but a second tone gains in one and loses in another.
    is_highlight = white <= max_imbalance * pigment.least_gain(rgb, explained, far_brighter)
    if is_highlight { white } else { min(white, 0.0) }
  })
}

// The body color, in the terms that tell it from white.
data Pigment {
  luminance: F32,
  tint: Rgb,   // how far each channel is from their mean
  hue: Rgb,    // each channel's light for a luminance of 1
  doubt: F32,  // how much the surround counts, where the tint counts by its square
}

inline fn Pigment.of(body: Rgb) -> Pigment {
  faint_tint = faint_tint_share * body.luminance() + faint_tint_floor
  Pigment {
    luminance: body.luminance(),
    tint: body.map(channel => channel - (body.red + body.green + body.blue) / 3.0),
    hue: body.map(channel => channel / (body.luminance() + noise_floor)),
    doubt: faint_tint * faint_tint,
  }
}

// How much of a pixel's luminance the pigment explains. White has no tint, so the pixel's share of
// the tint says how well the pigment is lit. A gray or black lipstick has no tint to go by, and
// there it explains whatever isn't far brighter than the surround.
inline fn Pigment.explains(self, rgb: Rgb, far_brighter: F32) -> F32 {
  by_tint = @luminance * rgb.dot(@tint)
  by_surround = @doubt * min(rgb.luminance(), far_brighter)
  (by_tint + by_surround) / (@tint.dot(@tint) + @doubt)
}

// The least that any of a pixel's channels has beyond the pigment's light. What's far brighter than
// the surround counts as a gain, so that a warm light still shines on a nude.
inline fn Pigment.least_gain(self, rgb: Rgb, explained: F32, far_brighter: F32) -> F32 {
  gains = rgb.zip(@hue, (seen, share) => seen - share * min(explained, far_brighter))
  min(gains.red, min(gains.green, gains.blue))
}

// Keeps the white that's clearly more than the typical pixel's, and fades it in to avoid an
// outline. So at least half of the spots are left with no highlight.
fn keep_what_stands_out(edit white: Plane, spots: [Spot], body: Rgb) {
  typical = max(percentile(spots.map(spot => white[spot.y][spot.at]), 50), 0.0)
  margin = margin_floor + margin_share * body.luminance()
  white.parallel_each((_, edit row) => keep_excess(edit row, typical, margin))
}

simd fn keep_excess(edit white: [F32], typical: F32, margin: F32) {
  for edit amount in white {
    excess = amount - typical
    amount = if excess > margin { excess - margin * margin / excess } else { 0.0 }
  }
}

// The light on the pigment, in stops above the body color. `clear` counts no highlights.
fn stops_of_light(take luminance: Plane, highlights: Plane, body: Rgb, clear: Window) -> Plane {
  usual = body.luminance() + noise_floor
  var stops = parallel.map(luminance, row => stops_in(row, usual))
  var nearby = clear.mean(stops)
  fill.gaps(clear.region, edit nearby, clear.chosen)
  stops.parallel_each((y, edit row) => {
    for at in 0..row.size by region.row_unit {
      end = at + region.row_unit
      see_beneath(
        edit row[at..end],
        luminance[y][at..end],
        highlights[y][at..end],
        nearby[y][at..end],
        usual,
      )
    }
  })

  stops
}

simd fn stops_in(luminance: [F32], usual: F32) -> List<F32> {
  List.filled_by(luminance.size, i => stops_above(luminance[i], usual))
}

// Replaces the stops that are seen in a highlight by those of the pigment beneath it.
simd fn see_beneath(
  edit stops: [F32],
  luminance: [F32],
  highlights: [F32],
  nearby: [F32],
  usual: F32,
) {
  require luminance.size == stops.size, highlights.size == stops.size, nearby.size == stops.size

  if highlights.all(white => white == 0.0) { return }
  for i in 0..stops.size {
    (seen, white, around) = (stops[i], highlights[i], nearby[i])

    // A camera squeezes the tint out of a highlight, which then seems stronger than it is. Taking
    // it all away would leave a dark smudge, so that stops at the level of the clear pixels nearby.
    remainder = stops_above(max(luminance[i] - white, 0.0), usual)
    beneath = max(remainder, min(around, seen))

    // A highlight that's as bright as the body drowns it altogether.
    blended = around + (beneath - around) * max(1.0 - white / usual, 0.0)
    stops[i] = if white == 0.0 { seen } else { blended }
  }
}

// Both are factors. They take over the memory of the stops that they're made from.
fn shading_and_texture(take stops: Plane, broad: Window) -> (Plane, Plane) {
  fill.gaps(broad.region, edit stops, broad.chosen)
  var shading = broad.smooth(stops, crease_stops)
  var texture = take stops
  parallel.each_index(shading.size, y => to_factors(edit shading[y], edit texture[y]))
  (shading, texture)
}

// `shading` begins as the smoothed stops, and `texture` as all of the stops.
simd fn to_factors(edit shading: [F32], edit texture: [F32]) {
  require texture.size == shading.size

  for i in 0..shading.size {
    (smoothed, stops) = (shading[i], texture[i])
    (shading[i], texture[i]) = (smoothed.exp2(), (stops - smoothed).exp2())
  }
}

inline fn stops_above(light: F32, usual: F32) -> F32 { ((light + noise_floor) / usual).log2() }
