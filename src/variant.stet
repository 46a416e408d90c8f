// Makes one variant of the swatch, with its average color corrected toward a target.
import math
import ./color { Levels, Pixel, Rgb }
import ./finish { Finish }
import ./grid { Grid }
import ./layers { Layers, Lighting }
import ./rebuild { Surface }
import ./tally { Tally }

// A pigment may be a little brighter than white, to make up for its lit side clipping. Much more
// would reach the target by clipping all the shading away, so such a shade is flagged instead.
const max_pigment: F32 = 1.15

// Enough to find a pigment to well within the darkest step of a byte.
const bisections = 16

// `average` is measured on the finished bytes, away from highlights.
pub data Variant { pixels: Grid<Pixel>, average: Rgb }

pub fn make(
  layers: Layers,
  target: Pixel,
  finish: Finish,
  see_row: fn(Size, Levels) = ignore,
) -> Variant {
  surface = Surface(layers, finish)
  sample = layers.sample.map(spot => surface.lighting(spot))
  pigment = Rgb.of(target).map(wanted => pigment_for(wanted, sample))
  var levels = Levels {}, measured = Tally(), rows = List<List<Pixel>>()
  for y in 0..layers.region.height() {
    surface.light(y).paint(pigment, edit levels)
    measured.add(levels, layers.measured[y])
    see_row(y, levels)
    rows.push(levels.pixels())
  }

  Variant { pixels: layers.region.unpack(rows, 0), average: measured.mean() }
}

pub fn ignore(_y: Size, _levels: Levels) {}

// Shading, sheen and clipping all move a channel's mean away from its pigment. But the mean never
// falls as the pigment rises, so bisection finds the pigment that comes closest.
simd fn pigment_for(wanted: F32, sample: [Lighting]) -> F32 {
  var low = F32(0), high = max_pigment
  for _ in 0..bisections {
    middle = (low + high) / 2.0
    total = math.sum_of(sample, lighting => min(lighting.on(middle), 1.0))
    if total < wanted * F32(sample.size) { low = middle } else { high = middle }
  }

  high
}
