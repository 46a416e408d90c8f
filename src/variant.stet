// Makes one variant of the swatch, with its average color corrected toward a target.
import math
import ./color { Levels, Pixel, Rgb }
import ./finish { Finish }
import ./layers { Lighting }
import ./png/encoder { Encoder }
import ./product { Product }
import ./rebuild { Surface }
import ./tally { Tally }

// A pigment may be a little brighter than white, to make up for its lit side clipping. Much more
// would reach the target by clipping all the shading away, so such a shade is flagged instead.
const max_pigment: F32 = 1.15

// Enough to find a pigment to well within the darkest step of a byte.
const bisections = 16

// `average` is measured on the finished bytes, away from highlights. `thumbnail` is a PNG file.
pub data Variant { average: Rgb, thumbnail: List<u8> }

// Passes `add` the pieces of the variant's PNG file.
pub fn make<E>(product: Product, target: Pixel, finish: Finish, add: fn([u8]) fails E) -> Variant {
  surface = Surface(product.layers, finish)
  sample = product.layers.sample.map(spot => surface.lighting(spot))
  pigment = Rgb.of(target).map(wanted => pigment_for(wanted, sample))

  var file = Encoder(product.template), measured = Tally(), small = product.thumbnail.start()
  var levels = Levels {}, scratch = List<u8>()
  for band in product.template.bands {
    file.write_band(band, edit scratch, (photo_y, edit line) => {
      if not (product.bounds.top <= photo_y < product.bounds.bottom) { return }
      y = photo_y - product.bounds.top
      surface.light(y).paint(pigment, edit levels)
      measured.add(levels, product.layers.measured[y])
      small.add(y, levels)
      product.paste(y, levels, product.template.form, edit line)
    }, add)
  }

  file.finish(add)
  Variant { average: measured.mean(), thumbnail: encoder.encode(small.finish()) }
}

// Shading, sheen and clipping all move a channel's mean away from its pigment. But the mean never
// falls as the pigment rises, so bisection finds the pigment that comes closest.
simd fn pigment_for(wanted: F32, sample: [Lighting]) -> F32 {
  var low = F32(0), high = max_pigment
  for _ in 0..bisections {
    middle = (low + high) / 2.0
    total = math.sum_of(sample, lighting => min(lighting.on(middle), 1.0))
    if total < wanted * F32(sample.size) { low = middle } else { high = middle }
  }

  high
}
