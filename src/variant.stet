// Makes variants of the photo, each with its average color corrected toward a target.
import math
import ./color { Levels, Pixel, Rgb }
import ./finish { Finish }
import ./layers { Lighting }
import ./png/encoder { Encoder }
import ./product { Product }
import ./rebuild { LitRow, Surface }
import ./shades { Shade }
import ./tally { Tally }
import ./thumbnail { Thumbnail }

// A pigment may be a little brighter than white, to make up for its lit side clipping. Much more
// would reach the target by clipping all the shading away, so such a shade is flagged instead.
const max_pigment: F32 = 1.15

// Enough to find a pigment to well within the darkest step of a byte.
const bisections = 16

// `average` is measured on the finished bytes, away from highlights. `thumbnail` is a PNG file.
pub data Variant { average: Rgb, thumbnail: List<u8> }

// More variants than this wouldn't fit in a core's cache together.
const max_batch = 10

// Each variant of a batch has a file open, and some systems allow only a few hundred.
const max_open_files = 96

// Shades of one finish, which are made together so that the layers are read and mixed only once.
pub data Batch { finish: Finish, shades: List<Shade> }

// The batches get smaller toward the end, so that this many cores finish at about the same time.
pub fn batches(wanted: [Shade], cores: Int) -> List<Batch> {
  require cores >= 1

  var all = List<Batch>(), left = wanted.size
  for finish in reverse Finish.all {
    shades = wanted.filter(shade => shade.finish == finish)
    most = min(left.ceil_div(cores), max_open_files / cores).clamp(1, max_batch)
    count = shades.size.ceil_div(most)
    for i in reverse 0..count {
      all.push(Batch {
        finish,
        shades: shades[i * shades.size / count..(i + 1) * shades.size / count],
      })
    }

    left -= shades.size
  }

  all
}

data Unfinished { pigment: Rgb, file: Encoder, measured: Tally, small: Thumbnail }

// Passes `add` the pieces of each variant's PNG file, with the index of its target.
pub fn make<E>(
  product: Product,
  targets: [Pixel],
  finish: Finish,
  add: fn(Size, [u8]) fails E,
) -> List<Variant> {
  surface = Surface(product.layers, finish)
  sample = product.layers.sample.map(spot => surface.lighting(spot))
  var variants = targets.map(target => Unfinished {
    pigment: Rgb.of(target).map(wanted => pigment_for(wanted, sample)),
    file: Encoder(product.template),
    measured: Tally(),
    small: product.thumbnail.start(),
  })

  var levels = Levels {}, scratch = List<u8>(), lit = List<LitRow>()
  for band in product.template.bands {
    // These rows are counted from the top of the swatch.
    first = max(band.top - product.bounds.top, 0)
    end = min(band.top + band.rows.size, product.bounds.bottom) - product.bounds.top
    lit.grow_to(max(end - first, 0), LitRow {})
    for y in first..end { surface.light(y, edit lit[y - first]) }

    for index, edit variant in variants {
      variant.file.write_band(
        band,
        edit scratch,
        (photo_y, edit line) => {
          y = photo_y - product.bounds.top
          if not (first <= y < end) { return }
          lit[y - first].paint(product.layers.edges[y], variant.pigment, edit levels)
          variant.measured.add(levels, product.layers.measured[y])
          variant.small.add(y, levels)
          product.paste(y, levels, product.template.form, edit line)
        },
        piece => add(index, piece),
      )
    }
  }

  var made = List<Variant>()
  for Unfinished { file, measured, small, .. } in take variants {
    file.finish(piece => add(made.size, piece))
    made.push(Variant { average: measured.mean(), thumbnail: encoder.encode(small.finish()) })
  }

  made
}

// Shading, sheen and clipping all move a channel's mean away from its pigment. But the mean never
// falls as the pigment rises, so bisection finds the pigment that comes closest.
simd fn pigment_for(wanted: F32, sample: [Lighting]) -> F32 {
  var low = F32(0), high = max_pigment
  for _ in 0..bisections {
    middle = (low + high) / 2.0
    total = math.sum_of(sample, lighting => min(lighting.on(middle), 1.0))
    if total < wanted * F32(sample.size) { low = middle } else { high = middle }
  }

  high
}
