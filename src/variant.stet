// Makes variants of the photo, each with its average color corrected toward a target.
part proofs/variant

import math
import ./batching { Batch }
import ./color { Levels, Rgb }
import ./finish { Finish }
import ./history { History }
import ./layers { Lighting }
import ./listing { Listing }
import ./png/canvas { Canvas, OwnBytes }
import ./png/encoder { Encoder }
import ./png/layout
import ./png/template { Band, Stencil, Template }
import ./product { Product }
import ./rebuild { LitRow, Surface }
import ./shades { Shade }
import ./shrink { Drafts, OwnLight }
import ./tally { Tally }
import ./thumbnail { Thumbnail }

// A pigment may be a little brighter than white, to make up for a swatch that's mostly in shadow.
const max_pigment: F32 = 1.15

// Enough to find a pigment to well within the darkest step of a byte.
const bisections = 16

// `average` is measured on the finished bytes, away from highlights. `thumbnail` is a PNG file.
pub data Variant { shade: Shade, average: Rgb, thumbnail: List<u8>, history: ProofOnly<History> }

// Whether `made` has a variant of the product for each of these shades, in their order.
pub spec fn are_variants(made: [Variant], shades: [Shade], product: Product) -> Bool {
  opaque

  made.size == shades.size
    and every i, each in made { each.shade == shades[i] and each.is_made_from(product) }
}

// Whether its file, average, thumbnail and listings all come from one painting of its own shade.
pub spec fn Variant.is_made_from(self, product: Product) -> Bool {
  opaque

  @history.is_whole(product)
    and @history.is_pasted(product)
    and @history.is_written(product.template)
    and tally.is_mean(@average, @history.painted, product.layers.measured)
    and @history.small.rows == @history.painted
    and file_of(@history.small) == @thumbnail
    and @history.listed == @history.painted
}

// Only claims use this. It's optional so that they needn't know that it returns.
fn file_of(take small: Thumbnail) -> List<u8>? { encoder.encode(small.finish()) }

data Unfinished {
  shade: Shade,
  pigment: Rgb,
  canvas: Canvas,
  file: Encoder,
  measured: Tally,
  small: Thumbnail,
  listings: Drafts,
  painted: ProofOnly<List<Levels>> = proof_only([]),
}

// A batch's variants take turns with this.
data Scratch {
  levels: Levels = Levels {},
  own: OwnBytes = OwnBytes {},
  light: OwnLight = OwnLight(),
}

// Passes `add` the pieces of each shade's full picture, if that's wanted, and `save` the whole file
// of each listing.
pub fn make<E>(
  product: Product,
  batch: Batch,
  add: fn(Shade, [u8]) fails E,
  save: fn(Shade, Listing, [u8]) fails E,
) -> List<Variant> {
  claim if succeeds { are_variants(result, batch.shades, product) }
  claim if succeeds {
    every made in result {
      identical(
        made.history.pigment,
        pigment_of(made.shade, sample_of(Surface(product.layers, made.shade.finish))),
      )
    }
  }

  surface = Surface(product.layers, batch.finish)
  sample = sample_of(surface)
  var variants = batch.shades.map(shade => Unfinished(product, shade, sample))
  spec begun = variants

  var scratch = Scratch {}, lit = List<LitRow>()
  for done, band in product.template.bands {
    invariant variants.size == batch.shades.size and every i, variant in variants {
      variant.is_same_as(begun[i]) and variant.has_bands(product, done)
    }

    // These rows are counted from the top of the swatch.
    first = max(band.top - product.bounds.top, 0)
    end = min(band.top + band.stencils.size, product.bounds.bottom) - product.bounds.top
    lit.grow_to(max(end - first, 0), LitRow {})
    for y in first..end { surface.light(y, edit lit[y - first]) }

    for index in 0..variants.size {
      invariant variants.size == batch.shades.size and every i, variant in variants {
        variant.is_same_as(begun[i]) and variant.has_bands(product, done + Int(i < index))
      }

      edit variant = variants[index]
      if product.outputs.has_full_picture {
        variant.draw_band(product, band, lit, first, edit scratch)
        variant.write_band(proof_only(product), band, scratch.own, add)
      } else {
        variant.paint_band(product, band, lit, first, edit scratch)
      }
    }
  }

  var made = List<Variant>()
  for done, variant in take variants {
    invariant made.size == done and every i, earlier in made {
      earlier.shade == batch.shades[i]
        and identical(earlier.history.pigment, begun[i].pigment)
        and earlier.is_made_from(product)
    }

    made.push(variant.finish(product, add, save))
  }

  made
}

fn sample_of(surface: Surface) -> List<Lighting> {
  surface.layers.sample.map(spot => surface.lighting(spot))
}

fn pigment_of(shade: Shade, sample: [Lighting]) -> Rgb {
  Rgb.of(shade.target).map(wanted => pigment_for(wanted, sample))
}

fn Unfinished.new(product: Product, shade: Shade, sample: [Lighting]) -> Unfinished {
  claim identical(result.pigment, pigment_of(shade, sample))
  claim result.shade == shade and result.has_bands(product, 0)

  Unfinished {
    shade,
    pigment: pigment_of(shade, sample),
    canvas: Canvas(product.template),
    file: Encoder(product.template),
    measured: Tally(),
    small: product.thumbnail.start(),
    listings: product.shrinker.start(),
  }
}

fn Unfinished.finish<E>(
  take self,
  product: Product,
  add: fn(Shade, [u8]) fails E,
  save: fn(Shade, Listing, [u8]) fails E,
) -> Variant {
  proved require @has_bands(product, product.template.bands.size)

  claim if succeeds {
    result.shade == @shade
      and identical(result.history.pigment, @pigment)
      and result.is_made_from(product)
  }

  claim before pass_on(shade, _, _) { shade == @shade }

  history: ProofOnly<History> = proof_only(@history())
  Unfinished { shade, file, measured, small, listings, .. } = take self
  if product.outputs.has_full_picture { file.finish(piece => pass_on(shade, piece, add)) }
  listings.finish((i, picture) => save(shade, product.outputs.listings[i], encoder.encode(picture)))
  Variant { shade, average: measured.mean(), thumbnail: encoder.encode(small.finish()), history }
}

// Pieces go through here so that claims can say whose they are.
fn pass_on<E>(shade: Shade, piece: [u8], add: fn(Shade, [u8]) fails E) { add(shade, piece) }

// Paints row `y` of the swatch in `scratch`, and adds it to the average, thumbnail and listings.
fn Unfinished.paint_row(edit self, product: Product, y: Int, lit: LitRow, edit scratch: Scratch) {
  proved require y == @painted.size and @has_added_painted(product)

  claim @painted == old @painted + [scratch.levels] and @has_added_painted(product)

  lit.paint(product.layers.edges[y], @pigment, edit scratch.levels)
  @painted = proof_only(@painted + [scratch.levels])
  @measured.add(scratch.levels, product.layers.measured[y])
  @small.add(y, scratch.levels)
  @listings.add(y, product.layers.region.rows[y].spans, scratch.levels, edit scratch.light)
}

// With no full picture, this takes the place of drawing and writing a band.
fn Unfinished.paint_band(
  edit self,
  product: Product,
  band: Band,
  lit: [LitRow],
  first: Size,
  edit scratch: Scratch,
) {
  proved require not product.outputs.has_full_picture and @has_lines(product, band.top)

  claim @has_lines(product, band.top + band.stencils.size)
  claim @is_same_as(old self) and @file.contents == old @file.contents

  for i in 0..band.stencils.size {
    invariant @has_lines(product, band.top + i)

    y = band.top + i - product.bounds.top
    if 0 <= y < product.layers.region.height() {
      @paint_row(product, y, lit[y - first], edit scratch)
    }
  }
}

// `lit` has the swatch's rows from `first` on.
fn Unfinished.draw_band(
  edit self,
  product: Product,
  band: Band,
  lit: [LitRow],
  first: Size,
  edit scratch: Scratch,
) {
  proved require product.outputs.has_full_picture
  proved require @has_lines(product, band.top) and product.template.layout.is_band(band)

  claim @has_lines(product, band.top + band.stencils.size)
    and @canvas.has_filtered(band, scratch.own)
  claim @is_same_as(old self) and @file.contents == old @file.contents

  scratch.own.start(band)
  for i, stencil in band.stencils {
    // Every line so far has been pasted, measured and filtered.
    invariant @has_lines(product, band.top + i) and @canvas.has_filtered(band, scratch.own)

    // None of this band is written yet.
    invariant @is_same_as(old self) and @file.contents == old @file.contents

    @draw_line(product, band, stencil, band.top + i - product.bounds.top, lit, first, edit scratch)
  }
}

// `y` is counted from the top of the swatch, which the line may be above or below.
fn Unfinished.draw_line(
  edit self,
  product: Product,
  band: Band,
  stencil: Stencil,
  y: Int,
  lit: [LitRow],
  first: Size,
  edit scratch: Scratch,
) {
  spec done = product.bounds.top + y
  proved require product.outputs.has_full_picture
  proved require band.top <= done and product.template.layout.is_stencil(done, stencil)
  proved require @has_lines(product, done) and @canvas.has_filtered(band, scratch.own)

  claim @has_lines(product, done + 1) and @canvas.has_filtered(band, scratch.own)
  claim @is_same_as(old self) and @file.contents == old @file.contents

  @canvas.restore(stencil)
  spec restored = @canvas.line()
  if 0 <= y < product.layers.region.height() {
    @paint_row(product, y, lit[y - first], edit scratch)
    product.paste(y, scratch.levels, product.template.form, edit @canvas.line())
  }

  proof pastes_the_whole_line(
    product,
    product.bounds.top + y,
    @painted.get(y) else Levels {},
    restored,
    @canvas.line(),
  )
  @canvas.end_line(band, stencil, edit scratch.own)
}

fn Unfinished.write_band<E>(
  edit self,
  product: ProofOnly<Product>,
  band: Band,
  own: OwnBytes,
  add: fn(Shade, [u8]) fails E,
) {
  spec done = (old @file.contents).size
  proved require product.outputs.has_full_picture
  proved require done < product.template.bands.size
    and identical(band, product.template.bands[done])
  proved require @has_lines(product, band.top + band.stencils.size)
    and @canvas.has_filtered(band, own)

  claim if succeeds { @is_same_as(old self) and @has_bands(product, done + 1) }
  claim before pass_on(shade, _, _) { shade == old @shade }

  proof layout.sharing_loses_nothing(product.template.layout, band, @canvas.lines)
  @file.write_band(band, own.bytes[..own.size], piece => pass_on(@shade, piece, add))
}

// Shading, sheen and clipping all move a channel's mean away from its pigment. But the mean never
// falls as the pigment rises, so bisection finds the pigment that comes closest without flattening.
simd fn pigment_for(wanted: F32, sample: [Lighting]) -> F32 {
  var low = F32(0), high = max_pigment
  for _ in 0..bisections {
    middle = (low + high) / 2.0
    total = math.sum_of(sample, lighting => min(lighting.on(middle), 1.0))
    is_short = total < wanted * F32(sample.size)
    if is_short and not flattens(middle, sample) { low = middle } else { high = middle }
  }

  high
}

// Whether more than half of the pixels are cut off, or one in the average light would be. Without
// the second, a large even shadow could be raised to 255, where its lit side already is.
simd fn flattens(pigment: F32, sample: [Lighting]) -> Bool {
  2 * sample.count(lighting => lighting.on(pigment) > 1.0) > sample.size
    or pigment * math.sum_of(sample, lighting => lighting.diffuse) > F32(sample.size)
}
