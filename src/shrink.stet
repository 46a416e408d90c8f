// Makes a variant's listings from its rows as they go by. Over the background, a pixel's light is
//
//     alpha × its color + (1 - alpha) × the background
//
// and a variant changes only the first term, in the masked pixels. So all the rest is averaged just
// once, from the photo with its swatch painted black, and each variant adds its own light to that.
import parallel
import cpu/simd
import cpu/simd512
import ./color { Levels, Pixel }
import ./listing { Crop, Listing, Placement }
import ./mask { Bounds, Swatch }
import ./patches { Patches }
import ./png/lines { Lines }
import ./png/picture { Chunk, Form, Picture }
import ./region { Packed, Span }

// Light is rounded to this many parts of 1, and then sums are exact, however large a patch is. The
// darkest step of a byte is 20 of them.
const rounded_parts = 65_535

// Each byte's light, in those parts.
const rounded_light: List<u32> = color.light_of_byte.map(
  light => u32((F64(light) * F64(rounded_parts)).round().to_int() else panic("light is at most 1"))
)

// A row of values for each of red, green and blue.
type Channels<T> = [List<T>; 3]

// What the variants' listings have in common. `alphas` are the swatch's, which is at `bounds`.
pub type Shrinker {
  plans: List<ListingPlan>,
  bounds: Bounds,
  alphas: Packed<u8>,
  background: Pixel,
  profile: List<Chunk>,
}

// `fixed` has each shrunk row's light, apart from what a variant adds.
data ListingPlan { listing: Listing, grid: PatchGrid, fixed: List<Channels<F32>> }

data PatchGrid { crop: Crop, across: Patches, down: Patches }

// Each crop has to be within the photo.
pub fn Shrinker.new(
  photo: Picture,
  bounds: Bounds,
  swatch: Swatch,
  listings: [Listing],
  background: Pixel,
) -> Shrinker {
  plans = listings.map(listing => {
    grid = PatchGrid(listing, listing.crop_in(photo.form))
    fixed = parallel.filled_by(grid.down.count, row => {
      fixed_row(grid, row, photo.form, background, y => blackened(photo, bounds, swatch, y))
    })

    ListingPlan { listing, grid, fixed }
  })

  Shrinker {
    plans,
    bounds,
    alphas: if plans.is_empty() { [] } else { parallel.map(swatch.pixels, alphas_of) },
    background,
    profile: photo.appearance.filter(chunk => is_profile(chunk.kind)),
  }
}

fn alphas_of(pixels: List<Pixel>) -> List<u8> { pixels.map(color.alpha_of) }

// A listing is public, so it keeps nothing else of the photo's.
fn is_profile(kind: Str) -> Bool { kind is "iCCP" | "sRGB" | "gAMA" | "cHRM" | "cICP" }

fn PatchGrid.new(wanted: Listing, crop: Crop) -> PatchGrid {
  Placement { width, height, .. } = wanted.place(crop)
  PatchGrid {
    crop,
    across: Patches { pixels: crop.width, count: width },
    down: Patches { pixels: crop.height, count: height },
  }
}

// A total for each column of the crop.
fn PatchGrid.no_light(self) -> Channels<Int> { [List.filled(@crop.width, 0); 3] }

// The mean light of each patch in a row, from the totals of its columns.
fn PatchGrid.means(self, columns: [Int]) -> List<F32> {
  scale = 1.0 / (255.0 * F64(rounded_parts) * F64(@crop.width) * F64(@crop.height))
  @across.totals(columns).map(total => F32(F64(total) * scale))
}

// Line `y` of the photo, with its masked pixels black.
fn blackened(photo: Picture, bounds: Bounds, swatch: Swatch, y: Size) -> List<u8> {
  var line = copy photo.lines.line(y)
  if swatch.region.rows.get(y - bounds.top) is some(row) {
    zeros = List.filled(row.coverage.size, u8(0))
    black = Levels { red: zeros, green: zeros, blue: zeros }
    mask.paste_row(photo.form, edit line, row, bounds.left, black)
  }

  line
}

fn fixed_row(
  grid: PatchGrid,
  row: Size,
  form: Form,
  background: Pixel,
  line_at: fn(Size) -> List<u8>,
) -> Channels<F32> {
  var columns = grid.no_light()
  reach = grid.down.reach(row)
  for y in reach.start..reach.end {
    line = line_at(grid.crop.top + y)
    pixels = List.filled_by(grid.crop.width, x => form.pixel(line, grid.crop.left + x))
    for channel in 0..3 {
      light = laid_over(pixels, background, channel)
      add_weighted(edit columns[channel], light, grid.down.weight(row, y))
    }
  }

  [grid.means(columns[0]), grid.means(columns[1]), grid.means(columns[2])]
}

// One channel's light, in 255ths of a rounded part.
simd fn laid_over(pixels: [Pixel], background: Pixel, channel: Int) -> List<u32> {
  require 0 <= channel < 3

  behind = rounded_light[u8.wrap(background >> (8 * channel))]
  pixels.map(pixel => {
    alpha = u32(color.alpha_of(pixel))
    alpha * rounded_light[u8.wrap(pixel >> (8 * channel))] + (255 - alpha) * behind
  })
}

simd fn add_weighted(edit totals: [Int], light: [u32], weight: u16) {
  require totals.size == light.size

  claim every x, total in totals { total == (old totals)[x] + weight * light[x] }

  simd512.enable()
  for x in 0..totals.size { totals[x] += Int(weight) * Int(light[x]) }
}

// One variant's listings, as far as they've been made.
pub type Drafts {
  shrinker: read Shrinker,
  drafts: List<Draft>,
  pub readonly rows: ProofOnly<List<Levels>> = proof_only([]),  // those that have been added
}

data Draft {
  lines: List<List<u8>> = [],  // the shrunk rows that have ended
  columns: Channels<Int>,      // the variant's own light in the next
  has_light: Bool = false,     // whether any has been added to that
}

// What a packed row of the swatch adds, in 255ths of a rounded part. Variants may take turns with
// one.
pub type OwnLight { channels: Channels<u32> }

pub fn OwnLight.new() -> OwnLight { OwnLight { channels: [List<u32>(); 3] } }

// About how many bytes one variant's drafts hold when they're done.
pub fn Shrinker.drafts_size(self) -> Size {
  @plans.sum(plan => 3 * (plan.grid.across.count * plan.grid.down.count + 8 * plan.grid.crop.width))
}

pub fn Shrinker.start(self) -> Drafts {
  Drafts { shrinker: self, drafts: @plans.map(plan => Draft { columns: plan.grid.no_light() }) }
}

// Each row of the swatch has to be added, in order.
pub fn Drafts.add(edit self, y: Int, spans: [Span], levels: Levels, edit light: OwnLight) {
  proved require y == @rows.size

  claim @rows == old @rows + [levels]

  @rows = proof_only(@rows + [levels])
  if @drafts.is_empty() { return }

  alphas = @shrinker.alphas[y][..]
  find_light(levels.red, alphas, edit light.channels[0])
  find_light(levels.green, alphas, edit light.channels[1])
  find_light(levels.blue, alphas, edit light.channels[2])
  for i, edit draft in @drafts {
    draft.add(@shrinker.plans[i], @shrinker.bounds, y, spans, light)
  }
}

const lanes = 16

simd fn find_light(levels: [u8], alphas: [u8], edit out: List<u32>) {
  require levels.size == alphas.size, levels.size % lanes == 0

  simd.enable_gathers()
  out.grow_to(levels.size, 0)
  edit light = out[..levels.size]
  for block in 0..levels.size / lanes {
    at = lanes * block
    var found = [u32(0); lanes]
    for k in 0..lanes { found[k] = rounded_light[levels[at + k]] }
    for k in 0..lanes { light[at + k] = u32(alphas[at + k]) * found[k] }
  }
}

// `y` and the spans are counted from the corner of `swatch`. A line may be in two shrunk rows.
fn Draft.add(edit self, plan: ListingPlan, swatch: Bounds, y: Int, spans: [Span], light: OwnLight) {
  PatchGrid { crop, down, .. } = plan.grid
  (line, shift) = (swatch.top + y - crop.top, swatch.left - crop.left)
  while @lines.size < down.count {
    weight = down.weight(@lines.size, line)
    for span in spans {
      (start, end) = (max(span.left + shift, 0), min(span.right + shift, crop.width))
      if weight == 0 or start >= end { continue }
      @has_light = true
      at = span.at + start - shift - span.left
      for channel in 0..3 {
        own = light.channels[channel][at..][..end - start]
        add_weighted(edit @columns[channel][start..end], own, weight)
      }
    }

    if down.reach(@lines.size).end > line + 1 { return }
    @end_row(plan)
  }
}

fn Draft.end_row(edit self, plan: ListingPlan) {
  var light = copy plan.fixed[@lines.size]
  if @has_light {
    for channel, edit totals in @columns {
      for x, own in plan.grid.means(totals) { light[channel][x] += own }
      totals.fill(0)
    }
  }

  @lines.push(bytes_of(light))
  @has_light = false
}

simd fn bytes_of(light: Channels<F32>) -> List<u8> {
  width = light[0].size
  red = light[0].map(color.to_byte)
  green = light[1][..width].map(color.to_byte)
  blue = light[2][..width].map(color.to_byte)
  var bytes = List.filled(3 * width, u8(0))
  for x in 0..width {
    (bytes[3 * x], bytes[3 * x + 1], bytes[3 * x + 2]) = (red[x], green[x], blue[x])
  }

  bytes
}

// Passes `save` each listing's index and picture, in order.
pub fn Drafts.finish<E>(take self, save: fn(Size, take Picture) fails E) {
  shrinker = @shrinker
  for i, draft in take @drafts { save(i, draft.finish(shrinker.plans[i], shrinker)) }
}

fn Draft.finish(take self, plan: ListingPlan, shrinker: Shrinker) -> Picture {
  while @lines.size < plan.grid.down.count { @end_row(plan) }

  form = Form { width: plan.listing.width, height: plan.listing.height }
  Placement { left, top, .. } = plan.listing.place(plan.grid.crop)
  blank = List.filled_by(form.line_size(), i => u8.wrap(shrinker.background >> (8 * (i % 3))))
  rows = List.filled_by(form.height, y => {
    var line = copy blank
    if @lines.get(y - top) is some(shrunk) { line[3 * left..][..shrunk.size].copy_from(shrunk) }
    line
  })

  Picture { form, lines: Lines.of(form.line_size(), rows), appearance: shrinker.profile }
}
