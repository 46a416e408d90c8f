// A product photo with its mask: all that the variants have in common.
import parallel
import ./cautions { Caution, Evidence, Totals }
import ./color { Levels }
import ./layers { Layers }
import ./listing { Crop, Listing, Outputs }
import ./mask { Bounds, Mask, Swatch }
import ./png/picture { Form, Picture }
import ./png/profile
import ./png/template { Template }
import ./ranges { Range }
import ./region { Region, Row }
import ./shrink { Shrinker }
import ./thumbnail { ThumbnailPlan }

// The photo itself isn't kept.
pub type Product {
  pub readonly outputs: Outputs,
  pub readonly template: Template,
  pub readonly thumbnail: ThumbnailPlan,
  pub readonly shrinker: Shrinker,
  pub readonly bounds: Bounds,
  pub readonly layers: Layers,
  pub readonly cautions: List<Caution>,
}
  claim Mask { region: @layers.region, bounds: @bounds }.fits(@template.form)
  claim changes_just(@template, Mask { region: @layers.region, bounds: @bounds })

pub spec fn Product.mask(self) -> Mask { Mask { region: @layers.region, bounds: @bounds } }

pub data BadMask { reason: Text }
pub data BadCrop { listing: Listing, reason: Text }

const too_transparent =
  "the photo is too transparent wherever this is white, so there's nothing to recolor"

// `drawn_mask` is as wide as the mask's file, and has the `mask.drawn_row` of each of its lines.
pub fn Product.new(
  take photo: Picture,
  take drawn_mask: Region,
  outputs: Outputs = Outputs {},
) -> Product {
  // The mask is refused just when the sizes differ or no pixel is solid. Otherwise a crop is, just
  // when one goes past the edge or holds no solid pixel.
  claim if not (is_same_size(drawn_mask, photo) and has_solid_pixel(drawn_mask, photo)) {
    fails BadMask
  } else if every wanted in outputs.listings { has_good_crop(wanted, drawn_mask, photo) } {
    succeeds
  } else {
    fails BadCrop
  }

  claim if succeeds { result.outputs == outputs }
  claim if succeeds { is_visible_part(result.mask(), drawn_mask, photo) }

  claim if succeeds {
    result.template.form == photo.form and result.template.layout.lines == photo.all_lines()
  }

  // The layers are made from what was cut out, and from nothing else in the photo.
  claim if succeeds {
    identical(result.layers, layers.separate(result.mask().cut(photo)))
  }

  // It gets each of these cautions just when what was cut out is over its limit.
  claim if succeeds {
    result.cautions.has(:too_soft) == cautions.is_over_soft_limit(result.mask().cut(photo))
      and result.cautions.has(:overexposed)
        == cautions.is_over_exposure_limit(result.mask().cut(photo))
  }

  spec drawn = drawn_mask
  area = visible_mask(photo, drawn_mask)
  is_srgb = profile.is_srgb(photo.appearance)
  bounds = area.bounds
  swatch = area.cut(photo)
  if not swatch.has_solid() { fail BadMask { reason: too_transparent } }
  for wanted in outputs.listings { check_crop(wanted, photo.form, bounds, swatch) }

  // These steady a slow proof, by settling it before the rest is made.
  prove has_solid_pixel(drawn, photo)
  prove every wanted in outputs.listings { has_good_crop(wanted, drawn, photo) }

  shrinker = Shrinker(photo, bounds, swatch, outputs.listings, outputs.background.pixel)
  (shared, plan) = prepare(photo, bounds, swatch.region)
  totals = Totals.of(swatch)
  separated = layers.separate(swatch)
  Product {
    outputs,
    template: shared,
    thumbnail: plan,
    shrinker,
    bounds,
    cautions: cautions.deserved(Evidence { is_srgb, totals, peak: separated.peak }),
    layers: separated,
  }
}

spec fn has_good_crop(wanted: Listing, drawn: Region, photo: Picture) -> Bool {
  Crop { left, top, width, height } = wanted.crop else return true
  left + width <= photo.form.width
    and top + height <= photo.form.height
    and any y, row in drawn.rows {
      top <= y < top + height and any x in left..left + width {
        row.coverage_at(x) >= 250 and photo.pixel_at(x, y) >> 24 >= 250
      }
    }
}

fn check_crop(wanted: Listing, photo: Form, bounds: Bounds, swatch: Swatch) {
  crop = wanted.crop else return
  if not crop.is_within(photo) {
    fail BadCrop {
      listing: wanted,
      reason: "its crop goes past the edge of the photo, which is {photo.width}x{photo.height}",
    }
  }

  (left, top) = (crop.left - bounds.left, crop.top - bounds.top)
  if not swatch.has_solid_within(left, top, left + crop.width, top + crop.height) {
    fail BadCrop { listing: wanted, reason: "its crop holds no solid pixel of the lipstick" }
  }
}

spec fn is_same_size(drawn: Region, photo: Picture) -> Bool {
  drawn.width == photo.form.width and drawn.rows.size == photo.form.height
}

spec fn has_solid_pixel(drawn: Region, photo: Picture) -> Bool {
  any y, row in drawn.rows {
    any x in 0..photo.form.width {
      row.coverage_at(x) >= 250 and photo.pixel_at(x, y) >> 24 >= 250
    }
  }
}

// Whether `area` leaves out the photo's transparent pixels, and has the drawn coverage elsewhere.
spec fn is_visible_part(area: Mask, drawn: Region, photo: Picture) -> Bool {
  drawn.rows.size == photo.form.height and every y, row in drawn.rows {
    every x in 0..photo.form.width {
      if is_transparent(photo.form, photo.lines.at(y), x) {
        not area.has(x, y)
      } else {
        area.has(x, y) == row.has(x) and area.coverage_at(x, y) == row.coverage_at(x)
      }
    }
  }
}

fn visible_mask(photo: Picture, take drawn: Region) -> Mask {
  require every row in drawn.rows {
    every span in row.spans { span.right <= drawn.width }
  }

  claim if succeeds {
    result.fits(photo.form) and is_visible_part(result, drawn, photo)
  }

  claim if succeeds { is_same_size(drawn, photo) }
  claim if is_same_size(drawn, photo) and has_solid_pixel(drawn, photo) { succeeds }

  Form { width, height, .. } = photo.form
  if drawn.width != width or drawn.height() != height {
    fail BadMask {
      reason: "it's {drawn.width}x{drawn.height()}, but the photo is {width}x{height}",
    }
  }

  if not drawn.rows.any(row => mask.has_white(row.coverage)) {
    fail BadMask { reason: "no part of it is white, so there's nothing to recolor" }
  }

  var rows = take drawn.rows
  spec drawn_rows = rows
  if photo.form.has_alpha {
    rows.parallel_each((y, edit row) => {
      invariant every i in 0..y {
        rows[i].fits(width)
          and is_visible_row(rows[i], drawn_rows[i], photo.form, photo.lines.at(i))
      }

      invariant every i in y..rows.size { rows[i] == drawn_rows[i] }

      row = visible_part(row, photo.form, photo.lines.line(y))
    })
  }

  Mask(rows) catch _ { fail BadMask { reason: too_transparent } }
}

// This is the last use of the photo, so its memory is free for the layers.
fn prepare(take photo: Picture, bounds: Bounds, area: Region) -> (Template, ThumbnailPlan) {
  spec masked = Mask { region: area, bounds }
  proved require masked.fits(photo.form)

  claim result.0.form == photo.form and result.0.layout.lines == photo.all_lines()
  claim changes_just(result.0, masked)

  changes = parallel.filled_by(photo.form.height, y => masked_ranges(bounds, area, y))
  (Template(photo, changes), ThumbnailPlan(photo, bounds, area))
}

// Whether the pixels that the template lets a variant change are just those that get pasted.
spec fn changes_just(shared: Template, area: Mask) -> Bool {
  every y in 0..shared.form.height {
    every x: Int { shared.layout.is_changed(x, y) == area.has(x, y) }
  }
}

fn masked_ranges(bounds: Bounds, area: Region, y: Size) -> List<Range> {
  spec masked = Mask { region: area, bounds }
  claim every x: Int { ranges.has(result, x) == masked.has(x, y) }
  claim every form: Form {
    if masked.fits(form) { ranges.fit(result, form.width) }
  }

  row = area.rows.get(y - bounds.top) else return []
  row.spans.map(span => Range { start: bounds.left + span.left, end: bounds.left + span.right })
}

// A fully transparent pixel of the photo is outside too.
fn visible_part(row: Row, form: Form, line: [u8]) -> Row {
  require form.has_alpha

  claim result.fits(form.width) and is_visible_row(result, row, form, line)

  var whole = row.unpack(row.coverage, form.width, 0)
  for done, span in row.spans {
    invariant every x in 0..form.width {
      is_done = any i in 0..done { row.spans[i].has(x) }
      whole[x] == if is_done and is_transparent(form, line, x) { 0 } else { row.coverage_at(x) }
    }

    spec before = whole
    for x in span.left..span.right {
      invariant every k in 0..form.width {
        whole[k] == if span.left <= k < x and is_transparent(form, line, k) { 0 } else { before[k] }
      }

      end = (x + 1) * form.pixel_size()
      if line[end - form.sample_size()] == 0 and line[end - 1] == 0 { whole[x] = 0 }
    }
  }

  Row.of(whole)
}

spec fn is_visible_row(visible: Row, drawn: Row, form: Form, line: [u8]) -> Bool {
  every x in 0..form.width {
    if is_transparent(form, line, x) {
      not visible.has(x)
    } else {
      visible.has(x) == drawn.has(x) and visible.coverage_at(x) == drawn.coverage_at(x)
    }
  }
}

// Whether every byte of the pixel's alpha is 0.
spec fn is_transparent(form: Form, line: [u8], x: Int) -> Bool {
  at = x * form.pixel_size() + 3 * form.sample_size()
  form.has_alpha and line.get(at) == 0 and (not form.is_deep or line.get(at + 1) == 0)
}

// Pastes row `y` of a swatch into its line of a picture that's as wide as the photo.
pub fn Product.paste(self, y: Size, levels: Levels, form: Form, edit line: [u8]) {
  claim @mask().is_pasted(form, @bounds.top + y, levels, old line, line)

  mask.paste_row(form, edit line, @layers.region.rows[y], @bounds.left, levels)
}
