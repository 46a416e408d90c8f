// A product photo with its mask: all that the variants have in common.
import ./color { Levels }
import ./layers { Layers }
import ./mask { Bounds, Mask }
import ./png/picture { Form, Picture }
import ./png/profile
import ./png/template { Template }
import ./ranges { Range }
import ./region { Region, Row }
import ./thumbnail { Plan }

// The photo itself isn't kept.
pub type Product {
  pub readonly template: Template,
  pub readonly thumbnail: Plan,
  pub readonly bounds: Bounds,
  pub readonly layers: Layers,
  is_srgb: Bool,
}

pub spec fn Product.mask(self) -> Mask { Mask { region: @layers.region, bounds: @bounds } }

pub data BadMask { reason: Text }

// `drawn_mask` is as wide as the mask's file, and has the `masked_in` each of its lines.
pub fn Product.new(take photo: Picture, take drawn_mask: Region) -> Product {
  Form { width, height, .. } = photo.form
  if drawn_mask.width != width or drawn_mask.height() != height {
    fail BadMask {
      reason: "it's {drawn_mask.width}x{drawn_mask.height()}, but the photo is {width}x{height}",
    }
  }

  var rows = take drawn_mask.rows
  if photo.form.has_alpha {
    rows.parallel_each((y, edit row) => {
      row = visible_part(row, photo.form, photo.lines.line(y))
    })
  }

  area = Mask(rows) catch _ {
    fail BadMask { reason: "no part of it is white, so there's nothing to recolor" }
  }

  is_srgb = profile.is_srgb(photo.appearance)
  bounds = area.bounds
  swatch = area.cut(photo)
  (shared, plan) = prepare(photo, bounds, swatch.region)
  Product { template: shared, thumbnail: plan, bounds, layers: layers.separate(swatch), is_srgb }
}

// This is the last use of the photo, so its memory is free for the layers.
fn prepare(take photo: Picture, bounds: Bounds, area: Region) -> (Template, Plan) {
  shared = Template(photo, y => {
    row = area.rows.get(y - bounds.top) else return []
    row.spans.map(span => Range { start: bounds.left + span.left, end: bounds.left + span.right })
  })

  (shared, Plan(photo, bounds, area))
}

pub fn masked_in(form: Form, line: [u8]) -> Row { Row.of(coverage_in(form, line)) }

simd fn coverage_in(form: Form, line: [u8]) -> List<u8> {
  match form.pixel_size() {
    3 => List.filled_by(
      line.size / 3,
      x => coverage(line[3 * x], line[3 * x + 1], line[3 * x + 2], 255),
    )
    4 => List.filled_by(
      line.size / 4,
      x => coverage(line[4 * x], line[4 * x + 1], line[4 * x + 2], line[4 * x + 3]),
    )
    else => List.filled_by(form.width, x => {
      [red, green, blue, alpha] = form.pixel(line, x).le_bytes()
      coverage(red, green, blue, alpha)
    })
  }
}

// White is inside the mask, and black or transparent is outside.
inline fn coverage(red: u8, green: u8, blue: u8, alpha: u8) -> u8 {
  claim if (red == 0 and green == 0 and blue == 0) or alpha == 0 { result == 0 }

  brightness = max(red, max(green, blue))
  if alpha == 255 { brightness } else { u8(u16(brightness) * u16(alpha) / 255) }
}

// A transparent pixel of the photo is outside too, or its hidden color would count toward the
// average.
fn visible_part(row: Row, form: Form, line: [u8]) -> Row {
  var whole = row.unpack(row.coverage, form.width, 0)
  for span in row.spans {
    for x in span.left..span.right {
      if (form.pixel(line, x) >> 24) == 0 { whole[x] = 0 }
    }
  }

  Row.of(whole)
}

// What the user should know about this photo before trusting any of its variants.
pub fn Product.cautions(self) -> List<Text> {
  var cautions = List<Text>()
  if not @is_srgb {
    cautions.push("The photo isn't in sRGB, so no shade will show as its target. Convert it first.")
  }

  if @layers.peak is none {
    cautions.push("The swatch has no highlights, so satin and gloss have nothing to shine with.")
  }

  cautions
}

// Pastes row `y` of a swatch into its line of a picture that's as wide as the photo.
pub fn Product.paste(self, y: Size, levels: Levels, form: Form, edit line: [u8]) {
  claim @mask().is_pasted(form, @bounds.top + y, levels, old line, line)

  mask.paste_row(form, edit line, @layers.region.rows[y], @bounds.left, levels)
}
