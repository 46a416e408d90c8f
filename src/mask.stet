// The mask, as it's read from its lines, and the only two ways across it: `cut` takes the swatch
// out of a photo, and `paste_row` puts a recolored one back. Recoloring only ever sees what was
// cut.
import ./color { Levels, Pixel }
import ./png/picture { Form, Picture }
import ./region { Packed, Region, Row, Span }

// This much coverage or alpha is as good as all of it. It's a little under 255, since masks and
// cut-outs from editors often are.
const nearly_full = 250

// Where the mask is less than white, a pixel is on a soft edge.
pub inline fn is_white(coverage: u8) -> Bool { coverage >= nearly_full }

// Only a solid pixel's color can be taken for the lipstick's. Any other may be backdrop, or haze.
pub inline fn is_solid(coverage: u8, pixel: Pixel) -> Bool {
  is_white(coverage) & (color.alpha_of(pixel) >= nearly_full)
}

pub type NothingWhite {}

// `right` and `bottom` are just past the last column and row.
pub data Bounds { left: Size, top: Size, right: Size, bottom: Size }

// `region` is the smallest rectangle that holds the masked pixels, and `bounds` is where that is.
pub data Mask { region: Region, bounds: Bounds }

// These three are about pixel (x, y) of the whole picture.
pub spec fn Mask.has(self, x: Int, y: Int) -> Bool {
  @region.rows.get(y - @bounds.top) is some(row) and row.has(x - @bounds.left)
}

pub spec fn Mask.coverage_at(self, x: Int, y: Int) -> u8 {
  row = @region.rows.get(y - @bounds.top) else return 0
  row.coverage_at(x - @bounds.left)
}

pub spec fn Mask.place(self, x: Int, y: Int) -> Int {
  row = @region.rows.get(y - @bounds.top) else return -1
  row.place(x - @bounds.left)
}

pub spec fn Mask.fits(self, form: Form) -> Bool {
  @bounds.top + @region.rows.size == @bounds.bottom <= form.height
    and every row in @region.rows { row.fits(form.width - @bounds.left) }
}

// A line of the mask's file, as the spans that it covers.
pub fn drawn_row(form: Form, line: [u8]) -> Row {
  require line.size == form.line_size()

  claim every x in 0..form.width {
    drawn = drawn_coverage(form, line, x)
    result.has(x) == (drawn > 0) and result.coverage_at(x) == drawn
  }

  Row.of(coverage_in(form, line))
}

// A mask pixel's brightest channel, times its alpha.
spec fn drawn_coverage(form: Form, line: [u8], x: Int) -> Int {
  brightness =
    max(form.sample_in(line, x, 0), max(form.sample_in(line, x, 1), form.sample_in(line, x, 2)))
  if form.has_alpha { brightness * form.sample_in(line, x, 3) / 255 } else { brightness }
}

simd fn coverage_in(form: Form, line: [u8]) -> List<u8> {
  require line.size == form.line_size()

  claim result.size == form.width
  claim every x in 0..form.width { result[x] == drawn_coverage(form, line, x) }

  match form.pixel_size() {
    3 => List.filled_by(
      line.size / 3,
      x => pixel_coverage(line[3 * x], line[3 * x + 1], line[3 * x + 2], 255),
    )
    4 => List.filled_by(
      line.size / 4,
      x => pixel_coverage(line[4 * x], line[4 * x + 1], line[4 * x + 2], line[4 * x + 3]),
    )
    else => List.filled_by(form.width, x => {
      [red, green, blue, alpha] = form.pixel(line, x).le_bytes()
      pixel_coverage(red, green, blue, alpha)
    })
  }
}

// White is inside the mask, and black or transparent is outside.
inline fn pixel_coverage(red: u8, green: u8, blue: u8, alpha: u8) -> u8 {
  claim result == max(red, max(green, blue)) * alpha / 255

  brightness = max(red, max(green, blue))
  if alpha == 255 { brightness } else { u8(u16(brightness) * u16(alpha) / 255) }
}

// `rows` are the picture's, from top to bottom.
pub fn Mask.new(take rows: List<Row>) -> Mask {
  claim succeeds == any row in rows {
    any coverage in row.coverage { coverage >= 250 }
  }

  // Every pixel of the picture keeps the coverage that was drawn.
  claim if succeeds {
    every y, row in rows {
      every x: Size {
        result.has(x, y) == row.has(x) and result.coverage_at(x, y) == row.coverage_at(x)
      }
    }
  }

  claim every form: Form {
    if succeeds and rows.size == form.height and (every row in rows { row.fits(form.width) }) {
      result.fits(form)
    }
  }

  if not rows.any(row => has_white(row.coverage)) { fail NothingWhite {} }

  spec drawn = rows
  bounds = bounds_of(rows)
  rows.truncate(bounds.bottom)
  rows.remove_range(0, bounds.top)
  for edit row in rows { row.shift(bounds.left) }
  prove rows.size == bounds.bottom - bounds.top and bounds.bottom <= drawn.size
  prove every y in bounds.top..bounds.bottom {
    rows[y - bounds.top].is_shifted(drawn[y], bounds.left)
  }

  Mask { region: Region { width: bounds.right - bounds.left, rows }, bounds }
}

pub simd fn has_white(coverage: [u8]) -> Bool { coverage.any(c => is_white(c)) }

fn bounds_of(rows: [Row]) -> Bounds {
  claim encloses(result, rows, rows.size)

  var bounds = Bounds { left: 1 << 56, top: rows.size, right: 0, bottom: 0 }
  for y, row in rows {
    // The bounds only grow, so they still hold the rows above.
    invariant encloses(bounds, rows, y)

    for span in row.spans {
      bounds = Bounds {
        left: min(bounds.left, span.left),
        top: min(bounds.top, y),
        right: max(bounds.right, span.right),
        bottom: max(bounds.bottom, y + 1),
      }
    }
  }

  bounds
}

spec fn Bounds.has(self, span: Span, y: Int) -> Bool {
  @left <= span.left and span.right <= @right and @top <= y < @bottom
}

// Whether `bounds` has every masked pixel in the first `count` rows.
spec fn encloses(bounds: Bounds, rows: [Row], count: Int) -> Bool {
  every y in 0..count {
    every span in rows[y].spans { bounds.has(span, y) }
  }
}

// The masked pixels, in the smallest rectangle that holds them.
pub data Swatch { region: Region, pixels: Packed<Pixel> }

// Whether the mask's coverage and the photo's alpha are both at least 250 at this place in row `y`.
pub spec fn Swatch.is_solid_at(self, y: Int, at: Int) -> Bool {
  (@region.rows.get(y)?.coverage.get(at) else 0) >= 250
    and (@pixels.get(y)?.get(at) else 0) >> 24 >= 250
}

// Whether each pixel of row `y` is solid, packed.
pub simd fn Swatch.solid_in(self, y: Size) -> List<Bool> {
  claim result.size == @region.rows[y].coverage.size
  claim every at, is_marked in result { is_marked == @is_solid_at(y, at) }

  coverage = @region.rows[y].coverage[..]
  pixels = @pixels[y][..coverage.size]
  List.filled_by(coverage.size, at => is_solid(coverage[at], pixels[at]))
}

pub fn Swatch.has_solid(self) -> Bool {
  claim result == any y, row in @region.rows {
    any at in 0..row.coverage.size { @is_solid_at(y, at) }
  }

  any y in 0..@region.height() { @solid_in(y).has(true) }
}

// The rectangle is counted from the swatch's corner, and may go past any of its sides.
pub fn Swatch.has_solid_within(self, left: Int, top: Int, right: Int, bottom: Int) -> Bool {
  claim result == any y, row in @region.rows {
    top <= y < bottom and any x in left..right { row.has(x) and @is_solid_at(y, row.place(x)) }
  }

  for y in max(top, 0)..min(bottom, @region.height()) {
    if @row_has_solid(y, left, right) { return true }
  }

  false
}

fn Swatch.row_has_solid(self, y: Size, left: Int, right: Int) -> Bool {
  spec row = @region.rows[y]
  claim result == any x in left..right { row.has(x) and @is_solid_at(y, row.place(x)) }

  is_marked = @solid_in(y)
  @region.rows[y].spans.any(span => {
    any x in max(span.left, left)..min(span.right, right) { is_marked[span.at + x - span.left] }
  })
}

pub fn Mask.cut(take self, photo: Picture) -> Swatch {
  claim result.region == @region and result.pixels.size == @region.rows.size
  claim every y, row in @region.rows {
    is_cut(photo.form, photo.lines.at(@bounds.top + y), row, @bounds.left, result.pixels[y])
  }

  pixels = @region.map_rows(
    y => cut_row(photo.form, photo.lines.line(@bounds.top + y), @region.rows[y], @bounds.left)
  )
  Swatch { region: take @region, pixels }
}

// Two photos that differ only outside the mask have the same swatch.
pub proof fn outside_never_bleeds_in(mask: Mask, first: Picture, second: Picture) {
  require first.form == second.form
  require every y: Int {
    every x: Int {
      if mask.has(x, y) { first.pixel_at(x, y) == second.pixel_at(x, y) }
    }
  }

  claim if mask.cut(first) returns ours {
    if mask.cut(second) returns theirs { ours == theirs }
  }
}

// Whether `pixels` has each masked pixel of the line in its place, and nothing else.
spec fn is_cut(form: Form, line: [u8], row: Row, left: Int, pixels: [Pixel]) -> Bool {
  pixels.size == row.coverage.size
    and (every span in row.spans {
      every at in span.at..span.at + span.right - span.left {
        pixels[at] == form.pixel_in(line, left + span.left + at - span.at)
      }
    })
    and every at in 0..pixels.size {
      pixels[at] == 0 or any span in row.spans { span.at <= at < span.at + span.right - span.left }
    }
}

// The row's spans are counted from the line's pixel `left`.
fn cut_row(form: Form, line: [u8], row: Row, left: Size) -> List<Pixel> {
  claim is_cut(form, line, row, left, result)

  var pixels = List.filled(row.coverage.size, Pixel(0))
  for span in row.spans {
    cut_span(
      form,
      line[start_of(span, form, left)..end_of(span, form, left)],
      edit pixels[span.at..][..span.size()],
    )
  }

  pixels
}

inline fn start_of(span: Span, form: Form, left: Size) -> Int {
  (left + span.left) * form.pixel_size()
}

inline fn end_of(span: Span, form: Form, left: Size) -> Int {
  (left + span.right) * form.pixel_size()
}

simd fn cut_span(form: Form, bytes: [u8], edit pixels: [Pixel]) {
  require bytes.size == pixels.size * form.pixel_size()

  claim every x in 0..pixels.size { pixels[x] == form.pixel_in(bytes, x) }

  if form.pixel_size() == 3 {
    for x in 0..pixels.size {
      pixels[x] = color.opaque(bytes[3 * x], bytes[3 * x + 1], bytes[3 * x + 2])
    }
  } else {
    for x in 0..pixels.size { pixels[x] = form.pixel(bytes, x) }
  }
}

// Whether `after` is line `y` of the picture, with a packed row of `levels` pasted into `before`.
// Each masked pixel has its own new color and its old alpha, and every other byte is as it was.
pub spec fn Mask.is_pasted(
  self,
  form: Form,
  y: Int,
  levels: Levels,
  before: [u8],
  after: [u8],
) -> Bool {
  after.size == before.size and every i in 0..after.size {
    x = i / form.pixel_size()
    after[i]
      == if @has(x, y) { recolored(form, i, before[i], levels, @place(x, y)) } else { before[i] }
  }
}

// What byte `i` of a line becomes, if its pixel gets the color that's `at` this place in `levels`.
pub spec fn recolored(form: Form, i: Int, byte: u8, levels: Levels, at: Int) -> u8? {
  match i % form.pixel_size() / form.sample_size() {
    0 => levels.red.get(at)
    1 => levels.green.get(at)
    2 => levels.blue.get(at)
    else => byte
  }
}

// Gives the row's masked pixels the colors of `levels`, which is packed. They keep their alpha.
pub fn paste_row(form: Form, edit line: [u8], row: Row, left: Size, levels: Levels) {
  claim every i in 0..line.size {
    x = i / form.pixel_size() - left
    line[i]
      == if row.has(x) {
        recolored(form, i, (old line)[i], levels, row.place(x))
      } else {
        (old line)[i]
      }
  }

  for done, span in row.spans {
    invariant every i in 0..line.size {
      x = i / form.pixel_size() - left
      line[i]
        == if any j in 0..done { row.spans[j].has(x) } {
          recolored(form, i, (old line)[i], levels, row.place(x))
        } else {
          (old line)[i]
        }
    }

    (start, end) = (span.at, span.at + span.size())
    paste_span(
      form,
      edit line[start_of(span, form, left)..end_of(span, form, left)],
      levels.red[start..end],
      levels.green[start..end],
      levels.blue[start..end],
    )
  }
}

simd fn paste_span(form: Form, edit bytes: [u8], red: [u8], green: [u8], blue: [u8]) {
  require bytes.size == red.size * form.pixel_size(), green.size == red.size, blue.size == red.size

  // Each pixel gets its color, and keeps its alpha.
  claim every i in 0..bytes.size {
    x = i / form.pixel_size()
    bytes[i]
      == [red[x], green[x], blue[x], (old bytes)[i]][i % form.pixel_size() / form.sample_size()]
  }

  match form.pixel_size() {
    3 => weave(edit bytes, red, green, blue, 3, 1)
    4 => weave(edit bytes, red, green, blue, 4, 1)
    6 => weave(edit bytes, red, green, blue, 6, 2)
    else => weave(edit bytes, red, green, blue, 8, 2)
  }
}

// A byte is widened to 16 bits by repeating it. The loop is only vectorized for constant sizes.
inline fn weave(
  edit bytes: [u8],
  red: [u8],
  green: [u8],
  blue: [u8],
  step: Size,
  sample_size: Size,
) {
  require bytes.size == red.size * step, green.size == red.size, blue.size == red.size

  for x in 0..red.size {
    for half in 0..sample_size {
      bytes[step * x + half] = red[x]
      bytes[step * x + sample_size + half] = green[x]
      bytes[step * x + 2 * sample_size + half] = blue[x]
    }
  }
}
