// The mask, and the only two ways across it: `cut` takes the swatch out of a photo, and `paste`
// puts a recolored one back. Recoloring only ever sees what was cut.
import parallel
import ./color { Levels, Pixel }
import ./grid { Grid }
import ./png/picture { Form, Picture }
import ./region { Packed, Region, Row }

// A pixel with this much coverage is all lipstick. It's a little under 255, since masks from
// editors often are. A pixel with less is on a soft edge, and holds some of the backdrop's color.
const solid_coverage = 250

pub inline fn is_solid(coverage: u8) -> Bool { coverage >= solid_coverage }

pub type NothingSolid {}

// `right` and `bottom` are just past the last column and row.
pub data Bounds { left: Size, top: Size, right: Size, bottom: Size }

spec fn Bounds.has(self, x: Int, y: Int) -> Bool { @left <= x < @right and @top <= y < @bottom }

pub type Mask { pub readonly coverage: Grid<u8>, pub readonly bounds: Bounds }
  claim @bounds.left < @bounds.right <= @coverage.width
  claim @bounds.top < @bounds.bottom <= @coverage.height()
  claim encloses(@bounds, @coverage, @coverage.height())

// Whether `bounds` has every masked pixel in the first `rows` rows.
spec fn encloses(bounds: Bounds, coverage: Grid<u8>, rows: Int) -> Bool {
  every y in 0..rows {
    every x in 0..coverage.width {
      if coverage.at(x, y) != 0 { bounds.has(x, y) }
    }
  }
}

// The masked pixels, in the smallest rectangle that holds them.
pub data Swatch { region: Region, pixels: Packed<Pixel> }

pub fn Mask.new(take coverage: Grid<u8>) -> Mask {
  claim if succeeds { result.coverage == old coverage }

  if parallel.find_where(coverage.rows, has_solid) is none { fail NothingSolid {} }
  bounds = bounds_of(coverage)
  Mask { coverage, bounds }
}

simd fn has_solid(row: [u8]) -> Bool { row.any(c => is_solid(c)) }

simd fn bounds_of(coverage: Grid<u8>) -> Bounds {
  claim result.right <= coverage.width and result.bottom <= coverage.height()
  claim encloses(result, coverage, coverage.height())

  var bounds = Bounds { left: coverage.width, top: coverage.height(), right: 0, bottom: 0 }
  for y, row in coverage.rows {
    // The bounds only grow, so they still hold the rows above.
    invariant encloses(bounds, coverage, y)

    if row.find_where(c => c > 0) is some(first) and row.find_last_where(c => c > 0) is some(last) {
      bounds = Bounds {
        left: min(bounds.left, first),
        top: min(bounds.top, y),
        right: max(bounds.right, last + 1),
        bottom: y + 1,
      }
    }
  }

  bounds
}

pub fn Mask.cut(self, photo: Picture) -> Swatch {
  require photo.form.width == @coverage.width, photo.form.height == @coverage.height()

  Bounds { left, top, right, bottom } = @bounds
  rows = parallel.filled_by(bottom - top, y => Row.of(@coverage.rows[top + y][left..right]))
  pixels = parallel.filled_by(
    rows.size,
    y => cut_row(photo.form, photo.lines.line(top + y), rows[y], left),
  )
  Swatch { region: Region { width: right - left, rows }, pixels }
}

// The row's spans are counted from the line's pixel `left`.
fn cut_row(form: Form, line: [u8], row: Row, left: Size) -> List<Pixel> {
  var pixels = List.filled(row.coverage.size, Pixel(0))
  for span in row.spans {
    cut_span(
      form,
      line[(left + span.left) * form.pixel_size()..(left + span.right) * form.pixel_size()],
      edit pixels[span.at..][..span.size()],
    )
  }

  pixels
}

simd fn cut_span(form: Form, bytes: [u8], edit pixels: [Pixel]) {
  require bytes.size == pixels.size * form.pixel_size()

  if form.pixel_size() == 3 {
    for x in 0..pixels.size {
      pixels[x] = color.opaque(bytes[3 * x], bytes[3 * x + 1], bytes[3 * x + 2])
    }
  } else {
    for x in 0..pixels.size { pixels[x] = form.pixel(bytes, x) }
  }
}

// Gives the row's masked pixels the colors of `levels`, which is packed. They keep their alpha.
pub fn paste_row(form: Form, edit line: [u8], row: Row, left: Size, levels: Levels) {
  step = form.pixel_size()
  for span in row.spans {
    (start, end) = (span.at, span.at + span.size())
    paste_span(
      form,
      edit line[(left + span.left) * step..(left + span.right) * step],
      levels.red[start..end],
      levels.green[start..end],
      levels.blue[start..end],
    )
  }
}

simd fn paste_span(form: Form, edit bytes: [u8], red: [u8], green: [u8], blue: [u8]) {
  require bytes.size == red.size * form.pixel_size(), green.size == red.size, blue.size == red.size

  match form.pixel_size() {
    3 => weave(edit bytes, red, green, blue, 3, 1)
    4 => weave(edit bytes, red, green, blue, 4, 1)
    6 => weave(edit bytes, red, green, blue, 6, 2)
    else => weave(edit bytes, red, green, blue, 8, 2)
  }
}

// A byte is widened to 16 bits by repeating it. The loop is only vectorized for constant sizes.
inline fn weave(
  edit bytes: [u8],
  red: [u8],
  green: [u8],
  blue: [u8],
  step: Size,
  sample_size: Size,
) {
  require bytes.size == red.size * step, green.size == red.size, blue.size == red.size

  for x in 0..red.size {
    for half in 0..sample_size {
      bytes[step * x + half] = red[x]
      bytes[step * x + sample_size + half] = green[x]
      bytes[step * x + 2 * sample_size + half] = blue[x]
    }
  }
}
