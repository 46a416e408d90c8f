// The mask, and the only two ways across it: `cut` takes the swatch out of a photo, and `paste`
// puts a recolored one back. Recoloring only ever sees what was cut.
import parallel
import ./color { Pixel }
import ./grid { Grid }
import ./region { Packed, Region, Row }

// A pixel with this much coverage is all lipstick. It's a little under 255, since masks from
// editors often are. A pixel with less is on a soft edge, and holds some of the backdrop's color.
const solid_coverage = 250

pub inline fn is_solid(coverage: u8) -> Bool { coverage >= solid_coverage }

pub type NothingSolid {}

// `right` and `bottom` are just past the last column and row.
pub data Bounds { left: Size, top: Size, right: Size, bottom: Size }

spec fn Bounds.has(self, x: Int, y: Int) -> Bool { @left <= x < @right and @top <= y < @bottom }

pub type Mask { pub readonly coverage: Grid<u8>, pub readonly bounds: Bounds }
  claim @bounds.left < @bounds.right <= @coverage.width
  claim @bounds.top < @bounds.bottom <= @coverage.height()
  claim encloses(@bounds, @coverage, @coverage.height())

// Whether `bounds` has every masked pixel in the first `rows` rows.
spec fn encloses(bounds: Bounds, coverage: Grid<u8>, rows: Int) -> Bool {
  every y in 0..rows {
    every x in 0..coverage.width {
      if coverage.at(x, y) != 0 { bounds.has(x, y) }
    }
  }
}

// The masked pixels, in the smallest rectangle that holds them.
pub data Swatch { region: Region, pixels: Packed<Pixel> }

pub fn Mask.new(take coverage: Grid<u8>) -> Mask {
  claim if succeeds { result.coverage == old coverage }

  if not coverage.rows.any(row => row.any(is_solid)) { fail NothingSolid {} }
  bounds = bounds_of(coverage)
  Mask { coverage, bounds }
}

fn bounds_of(coverage: Grid<u8>) -> Bounds {
  claim result.right <= coverage.width and result.bottom <= coverage.height()
  claim encloses(result, coverage, coverage.height())

  var bounds = Bounds { left: coverage.width, top: coverage.height(), right: 0, bottom: 0 }
  for y, row in coverage.rows {
    // The bounds only grow, so they still hold the rows above.
    invariant encloses(bounds, coverage, y)

    if row.find_where(c => c > 0) is some(first) and row.find_last_where(c => c > 0) is some(last) {
      bounds = Bounds {
        left: min(bounds.left, first),
        top: min(bounds.top, y),
        right: max(bounds.right, last + 1),
        bottom: y + 1,
      }
    }
  }

  bounds
}

pub fn Mask.cut(self, photo: Grid<Pixel>) -> Swatch {
  require photo.is_size_of(@coverage)

  Bounds { left, top, right, bottom } = @bounds
  rows = parallel.filled_by(bottom - top, y => Row.of(@coverage.rows[top + y][left..right]))
  pixels = parallel.filled_by(rows.size, y => rows[y].pack(photo.rows[top + y][left..right], 0))
  Swatch { region: Region { width: right - left, rows }, pixels }
}

// Two photos that differ only outside the mask have the same swatch.
pub proof fn outside_never_bleeds_in(mask: Mask, first: Grid<Pixel>, second: Grid<Pixel>) {
  require first.is_size_of(mask.coverage), second.is_size_of(mask.coverage)
  require every y in 0..first.height() {
    every x in 0..first.width {
      if mask.coverage.at(x, y) != 0 { first.at(x, y) == second.at(x, y) }
    }
  }

  tested claim mask.cut(first) == mask.cut(second)
}

// Returns the photo with the colors of `tile`, which is the size of the swatch, inside the mask.
pub fn Mask.paste(self, photo: Grid<Pixel>, tile: Grid<Pixel>) -> Grid<Pixel> {
  require photo.is_size_of(@coverage)
  require tile.width == @bounds.right - @bounds.left, tile.height() == @bounds.bottom - @bounds.top

  claim result.is_size_of(photo)
  claim every y in 0..photo.height() {
    every x in 0..photo.width {
      if @coverage.at(x, y) == 0 {
        result.at(x, y) == photo.at(x, y)
      } else {
        result.at(x, y) == recolored(photo.at(x, y), tile.at(x - @bounds.left, y - @bounds.top))
      }
    }
  }

  grid.from_rows(photo.width, photo.height(), y => {
    if @bounds.top <= y < @bounds.bottom {
      paste_row(photo.rows[y], @coverage.rows[y], tile.rows[y - @bounds.top], @bounds.left)
    } else {
      copy photo.rows[y]
    }
  })
}

simd fn paste_row(photo: [Pixel], coverage: [u8], tile: [Pixel], left: Size) -> List<Pixel> {
  require coverage.size == photo.size, left + tile.size <= photo.size

  claim result.size == photo.size
  claim every x in 0..photo.size {
    if coverage[x] == 0 {
      result[x] == photo[x]
    } else if left <= x < left + tile.size {
      result[x] == recolored(photo[x], tile[x - left])
    }
  }

  var row = copy photo
  for x in left..left + tile.size {
    row[x] = if coverage[x] == 0 { photo[x] } else { recolored(photo[x], tile[x - left]) }
  }

  row
}

// A recolored pixel keeps its own alpha.
inline fn recolored(pixel: Pixel, paint: Pixel) -> Pixel {
  (paint & color.color_bits) | (pixel & color.alpha_bits)
}
