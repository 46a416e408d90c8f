import random
import ./plain/grid { Grid }
import ./plain/pictures { Whole }

expect pixel_coverage(255, 255, 255, 255) == 255
expect pixel_coverage(128, 128, 128, 255) == 128 and pixel_coverage(255, 255, 255, 128) == 128

test "a mask of any form gives its brightest channel times its alpha" {
  pixels: Grid<Pixel> = Grid { width: 3, rows: [[0x80ff_0000, 0xff00_1020, 0x0000_ff00]] }
  has_alpha = each(false, true)
  drawn = Whole {
    pixels,
    has_alpha,
    low_bytes: if each(false, true) { pixels.map(pixel => ~pixel) } else { none },
  }.picture()

  expect coverage_in(drawn.form, drawn.lines.line(0))
    == if has_alpha { [128, 32, 0] } else { [255, 32, 255] }
}

table Cover | coverage: u8 {
  outside   | 0
  faint     | 1
  soft      | 128
  solid     | 255
}

type Column = Int where 0 <= it < 19
type Line = Int where 0 <= it < 7

fn noise(seed: u8) -> Grid<Pixel> {
  var rng = random.new(seed)
  Grid { width: 19, rows: List.filled_by(7, _ => List.filled_by(19, _ => u32.wrap(rng.next()))) }
}

test "a paste changes the color of each masked pixel, and nothing else" (
  marks: List<(Column, Line, Cover)>,
  solid: (Column, Line),
  seed: u8,
  has_alpha: Bool,
  is_deep: Bool,
) {
  var rows = List.filled(7, List.filled(19, u8(0)))
  for (x, y, cover) in marks { rows[y][x] = cover.coverage }
  rows[solid.1][solid.0] = 255
  mask = Mask(rows.map(row => Row.of(row)))
  photo = Whole {
    pixels: noise(seed),
    low_bytes: if is_deep { noise(~seed) } else { none },
    has_alpha,
  }.picture()

  swatch = mask.cut(photo)
  var lines = List.filled_by(7, y => copy photo.lines.line(y))
  for y, row in swatch.region.rows {
    levels = pictures.levels_of(swatch.pixels[y].map(pixel => ~pixel))
    paste_row(photo.form, edit lines[mask.bounds.top + y], row, mask.bounds.left, levels)
  }

  (step, sample) = (photo.form.pixel_size(), photo.form.sample_size())
  for y, line in lines {
    before = photo.lines.line(y)
    for i, byte in line {
      is_recolored = rows[y][i / step] > 0 and i % step < 3 * sample
      expect byte == if is_recolored { ~before[i - i % sample] } else { before[i] }
    }
  }
}

test "a swatch is the mask's rectangle, without what's outside the mask" {
  mask = Mask([Row.of([0, 0, 0]), Row.of([0, 255, 0]), Row.of([0, 9, 255])])
  swatch = mask.cut(
    Whole {
      pixels: Grid { width: 3, rows: [[1, 2, 3], [4, 5, 6], [7, 8, 9]] },
      has_alpha: true,
    }.picture()
  )
  expect region.unpack(swatch.region, swatch.pixels, 0).rows == [[5, 0], [8, 9]]
  expect region.unpack(swatch.region, swatch.region.rows.map(row => copy row.coverage), 0).rows
    == [[255, 0], [9, 255]]
}

expect Mask([Row.of([0, 249])]) fails NothingWhite {}
expect Mask([Row.of([0, 250])]) succeeds
