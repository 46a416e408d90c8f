import random
import ./mask { Mask }
import ./plain/grid { Grid }
import ./plain/pictures { Whole }
import ./plain/thumbnail as plain

// The thumbnail of `painted`, given a photo that's the same outside the mask.
fn streamed(photo: Grid<Pixel>, painted: Grid<Pixel>, coverage: Grid<u8>) -> Grid<Pixel> {
  area = Mask(coverage.rows.map(row => region.Row.of(row)))
  swatch = area.cut(Whole { pixels: painted, has_alpha: true }.picture())
  plan =
    ThumbnailPlan(Whole { pixels: photo, has_alpha: true }.picture(), area.bounds, swatch.region)
  var thumbnail = plan.start()
  for y, row in swatch.pixels { thumbnail.add(y, pictures.levels_of(row)) }
  pictures.of(thumbnail.finish()).pixels
}

fn of(photo: Grid<Pixel>, swatch: Bounds) -> Grid<Pixel> {
  streamed(photo, photo, grid.filled_by(photo.width, photo.height(), (x, y) => {
    u8(if swatch.left <= x < swatch.right and swatch.top <= y < swatch.bottom { 255 } else { 0 })
  }))
}

test "a small swatch is shown as it is, with a margin" {
  photo = grid.filled_by(60, 40, (x, y) => color.opaque(u8(x), u8(y), 0))
  small = of(photo, Bounds { left: 10, top: 0, right: 42, bottom: 39 })
  expect small == grid.filled_by(36, 40, (x, y) => photo.at(x + 8, y))
}

test "a large one is averaged in linear light, over white" {
  stripes = grid.filled_by(501, 3, (x, _) => if x % 2 == 0 { color.opaque(0, 0, 0) } else { 0 })
  small = of(stripes, Bounds { left: 0, top: 0, right: 501, bottom: 3 })
  expect small.width == 251 and small.height() == 2
  expect color.hex(small.at(7, 1)) == "#BCBCBC" and color.hex(small.at(250, 0)) == "#000000"
}

type Long = Int where 1 <= it <= 1900
type Short = Int where 1 <= it <= 7

test "it's exactly the plain thumbnail of the painted picture" (
  long: Long,
  short: Short,
  is_tall: Bool,
  seed: u8,
) {
  (width, height) = if is_tall { (short, long) } else { (long, short) }
  var rng = random.new(seed)
  photo = Grid {
    width,
    rows: List.filled_by(
      height,
      _ => List.filled_by(
        width,
        _ => u32.wrap(rng.next()) | (u32(rng.below(2)) * color.alpha_bits),
      ),
    ),
  }

  marks = grid.filled_by(width, height, (x, y) => {
    u8(
      if (x, y) == (width / 2, height / 2) or (min(x, y) > 0 and (x + y + seed) % 61 < 30) {
        255
      } else {
        0
      }
    )
  })

  painted =
    photo.zip(marks, (pixel, coverage) => if coverage > 0 { pixel ^ 0x55_aa55 } else { pixel })

  expect streamed(photo, painted, marks)
    == plain.of(painted, Mask(marks.rows.map(row => region.Row.of(row))).bounds)
}
