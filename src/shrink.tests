import random
import ./mask { Mask }
import ./plain/grid { Grid }
import ./plain/pictures { Whole }
import ./plain/shrink as plain
import ./scene

// The listings of `painted`, given a photo that's the same outside the mask.
fn streamed(
  photo: Whole,
  painted: Grid<Pixel>,
  coverage: Grid<u8>,
  listings: [Listing],
  background: Pixel,
) -> List<Whole> {
  area = Mask(scene.region_of(coverage).rows)
  shrinker = Shrinker(photo.picture(), area.bounds, area.cut(photo.picture()), listings, background)
  var drafts = shrinker.start(), light = OwnLight(), made = List<Whole>()
  for y, row in area.cut(Whole { pixels: painted }.picture()).pixels {
    drafts.add(y, area.region.rows[y].spans, pictures.levels_of(row), edit light)
  }

  drafts.finish((_, picture) => made.push(pictures.of(picture)))
  made
}

type Length = Int where 1 <= it <= 24

// A noisy photo, with a mask of scattered runs in some part of it, and two listings.
data Case { width: Length, height: Length, has_alpha: Bool, is_deep: Bool, seed: u16 }

data Drawn { photo: Whole, coverage: Grid<u8>, listings: List<Listing>, background: Pixel }

fn Case.any_crop(self, edit rng: random.Rng) -> Crop {
  (width, height) = (1 + rng.below(@width), 1 + rng.below(@height))
  Crop { left: rng.below(@width - width + 1), top: rng.below(@height - height + 1), width, height }
}

fn Case.draw(self) -> Drawn {
  var rng = random.new(@seed)
  rows = List.filled_by(@height, _ => List.filled_by(@width, _ => {
    alpha = if @has_alpha { [0, 255, rng.below(256)][rng.below(3)] } else { 255 }
    dimmer: u32 = if @seed % 3 == 0 { 0x07_0707 } else { 0xff_ffff }
    color.with_alpha(u32.wrap(rng.next()) & dimmer, u8(alpha))
  }))

  part = @any_crop(edit rng)
  marks = List.filled_by(@height, y => List.filled_by(@width, x => {
    is_inside = 0 <= x - part.left < part.width and 0 <= y - part.top < part.height
    u8(if (x, y) == (part.left, part.top) or (is_inside and rng.below(4) > 0) { 255 } else { 0 })
  }))

  pixels = Grid { width: @width, rows }
  low_bytes = if @is_deep { pixels.map(pixel => ~pixel) } else { none }
  listings = List.filled_by(2, i => Listing {
    width: 1 + rng.below(@width + 3),
    height: 1 + rng.below(@height + 3),
    crop: if i == 0 { none } else { @any_crop(edit rng) },
  })

  Drawn {
    photo: Whole { pixels, low_bytes, has_alpha: @has_alpha },
    coverage: Grid { width: @width, rows: marks },
    listings,
    background: u32.wrap(rng.next()),
  }
}

fn Drawn.painted(self, change: Pixel) -> Grid<Pixel> {
  @photo.pixels.zip(@coverage, (pixel, mark) => if mark > 0 { pixel ^ change } else { pixel })
}

fn Drawn.shrunk(self, change: Pixel) -> List<Whole> {
  streamed(@photo, @painted(change), @coverage, @listings, @background)
}

test "each pixel is its patch's true average in the painted picture" (case: Case) {
  drawn = case.draw()
  made = drawn.shrunk(0x05_aa55)
  expect made.size == 2
  for i, wanted in drawn.listings {
    plain.expect_listing(made[i].pixels, drawn.painted(0x05_aa55), wanted, drawn.background)
    expect not made[i].has_alpha and made[i].low_bytes is none
  }
}

test "a patch with no masked pixel is the same in every shade" (case: Case) {
  drawn = case.draw()
  (first, second) = (drawn.shrunk(0), drawn.shrunk(0xff_ffff))
  marks = drawn.coverage.map(mark => color.opaque(mark, 0, 0))
  for i, wanted in drawn.listings {
    for y, row in plain.levels(marks, wanted, 0).rows {
      for x, masked in row {
        if masked[0] == 0.0 { expect first[i].pixels.at(x, y) == second[i].pixels.at(x, y) }
      }
    }
  }
}

// The mask covers a third of it, so some patches are part fixed light and part the variant's own.
fn flat_listing(width: Size, height: Size, pixel: Pixel, wanted: Listing) -> Grid<Pixel> {
  pixels = grid.filled_by(width, height, (_, _) => pixel)
  coverage = grid.filled_by(width, height, (x, y) => u8(if (x + y) % 3 == 0 { 255 } else { 0 }))
  streamed(Whole { pixels }, pixels, coverage, [wanted], pixel)[0].pixels
}

test "a patch of one opaque color gives exactly that color" {
  for level in 0..256 {
    pixel = color.opaque(u8(level), u8(255 - level), u8.wrap(7 * level))
    expect flat_listing(7, 5, pixel, Listing { width: 3, height: 3 })
      == grid.filled_by(3, 3, (_, _) => pixel)
  }
}

test "a listing keeps the color profile, and no resolution or EXIF" {
  kinds: List<Text> = ["iCCP", "sRGB", "gAMA", "cHRM", "cICP", "pHYs", "eXIf"]
  var drawn = Case { width: 3, height: 3, has_alpha: false, is_deep: false, seed: 1 }.draw()
  drawn.photo.appearance = kinds.map(kind => Chunk { kind, body: kind.bytes })
  expect drawn.shrunk(0).all(made => made.appearance == drawn.photo.appearance[..5])
}
