import random
import ./color { Pixel }
import ./plain/grid { Grid }
import ./plain/pictures { Whole }
import ./scene { Dot, Level }

test "a transparent pixel of the photo is outside the mask" {
  photo = Whole {
    pixels: Grid { width: 3, rows: [[0x00ff_ffff, 0x0104_0506, scene.red]] },
    has_alpha: true,
  }

  expect Product(photo.picture(), Region { width: 3, rows: [Row.of([255, 255, 255])] }).bounds.left
    == 1
}

test "a 16-bit photo keeps its low bytes outside the mask, and its alpha inside" {
  photo = Whole {
    pixels: Grid { width: 2, rows: [[0x8001_0203, 0xfa04_0506]] },
    low_bytes: Grid { width: 2, rows: [[0x1112_1314, 0x2122_2324]] },
    has_alpha: true,
  }.picture()

  product = Product(photo, Region { width: 2, rows: [Row.of([0, 255])] })
  var line = copy photo.lines.line(0)
  product.paste(0, pictures.levels_of([0xffaa_bbcc]), photo.form, edit line)
  expect line[..8] == photo.lines.line(0)[..8]
  expect line[8..] == [0xcc, 0xcc, 0xbb, 0xbb, 0xaa, 0xaa, 0xfa, 0x21]
}

test "a 16-bit pixel is only outside the mask if all of its alpha is 0" {
  photo = Whole {
    pixels: Grid { width: 3, rows: [[0x0004_0506, 0x0004_0506, 0xff04_0506]] },
    low_bytes: Grid { width: 3, rows: [[0, 0x0100_0000, 0]] },
    has_alpha: true,
  }.picture()

  product = Product(photo, Region { width: 3, rows: [Row.of([255, 255, 255])] })
  expect product.bounds == Bounds { left: 1, top: 0, right: 3, bottom: 1 }
}

// The scene's shading, with a camera's noise, and this share of its highlight.
fn is_called_dull(body: Pixel, noise: F32, shine: F32) -> Bool {
  var rng = random.new(1)
  rows = List.filled_by(scene.side, y => List.filled_by(scene.side, x => {
    color.Rgb.of(body)
      .map(light => light * scene.shading(x) + shine * scene.highlight(x, y))
      .map(light => light * (1.0 + noise * F32(2.0 * rng.float() - 1.0)))
      .pixel()
  }))

  photo = Whole { pixels: Grid { width: scene.side, rows } }
  product = Product(photo.picture(), scene.region_of(scene.swatch(body).coverage))
  product.cautions.any(caution => caution.message().contains("no highlights"))
}

test "a camera's noise doesn't count as something to shine with" {
  expect is_called_dull(scene.nude, 0.08, 0.0)
}

type Percent = Int where 0 <= it <= 15

test "however noisy a swatch is, it's cautioned just when it has no highlight" (noise: Percent) {
  body = each(scene.red, scene.nude, scene.gray)
  shine: F32 = each(0.0, 0.5, 1.0)
  expect is_called_dull(body, F32(noise) / 100.0, shine) == (shine == 0.0)
}

test "a crop is refused just when it's past the edge or holds no solid pixel" {
  // Only (3, 1) and (1, 2) are solid. (2, 1) has a gray mask, and (2, 2) is haze.
  coverage: Grid<u8> = Grid {
    width: 4,
    rows: [[0, 0, 0, 0], [0, 0, 249, 250], [0, 255, 255, 0], [0, 0, 0, 0]],
  }

  pixels = grid.filled_by(4, 4, (x, y) => {
    color.with_alpha(scene.red, if (x, y) == (2, 2) { 249 } else { 250 })
  })

  (left, top, width, height) = (each(0..5), each(0..5), each(1, 2, 4), each(1, 2, 4))
  wanted = Listing { width: 2, height: 2, crop: Crop { left, top, width, height } }
  photo = Whole { pixels, has_alpha: true }.picture()
  outputs = Outputs { listings: [Listing { width: 1, height: 1 }, wanted] }
  holds_solid = [(3, 1), (1, 2)].any(((x, y)) => 0 <= x - left < width and 0 <= y - top < height)
  if left + width <= 4 and top + height <= 4 and holds_solid {
    _ = Product(photo, scene.region_of(coverage), outputs)
  } else {
    expect Product(photo, scene.region_of(coverage), outputs) fails BadCrop { .. }
  }
}

// Pixels side by side that are alike. Their levels are often at one of the limits.
data Stretch { size: Int where 1 <= it <= 30, levels: [Level; 5] }

// The first is solid, so that the photo is accepted.
fn dots_of(stretches: [Stretch]) -> List<Dot> {
  [Dot { pixel: scene.red, coverage: 255 }] + stretches.flat_map(stretch => {
    [red, green, blue, alpha, coverage] =
      stretch.levels.map(scene.byte_of) else panic("there are five")
    pixel = color.with_alpha(color.opaque(red, green, blue), alpha)
    List.filled(stretch.size, Dot { pixel, coverage })
  })
}

// The dots fill rows of 70, and the rest of the last row is outside the mask.
fn has_caution(dots: [Dot], is_deep: Bool, word: Str) -> Bool {
  all = grid.filled_by(70, dots.size.ceil_div(70), (x, y) => {
    dots.get(70 * y + x) else Dot { pixel: scene.red, coverage: 0 }
  })

  pixels = all.map(dot => dot.pixel)
  low_bytes = if is_deep { pixels.map(pixel => ~pixel) } else { none }
  photo = Whole { pixels, low_bytes, has_alpha: true }.picture()
  product = Product(photo, scene.region_of(all.map(dot => dot.coverage)))
  product.cautions.any(caution => caution.message().contains(word))
}

test "any swatch is cautioned just when over a tenth of its weight isn't solid" (
  stretches: List<Stretch>,
  plain: u8,
  is_deep: Bool,
) {
  dots = dots_of(stretches) + List.filled(plain, Dot { pixel: scene.red, coverage: 255 })
  var weight = 0, soft_weight = 0
  for dot in dots {
    own = min(Int(dot.coverage), Int(dot.alpha()))
    weight += own
    if not dot.is_solid() { soft_weight += own }
  }

  expect has_caution(dots, is_deep, "solid") == (10 * soft_weight > weight)
}

test "any swatch is cautioned just when over 1 in 20 of its solid pixels are cut off" (
  stretches: List<Stretch>,
  plain: u8,
  is_deep: Bool,
) {
  dots = dots_of(stretches) + List.filled(2 * Int(plain), Dot { pixel: scene.red, coverage: 255 })
  solid = dots.filter(dot => dot.is_solid())
  cut_off = solid.count(dot => 1 <= dot.pixel.le_bytes()[..3].count(level => level == 255) <= 2)
  expect has_caution(dots, is_deep, "overexposed") == (20 * cut_off > solid.size)
}
