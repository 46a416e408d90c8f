import ./color { Pixel }
import ./mask { Bounds }
import ./plain/grid { Grid }
import ./plain/layers as plain_layers { Swatch }
import ./plain/pictures { Whole }
import ./plain/thumbnail as plain_thumbnail
import ./plain/variant as plain
import ./scene

fn batch_of(targets: [Pixel], finish: Finish) -> Batch {
  Batch {
    finish,
    shades: List.filled_by(targets.size, i => Shade {
      number: i + 1,
      name: "a",
      target: targets[i],
      finish,
    }),
  }
}

fn painted(swatch: Swatch, target: Pixel, finish: Finish) -> plain.Variant {
  var file = List<u8>()
  product = Product(Whole { pixels: swatch.pixels }.picture(), scene.region_of(swatch.coverage))
  made =
    make(product, batch_of([target], finish), (_, piece) => file.extend(piece), (_, _, _) => {})[0]
  plain.Variant { pixels: pictures.decode(file).pixels, average: made.average }
}

fn miss(target: Pixel, finish: Finish) -> F64 {
  made = painted(scene.swatch(scene.red), target, finish)
  made.average.lab().difference(Rgb.of(target).lab())
}

test "lipstick colors are met closely in every finish" {
  target =
    each(scene.red, scene.nude, color.opaque(0x4a, 0x18, 0x28), color.opaque(0xf0, 0x80, 0x78))
  expect miss(target, each(Finish.all)) < 0.3
}

test "a color that's too bright is missed, and keeps its shading" {
  yellow = color.opaque(255, 255, 0)
  made = painted(scene.swatch(scene.red), yellow, :original)
  expect Rgb.of(made.pixels.at(0, 30)).red < 0.8
  expect miss(yellow, :original) > 1.0
}

test "the average is that of the pixels away from the scene's highlight and soft edge" (
  target: u32,
  finish: Finish,
) {
  made = painted(scene.swatch_with_soft_edge(scene.red, 0), target, finish)
  var lights = List<Rgb>()
  for y in 0..scene.side - 1 {
    for x in 0..scene.side {
      if scene.highlight(x, y) == 0.0 { lights.push(Rgb.of(made.pixels.at(x, y))) }
    }
  }

  count = F32(lights.size)
  expect made.average.red.is_near(lights.sum(light => light.red) / count, 0.0001)
  expect made.average.green.is_near(lights.sum(light => light.green) / count, 0.0001)
  expect made.average.blue.is_near(lights.sum(light => light.blue) / count, 0.0001)
}

// Ragged masks, single pixels and noise give the estimates the least to go on.
test "any swatch has a real average, and a target is met by a lone pixel" (
  cells: List<(u32, u8)>,
  solid: u32,
  columns: u8,
  finish: Finish,
) {
  all = cells + [(solid, 255)]
  width = 1 + Int(columns) % 7
  both =
    grid.filled_by(width, all.size.ceil_div(width), (x, y) => all.get(y * width + x) else (0, 0))
  swatch = Swatch { pixels: both.map(cell => cell.0), coverage: both.map(cell => cell.1) }

  made = painted(swatch, scene.nude, finish)
  difference = made.average.lab().difference(Rgb.of(scene.nude).lab())
  expect difference.is_finite()
  if finish is not :shimmer and cells.all(cell => cell.1 < 250) { expect difference < 0.01 }
}

type Side = Int where 1 <= it <= 45

test "a variant's files and average are exactly the plain version's" (
  width: Side,
  height: Side,
  seed: u16,
  target: u32,
  finish: Finish,
  has_alpha: Bool,
  is_deep: Bool,
) {
  expect_plain_variant(width, height, seed, target, finish, has_alpha, is_deep)
}

test "they're the same for a swatch that's lit in several bands" {
  set_time_limit(120s)
  expect 120 * 210 * 8 > 2 * template.ByteCounts {}.own
  expect_plain_variant(120, 210, 1, scene.nude, :shimmer, true, true)
}

fn expect_plain_variant(
  width: Size,
  height: Size,
  seed: u16,
  target: Pixel,
  finish: Finish,
  has_alpha: Bool,
  is_deep: Bool,
) {
  // The photo has a border around the swatch.
  var swatch = scene.blotted(width, height, seed)
  if has_alpha { swatch = scene.cut_out(swatch) }

  bounds = Bounds { left: 3, top: 2, right: 3 + width, bottom: 2 + height }
  coverage = grid.filled_by(
    width + 4,
    height + 4,
    (x, y) => swatch.coverage.rows.get(y - 2)?.get(x - 3) else 0,
  )
  pixels = grid.filled_by(width + 4, height + 4, (x, y) => {
    alpha = u8(if has_alpha { 255 - x % 3 * 100 } else { 255 })
    swatch.pixels.rows.get(y - 2)?.get(x - 3)
      else color.with_alpha(color.opaque(u8(x), u8(y), 9), alpha)
  })

  photo = Whole {
    pixels,
    has_alpha,
    low_bytes: if is_deep { pixels.map(pixel => pixel ^ 0x12_3456) } else { none },
  }

  var files = List.filled(2, List<u8>())
  product = Product(photo.picture(), scene.region_of(coverage))
  made = make(
    product,
    batch_of([~target, target], finish),
    (shade, piece) => files[shade.number - 1].extend(piece),
    (_, _, _) => {},
  )[1]

  expected = plain.make(plain_layers.separate(swatch), target, finish)
  whole = photo.pasted(coverage, bounds, expected.pixels)
  expect pictures.decode(files[1]) == whole and made.average == expected.average
  expect pictures.decode(made.thumbnail).pixels == plain_thumbnail.of(whole.pixels, bounds)
}

type Contrast = Int where 10 <= it <= 100
type Columns = Int where 1 <= it < scene.side

// The light rises by this many percent, from the last column in shadow to the first that's lit.
data Slope { shadowed: Columns, rising: Columns, percent: Contrast }

fn lit_by(slope: Slope) -> Swatch {
  pixels = grid.filled_by(scene.side, scene.side, (x, _) => {
    rising = min(slope.rising, scene.side - slope.shadowed)
    rise = F32((x + 1 - slope.shadowed).clamp(0, rising)) / F32(rising)
    Rgb.of(scene.red).map(light => light * (1.0 + rise * F32(slope.percent) / 100.0)).pixel()
  })

  Swatch { ..scene.swatch(scene.red), pixels }
}

// Each column's darkest red, which is one with no fleck.
fn column_reds(made: plain.Variant) -> List<u8> {
  List.filled_by(scene.side, x => {
    made.pixels.rows.map(row => u8.wrap(row[x])).min() else panic("it has rows")
  })
}

// A dim variant, in which nothing is cut off, shows what the shading should be.
test "no target flattens a swatch's shading, however it's lit" (
  slope: Slope,
  dimmed: u8,
  others: u32,
  finish: Finish,
) {
  target = color.opaque(255 - dimmed % 16, u8.wrap(others), u8.wrap(others >> 8))
  bright = column_reds(painted(lit_by(slope), target, finish))
  dim = column_reds(painted(lit_by(slope), scene.red, finish))

  // The shadow is as far below 255 as it should be below the average, to a step of the dim bytes.
  average = dim.sum(level => color.light_of_byte[level]) / F32(scene.side)
  expect color.light_of_byte[bright[0]] <= color.light_of_byte[dim[0]] / average + 0.015

  // A column was cut off if it should be clearly brighter than one that's 255.
  first_full = bright.find(255) else return
  expect dim.count(level => level > Int(dim[first_full]) + 1) <= scene.side / 2
}

test "a swatch with no shading reaches any color" (target: u32, finish: Finish) {
  // Flecks are brighter than black.
  if finish is :shimmer { return }
  flat = Swatch { ..scene.swatch(scene.red), pixels: grid.filled_by(40, 40, (_, _) => scene.red) }
  wanted = target | color.alpha_bits
  expect painted(flat, wanted, finish).pixels == flat.pixels.map(_ => wanted)
}
