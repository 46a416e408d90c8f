import ./color { Pixel }
import ./grid { Grid }
import ./mask { Bounds }
import ./plain/layers as plain_layers { Swatch }
import ./plain/pictures { Whole }
import ./plain/thumbnail as plain_thumbnail
import ./plain/variant as plain
import ./scene

fn batch_of(targets: [Pixel], finish: Finish) -> Batch {
  Batch {
    finish,
    shades: List.filled_by(targets.size, i => Shade {
      number: i + 1,
      name: "a",
      target: targets[i],
      finish,
    }),
  }
}

fn painted(swatch: Swatch, target: Pixel, finish: Finish) -> plain.Variant {
  var file = List<u8>()
  product = Product(Whole { pixels: swatch.pixels }.picture(), scene.region_of(swatch.coverage))
  made =
    make(product, batch_of([target], finish), (_, piece) => file.extend(piece), (_, _, _) => {})[0]
  plain.Variant { pixels: pictures.decode(file).pixels, average: made.average }
}

fn miss(target: Pixel, finish: Finish) -> F64 {
  made = painted(scene.swatch(scene.red), target, finish)
  made.average.lab().difference(Rgb.of(target).lab())
}

test "lipstick colors are met closely in every finish" {
  target =
    each(scene.red, scene.nude, color.opaque(0x4a, 0x18, 0x28), color.opaque(0xf0, 0x80, 0x78))
  expect miss(target, each(Finish.all)) < 0.3
}

test "a color that's too bright is missed, and keeps its shading" {
  yellow = color.opaque(255, 255, 0)
  made = painted(scene.swatch(scene.red), yellow, :original)
  expect Rgb.of(made.pixels.at(0, 30)).red < 0.8
  expect miss(yellow, :original) > 1.0
}

test "the average is that of the pixels away from the scene's highlight and soft edge" (
  target: u32,
  finish: Finish,
) {
  made = painted(scene.swatch_with_soft_edge(scene.red, 0), target, finish)
  var lights = List<Rgb>()
  for y in 0..scene.side - 1 {
    for x in 0..scene.side {
      if scene.highlight(x, y) == 0.0 { lights.push(Rgb.of(made.pixels.at(x, y))) }
    }
  }

  count = F32(lights.size)
  expect made.average.red.is_near(lights.sum(light => light.red) / count, 0.0001)
  expect made.average.green.is_near(lights.sum(light => light.green) / count, 0.0001)
  expect made.average.blue.is_near(lights.sum(light => light.blue) / count, 0.0001)
}

// Ragged masks, single pixels and noise give the estimates the least to go on.
test "any swatch has a real average, and a target is met by a lone pixel" (
  cells: List<(u32, u8)>,
  solid: u32,
  columns: u8,
  finish: Finish,
) {
  all = cells + [(solid, 255)]
  width = 1 + Int(columns) % 7
  both =
    grid.filled_by(width, all.size.ceil_div(width), (x, y) => all.get(y * width + x) else (0, 0))
  swatch = Swatch { pixels: both.map(cell => cell.0), coverage: both.map(cell => cell.1) }

  made = painted(swatch, scene.nude, finish)
  difference = made.average.lab().difference(Rgb.of(scene.nude).lab())
  expect difference.is_finite()
  if finish is not :shimmer and cells.all(cell => cell.1 < 250) { expect difference < 0.01 }
}

type Side = Int where 1 <= it <= 45

test "a variant's files and average are exactly the plain version's" (
  width: Side,
  height: Side,
  seed: u16,
  target: u32,
  finish: Finish,
  has_alpha: Bool,
  is_deep: Bool,
) {
  expect_plain_variant(width, height, seed, target, finish, has_alpha, is_deep)
}

test "they're the same for a swatch that's lit in several bands" {
  set_time_limit(120s)
  expect 120 * 210 * 8 > 2 * template.ByteCounts {}.own
  expect_plain_variant(120, 210, 1, scene.nude, :shimmer, true, true)
}

fn expect_plain_variant(
  width: Size,
  height: Size,
  seed: u16,
  target: Pixel,
  finish: Finish,
  has_alpha: Bool,
  is_deep: Bool,
) {
  // The photo has a border around the swatch.
  var swatch = scene.blotted(width, height, seed)
  if has_alpha { swatch = scene.cut_out(swatch) }

  bounds = Bounds { left: 3, top: 2, right: 3 + width, bottom: 2 + height }
  coverage = grid.filled_by(
    width + 4,
    height + 4,
    (x, y) => swatch.coverage.rows.get(y - 2)?.get(x - 3) else 0,
  )
  pixels = grid.filled_by(width + 4, height + 4, (x, y) => {
    alpha = u8(if has_alpha { 255 - x % 3 * 100 } else { 255 })
    swatch.pixels.rows.get(y - 2)?.get(x - 3)
      else color.with_alpha(color.opaque(u8(x), u8(y), 9), alpha)
  })

  photo = Whole {
    pixels,
    has_alpha,
    low_bytes: if is_deep { pixels.map(pixel => pixel ^ 0x12_3456) } else { none },
  }

  var files = List.filled(2, List<u8>())
  product = Product(photo.picture(), scene.region_of(coverage))
  made = make(
    product,
    batch_of([~target, target], finish),
    (shade, piece) => files[shade.number - 1].extend(piece),
    (_, _, _) => {},
  )[1]

  expected = plain.make(plain_layers.separate(swatch), target, finish)
  whole = photo.pasted(coverage, bounds, expected.pixels)
  expect pictures.decode(files[1]) == whole and made.average == expected.average
  expect pictures.decode(made.thumbnail).pixels == plain_thumbnail.of(whole.pixels, bounds)
}
