import ./plain/layers as plain_layers { Swatch }
import ./plain/variant as plain
import ./scene

fn miss(target: Pixel, finish: Finish) -> F64 {
  made = make(scene.separated(scene.swatch(scene.red)), target, finish)
  made.average.lab().difference(Rgb.of(target).lab())
}

test "lipstick colors are met closely in every finish" {
  target =
    each(scene.red, scene.nude, color.opaque(0x4a, 0x18, 0x28), color.opaque(0xf0, 0x80, 0x78))
  expect miss(target, each(Finish.all)) < 0.3
}

test "a color that's too bright is missed, and keeps its shading" {
  yellow = color.opaque(255, 255, 0)
  made = make(scene.separated(scene.swatch(scene.red)), yellow, :original)
  expect Rgb.of(made.pixels.at(0, 30)).red < 0.8
  expect miss(yellow, :original) > 1.0
}

test "the average is that of the pixels away from the scene's highlight and soft edge" (
  target: u32,
  finish: Finish,
) {
  made = make(scene.separated(scene.swatch_with_soft_edge(scene.red, 0)), target, finish)
  var lights = List<Rgb>()
  for y in 0..scene.side - 1 {
    for x in 0..scene.side {
      if scene.highlight(x, y) == 0.0 { lights.push(Rgb.of(made.pixels.at(x, y))) }
    }
  }

  count = F32(lights.size)
  expect made.average.red.is_near(lights.sum(light => light.red) / count, 0.0001)
  expect made.average.green.is_near(lights.sum(light => light.green) / count, 0.0001)
  expect made.average.blue.is_near(lights.sum(light => light.blue) / count, 0.0001)
}

// Ragged masks, single pixels and noise give the estimates the least to go on.
test "any swatch has a real average, and a target is met by a lone pixel" (
  cells: List<(u32, u8)>,
  solid: u32,
  columns: u8,
  finish: Finish,
) {
  all = cells + [(solid, 255)]
  width = 1 + Int(columns) % 7
  both =
    grid.filled_by(width, all.size.ceil_div(width), (x, y) => all.get(y * width + x) else (0, 0))
  swatch = Swatch { pixels: both.map(cell => cell.0), coverage: both.map(cell => cell.1) }

  made = make(scene.separated(swatch), scene.nude, finish)
  difference = made.average.lab().difference(Rgb.of(scene.nude).lab())
  expect difference.is_finite()
  if finish is not :shimmer and cells.all(cell => cell.1 < 250) { expect difference < 0.01 }
}

type Side = Int where 1 <= it <= 45

test "a variant is exactly the plain version's" (
  width: Side,
  height: Side,
  seed: u16,
  target: u32,
  finish: Finish,
) {
  swatch = scene.blotted(width, height, seed)
  made = make(scene.separated(swatch), target, finish)
  expected = plain.make(plain_layers.separate(swatch), target, finish)
  expect made.pixels == expected.pixels and made.average == expected.average
}
