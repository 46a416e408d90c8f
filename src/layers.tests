import ./plain/grid { Grid }
import ./plain/layers as plain
import ./scene

// The layers as whole rectangles.
fn unpacked(whole: plain.Swatch) -> plain.Layers {
  found = scene.separated(whole)
  plain.Layers {
    swatch: whole,
    span: found.span,
    body: found.body,
    shading: region.unpack(found.region, found.shading, 0.0),
    texture: region.unpack(found.region, found.texture, 0.0),
    highlights: region.unpack(found.region, found.highlights, 0.0),
    sheen: region.unpack(found.region, found.sheen, 0.0),
    peak: found.peak,
    sample: found.sample.map(spot => plain.Spot { x: spot.x, y: spot.y }),
  }
}

test "the layers of a made-up swatch are found again, even with no tint to go by" {
  layers = unpacked(scene.swatch(each(scene.red, scene.nude, scene.gray)))
  for y in 0..scene.side {
    for x in 0..scene.side {
      expect (layers.highlights.at(x, y) > 0.0) == (scene.highlight(x, y) > 0.0)
      expect layers.highlights.at(x, y).is_near(scene.highlight(x, y), 0.08)
      expect layers.shading.at(x, y).is_near(scene.shading(x), 0.08)
      if scene.highlight(x, y) > 0.0 { continue }

      light = layers.shading.at(x, y) * layers.texture.at(x, y)
      expect light.is_near(scene.shading(x) * scene.texture(y), 0.03)

      // A window at the border is lopsided, so a little shading counts as texture there.
      is_inner = 4 <= x < scene.side - 4 and 4 <= y < scene.side - 4
      tolerance: F32 = if is_inner { 0.03 } else { 0.09 }
      expect layers.texture.at(x, y).is_near(scene.texture(y), tolerance)
    }
  }
}

test "the backdrop in a soft edge reaches no layer" {
  on_green = unpacked(scene.swatch_with_soft_edge(scene.red, color.opaque(0, 255, 0)))
  on_white = unpacked(scene.swatch_with_soft_edge(scene.red, color.opaque(255, 255, 255)))
  expect on_green == plain.Layers { ..on_white, swatch: on_green.swatch }
}

test "a flat swatch has flat layers and no highlights" (pixel: u32) {
  layers = unpacked(plain.Swatch {
    pixels: grid.filled_by(3, 2, (_, _) => pixel | color.alpha_bits),
    coverage: grid.filled_by(3, 2, (_, _) => u8(255)),
  })

  expect layers.peak is none and layers.sample.size == 6
  expect layers.shading.at(1, 1) == 1.0 and layers.texture.at(1, 1) == 1.0
}

test "a sample doesn't line up with stripes" {
  area = scene.region_of(grid.filled_by(80, 100, (_, _) => u8(255)))
  spots = sample_of_solid(
    area,
    area.rows.map(row => row.coverage.map(mask.is_white)),
    List<Size>.filled(100, 80),
    8,
  )
  expect 900 < spots.size < 1100
  expect 400 < spots.count(spot => spot.x % 2 == 0) < 600
}

// A camera clips the red of a highlight on coral, which takes tint away as a shadow would.
test "a clipped highlight leaves no dark smudge" {
  coral = color.opaque(0xfc, 0x90, 0x78)
  pixels = grid.filled_by(scene.side, scene.side, (x, y) => {
    Rgb.of(coral).map(channel => channel + scene.highlight(x, y) / 2.5).pixel()
  })

  layers = unpacked(plain.Swatch { ..scene.swatch(coral), pixels })
  expect layers.highlights.at(20, 10) > 0.0
  expect (layers.shading.at(20, 10) * layers.texture.at(20, 10)).is_near(1.0, 0.01)
}

fn matches_plain(whole: plain.Swatch) -> Bool {
  expected = plain.separate(whole)
  unpacked(whole) == plain.Layers {
    ..expected,
    shading: masked(expected.shading, whole),
    texture: masked(expected.texture, whole),
    highlights: masked(expected.highlights, whole),
    sheen: masked(expected.sheen, whole),
  }
}

fn masked(plane: Grid<F32>, whole: plain.Swatch) -> Grid<F32> {
  plane.zip(whole.coverage, (value, coverage) => if coverage > 0 { value } else { 0.0 })
}

type Side = Int where 1 <= it <= 45

test "the layers are exactly the plain version's" (width: Side, height: Side, seed: u16) {
  whole = scene.blotted(width, height, seed)
  expect matches_plain(whole) and matches_plain(scene.cut_out(whole))
}

test "they're the same for a swatch that has several bands, and is sampled" {
  set_time_limit(120s)
  whole = scene.blotted(300, 290, 3)
  expect whole.coverage.rows.sum(row => row.count(mask.is_white)) > sample_size
  expect matches_plain(whole)
}

type Columns = Int where 1 <= it <= 16
type Gain = Int where 0 <= it <= 24
type Loss = Int where 0 <= it <= 16

// It has no more blue. A tone that has is paler, just as the first one is under a white glare.
test "a second tone that's more orange is no highlight, and hides none" (
  is_nude: Bool,
  gain: Gain,
  loss: Loss,
  columns: Columns,
) {
  body = if is_nude { scene.nude } else { scene.red }
  [red, green, blue, _] = body.le_bytes()
  tone = color.opaque(red, green + u8(gain), blue - u8(loss))
  pixels = grid.filled_by(scene.side, scene.side, (x, y) => {
    scene.light(if x < columns { tone } else { body }, x, y).pixel()
  })

  found = unpacked(plain.Swatch { ..scene.swatch(body), pixels })
  expect found.highlights.map(white => white > 0.0)
    == grid.filled_by(scene.side, scene.side, (x, y) => scene.highlight(x, y) > 0.0)
}

test "a warm light's highlight is still found, even on a nude" {
  (body, white) = each((scene.crimson, 0.3), (scene.nude, 0.12))
  warm = Rgb { red: 0.5, green: 0.35, blue: 0.15 }
  pixels = grid.filled_by(scene.side, scene.side, (x, y) => {
    if scene.highlight(x, y) == 0.0 { return body }
    Rgb.of(body).zip(warm, (pigment, light) => pigment + light).pixel()
  })

  found = unpacked(plain.Swatch { ..scene.swatch(body), pixels })
  expect found.highlights.at(20, 10).is_near(F32(white), 0.01)
}
