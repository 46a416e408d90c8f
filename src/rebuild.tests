import random
import ./color { Pixel }
import ./plain/grid { Grid }
import ./plain/layers as plain_layers { Swatch }
import ./plain/pictures
import ./mask
import ./region { Region, Row }
import ./scene

const teal = color.opaque(0x10, 0x80, 0x90)

fn painted(swatch: Swatch, finish: Finish, pigment: Pixel) -> Grid<Pixel> {
  separated = scene.separated(swatch)
  surface = Surface(separated, finish)
  rows = separated.region.map_rows(y => {
    var levels = Levels {}, lit = LitRow {}
    surface.light(y, edit lit)
    lit.paint(separated.edges[y], Rgb.of(pigment), edit levels)
    pictures.pixels_of(levels)
  })

  region.unpack(separated.region, rows, 0)
}

fn worst_difference(first: Grid<Pixel>, second: Grid<Pixel>, y: Int) -> F64 {
  differences = first.zip(second, (a, b) => Rgb.of(a).lab().difference(Rgb.of(b).lab()))
  differences.rows[y].max() else panic("the row is empty")
}

test "a recolored swatch looks like a photo of that shade" {
  shade = each(scene.red, scene.nude, teal)
  recolored = painted(scene.swatch(each(scene.red, scene.nude)), :original, shade)
  real = scene.swatch(shade).pixels
  for y in [0, 7, 12, 25, 39] { expect worst_difference(recolored, real, y) < 1.0 }

  // The texture under a strong highlight is lost.
  for y in 8..12 { expect worst_difference(recolored, real, y) < 2.0 }
}

test "a soft edge keeps its backdrop, with no fringe of the old color" {
  backdrop = each(color.opaque(0, 0, 0), color.opaque(230, 200, 120))
  recolored = painted(scene.swatch_with_soft_edge(scene.red, backdrop), :original, teal)
  real = scene.swatch_with_soft_edge(teal, backdrop).pixels

  // The edge borrows its light from the row above, which is 17% brighter in this scene.
  expect worst_difference(recolored, real, scene.side - 1) < 5.0
}

type Gray = u8 where 1 <= it < 250
type Alpha = u8 where it >= 1

test "a soft edge of any alpha looks like a photo of the new shade on its backdrop" (
  coverage: Gray,
  alpha: Alpha,
  backdrop: u32,
) {
  share = min(F32(coverage) / F32(alpha), 1.0)
  [before, real] = [scene.red, teal].map(body => {
    Rgb.of(body).zip(Rgb.of(backdrop), (front, back) => share * front + (1.0 - share) * back)
  }) else panic("there are two")

  swatch = Swatch {
    pixels: Grid { width: 2, rows: [[scene.red, color.with_alpha(before.pixel(), alpha)]] },
    coverage: Grid { width: 2, rows: [[255, coverage]] },
  }

  // Rounding to a byte, once in each picture, can move the light by up to 0.009.
  for channel, light in Rgb.of(painted(swatch, :original, teal).at(1, 0)).channels() {
    expect light.is_near(real.channels()[channel], 0.01)
  }
}

test "highlights grow from matte to gloss, and are white" {
  finishes: List<Finish> = [:matte, :velvet, :satin, :gloss]
  whites = finishes.map(finish => Rgb.of(painted(scene.swatch(scene.red), finish, 0).at(20, 10)))
  for i in 1..whites.size { expect whites[i].red > 2.0 * whites[i - 1].red }
  expect whites.all(white => white.red == white.green == white.blue)
}

test "gloss smooths the texture that matte shows" {
  contrasts = [Finish.gloss, Finish.matte].map(finish => {
    tile = painted(scene.swatch(scene.red), finish, scene.nude)
    Rgb.of(tile.at(20, 30)).luminance() / Rgb.of(tile.at(20, 31)).luminance()
  })

  expect 1.05 < contrasts[0] < 1.12 and 1.17 < contrasts[1] < 1.25
}

test "only shimmer has flecks" {
  finish = each(Finish.all)
  tile = painted(scene.swatch(scene.red), finish, 0)
  flecks = tile.rows[20..].sum(row => row.count(pixel => pixel != color.opaque(0, 0, 0)))
  expect if finish is :shimmer { 20 < flecks < 70 } else { flecks == 0 }
}

// The scene with a camera's noise, and a faint white glare over its last `rows`.
fn imperfect(body: Pixel, noise: F32, glare: F32, rows: Int) -> Swatch {
  var rng = random.new(1)
  pixels = List.filled_by(scene.side, y => List.filled_by(scene.side, x => {
    white = if y >= scene.side - rows { glare } else { 0.0 }
    scene.light(body, x, y)
      .map(light => (light + white) * (1.0 + noise * F32(2.0 * rng.float() - 1.0)))
      .pixel()
  }))

  Swatch { ..scene.swatch(body), pixels: Grid { width: scene.side, rows: pixels } }
}

// How much white the scene's highlight has in this finish.
fn shine(swatch: Swatch, finish: Finish) -> F32 {
  Rgb.of(painted(swatch, finish, 0).at(20, 10)).red
}

test "beside a faint glare, matte still has no highlight and satin a soft one" {
  swatch = imperfect(scene.red, 0.0, 0.03, 12)
  expect shine(swatch, :matte) < 0.02
  expect shine(swatch, :satin) < shine(swatch, :original)
}

type Percent = Int where 0 <= it <= 15
type Rows = Int where 0 <= it <= 16

test "no noise or faint glare changes much how a finish shows the highlight" (
  finish: Finish,
  is_nude: Bool,
  noise: Percent,
  glare: Percent,
  rows: Rows,
) {
  body = if is_nude { scene.nude } else { scene.red }
  swatch = imperfect(body, F32(noise) / 100.0, F32(glare) / 100.0, rows)
  expect 0.5 < shine(swatch, finish) / shine(scene.swatch(body), finish) < 1.5
}

// The flecks on a flat patch, if the mask also has a speck this far to the right and down.
fn flecks_with_speck(distance: Size, coverage: u8) -> List<List<u8>> {
  side = scene.side + distance + 1
  rows = List.filled(scene.side, Row.of([255; scene.side]))
    + List.filled(distance, Row.of([]))
    + [Row.of(List.filled(side - 1, u8(0)) + [coverage])]
  separated = layers.separate(mask.Swatch {
    pixels: rows.map(row => List.filled(row.coverage.size, scene.red)),
    region: Region { width: side, rows },
  })

  surface = Surface(separated, :shimmer)
  List.filled_by(scene.side, y => {
    var lit = LitRow {}
    surface.light(y, edit lit)
    lit.white.map(color.to_byte)
  })
}

test "a faint speck in a far corner of the mask doesn't turn flecks into blocks" {
  expect flecks_with_speck(1400, 1) == flecks_with_speck(0, 1)
}

type Distance = Int where 0 <= it <= 1500

test "flecks don't depend on how far the mask is spread" (distance: Distance, coverage: u8) {
  expect flecks_with_speck(distance, coverage) == flecks_with_speck(0, 255)
}

test "flecks grow with the swatch" {
  (span, width) = each((350, 1), (700, 2), (2800, 8))
  separated = Layers { ..scene.separated(scene.swatch(scene.red)), span }
  expect (1 << Surface(separated, :shimmer).fleck_shift) == width
}

type Place = Int where 0 <= it < scene.side
type Cut = Int where 12 <= it <= 34
type Shine = Int where 10 <= it <= 60

data Glint { x: Place, y: Place, percent: Shine }

type Glints = List<Glint> where it.size <= 3

// Evenly lit red, with a small square of white around each glint, where the swatch is solid.
fn glinting(
  glints: [Glint],
  is_solid: pure fn(Int, Int) -> Bool,
  coverage: u8,
  alpha: u8,
) -> Swatch {
  pixels = grid.filled_by(scene.side, scene.side, (x, y) => {
    if not is_solid(x, y) { return color.with_alpha(scene.red, alpha) }
    near = glints.first_where(glint => (glint.x - x).abs() <= 3 and (glint.y - y).abs() <= 3)
    Rgb.of(scene.red).map(light => light + F32(near?.percent else 0) / 100.0).pixel()
  })

  Swatch {
    pixels,
    coverage: grid.filled_by(scene.side, scene.side, (x, y) => {
      if is_solid(x, y) { 255 } else { coverage }
    }),
  }
}

test "a part that isn't solid looks the same, whatever highlights the rest has" (
  glints: Glints,
  cut: Cut,
  is_below: Bool,
  level: Gray,
  is_alpha: Bool,
  finish: Finish,
  pigment: u32,
) {
  (coverage, alpha): (u8, u8) = if is_alpha { (255, level) } else { (level, 255) }
  [shiny, dull] = [glints[..], []].map(some_glints => {
    swatch = glinting(some_glints, (x, y) => (if is_below { y } else { x }) < cut, coverage, alpha)
    painted(swatch, finish, pigment)
  }) else panic("there are two")

  for along in 0..scene.side {
    for across in cut..scene.side {
      (x, y) = if is_below { (along, across) } else { (across, along) }
      expect Rgb.of(shiny.at(x, y)).lab().difference(Rgb.of(dull.at(x, y)).lab()) < 1.0
    }
  }
}

test "a highlight runs on over a speck or a thin edge that isn't solid" {
  (gap_x, gap_y) = (20, each(20, scene.side - 1))
  swatch = glinting(
    [Glint { x: gap_x, y: gap_y, percent: 40 }],
    (x, y) => y < scene.side - 1 and (x, y) != (gap_x, gap_y),
    255,
    249,
  )

  expect Rgb.of(painted(swatch, :original, 0).at(gap_x, gap_y)).red.is_near(0.4, 0.1)
}
