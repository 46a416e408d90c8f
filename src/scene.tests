// A small made-up swatch whose shading, texture and highlight are known.
import random
import ./color { Pixel, Rgb }
import ./layers { Layers }
import ./mask { Mask }
import ./plain/grid { Grid }
import ./plain/layers as plain_layers { Swatch }
import ./plain/pictures { Whole }
import ./region { Region, Row }

pub const side = 40
pub const red = color.opaque(0xb2, 0x22, 0x34)
pub const crimson = color.opaque(0xad, 0x24, 0x30)
pub const nude = color.opaque(0xb8, 0x80, 0x70)
pub const gray = color.opaque(0x50, 0x50, 0x50)

// It's lit from the right.
pub fn shading(x: Int) -> F32 { 0.6 + 0.02 * F32(x) }

// Even rows are lighter than odd ones.
pub fn texture(y: Int) -> F32 {
  if y % 2 == 0 { 1.08 } else { 0.92 }
}

pub fn highlight(x: Int, y: Int) -> F32 {
  if 18 <= x < 22 and 8 <= y < 12 { 0.4 } else { 0.0 }
}

pub fn light(body: Pixel, x: Int, y: Int) -> Rgb {
  Rgb.of(body).map(channel => channel * shading(x) * texture(y) + highlight(x, y))
}

pub fn swatch(body: Pixel) -> Swatch {
  Swatch {
    pixels: grid.filled_by(side, side, (x, y) => light(body, x, y).pixel()),
    coverage: grid.filled_by(side, side, (_, _) => u8(255)),
  }
}

// The last row is half lipstick and half backdrop.
pub fn swatch_with_soft_edge(body: Pixel, backdrop: Pixel) -> Swatch {
  coverage = grid.filled_by(side, side, (_, y) => u8(if y == side - 1 { 128 } else { 255 }))
  pixels = grid.filled_by(side, side, (x, y) => {
    share = F32(coverage.at(x, y)) / 255.0
    light(body, x, y)
      .zip(Rgb.of(backdrop), (front, back) => share * front + (1.0 - share) * back)
      .pixel()
  })

  Swatch { pixels, coverage }
}

pub fn region_of(coverage: Grid<u8>) -> Region {
  Region { width: coverage.width, rows: coverage.rows.map(row => Row.of(row)) }
}

pub fn separated(whole: Swatch) -> Layers {
  layers.separate(
    Mask(region_of(whole.coverage).rows)
      .cut(Whole { pixels: whole.pixels, has_alpha: true }.picture())
  )
}

// A noisy swatch with highlights, under a mask of blots with soft edges and holes. The mask touches
// every side.
pub fn blotted(width: Size, height: Size, seed: Int) -> Swatch {
  var rng = random.new(seed), pixels = List<List<Pixel>>(), coverage = List<List<u8>>()
  body = [red, nude, gray, color.opaque(255, 150, 20)][rng.below(4)]
  (across, down) = (rng.float(), rng.float())
  for y in 0..height {
    pixels.push(List.filled_by(width, x => {
      light(body, x % side, y % side).map(channel => channel * F32(0.9 + 0.2 * rng.float())).pixel()
    }))

    coverage.push(List.filled_by(width, x => {
      if (x, y) == (0, 0) or (x, y) == (width - 1, height - 1) { return 255 }
      inside = (F64(x) * across * across).sin() + (F64(y) * down * down).cos() + 0.1 * rng.float()
      u8((600.0 * inside).to_int_clamped(0, 255))
    }))
  }

  Swatch { pixels: Grid { width, rows: pixels }, coverage: Grid { width, rows: coverage } }
}

// Makes some of its pixels partly transparent. Its first stays opaque.
pub fn cut_out(whole: Swatch) -> Swatch {
  alphas: [u8; 7] = [255, 155, 250, 55, 249, 255, 1]
  pixels = grid.filled_by(whole.pixels.width, whole.pixels.height(), (x, y) => {
    color.with_alpha(whole.pixels.at(x, y), alphas[(x + 2 * y) % 7])
  })

  Swatch { ..whole, pixels }
}

// A coverage, an alpha or a channel, which is often at one of the limits.
pub type Level = full | nearly_full | just_under | other(u8)

pub table byte_of(level: Level) -> u8 {
  :full        => 255
  :nearly_full => 250
  :just_under  => 249
  :other(byte) => byte
}

fn any_level(edit rng: random.Rng) -> u8 {
  limits: List<Level> = [:other(0), :other(1), :just_under, :nearly_full, :full, :full]
  levels = limits + List.filled_by(2, _ => Level.other(u8(rng.below(256))))
  byte_of(levels[rng.below(levels.size)])
}

// A pixel of a photo, with the mask's coverage there.
pub data Dot { pixel: Pixel, coverage: u8 }

pub fn Dot.alpha(self) -> u8 { u8(@pixel >> 24) }

pub fn Dot.is_solid(self) -> Bool { @coverage >= 250 and @alpha() >= 250 }

// A mask, alphas and colors of the scene's size, which have nothing to do with each other.
pub fn dots(seed: u16) -> Grid<Dot> {
  var rng = random.new(seed)
  rows = List.filled_by(side, _ => List.filled_by(side, _ => {
    coverage = any_level(edit rng)
    alpha = any_level(edit rng)
    Dot { pixel: color.with_alpha(u32.wrap(rng.next()), alpha), coverage }
  }))

  Grid { width: side, rows }
}
