// A small made-up swatch whose shading, texture and highlight are known.
import ./color { Pixel, Rgb }
import ./grid
import ./mask { Swatch }

pub const side = 40
pub const red = color.opaque(0xb2, 0x22, 0x34)
pub const nude = color.opaque(0xb8, 0x80, 0x70)
pub const gray = color.opaque(0x50, 0x50, 0x50)

// It's lit from the right.
pub fn shading(x: Int) -> F32 { 0.6 + 0.02 * F32(x) }

// Even rows are lighter than odd ones.
pub fn texture(y: Int) -> F32 {
  if y % 2 == 0 { 1.08 } else { 0.92 }
}

pub fn highlight(x: Int, y: Int) -> F32 {
  if 18 <= x < 22 and 8 <= y < 12 { 0.4 } else { 0.0 }
}

pub fn light(body: Pixel, x: Int, y: Int) -> Rgb {
  Rgb.of(body).map(channel => channel * shading(x) * texture(y) + highlight(x, y))
}

pub fn swatch(body: Pixel) -> Swatch {
  Swatch {
    pixels: grid.filled_by(side, side, (x, y) => light(body, x, y).pixel()),
    coverage: grid.filled_by(side, side, (_, _) => u8(255)),
  }
}

// The last row is half lipstick and half backdrop.
pub fn swatch_with_soft_edge(body: Pixel, backdrop: Pixel) -> Swatch {
  coverage = grid.filled_by(side, side, (_, y) => u8(if y == side - 1 { 128 } else { 255 }))
  pixels = grid.filled_by(side, side, (x, y) => {
    share = F32(coverage.at(x, y)) / 255.0
    light(body, x, y)
      .zip(Rgb.of(backdrop), (front, back) => share * front + (1.0 - share) * back)
      .pixel()
  })

  Swatch { pixels, coverage }
}
