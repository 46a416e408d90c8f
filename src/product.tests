expect coverage(0xffff_ffff, 0xff00_0000) == 255
expect coverage(0xff80_8080, 0xff00_0000) == 128 and coverage(0x80ff_ffff, 0xff00_0000) == 128
expect coverage(0xffff_ffff, 0x00ff_ffff) == 0

test "a 16-bit photo keeps its low bytes outside the mask, and its alpha inside" {
  photo = Picture {
    pixels: Grid { width: 2, rows: [[0x8001_0203, 0x9004_0506]] },
    low_bytes: Grid { width: 2, rows: [[0x1112_1314, 0x2122_2324]] },
    has_alpha: true,
  }

  product = Product(photo, Grid { width: 2, rows: [[0xff00_0000, 0xffff_ffff]] })
  recolored = product.with_swatch(Grid { width: 1, rows: [[0xffaa_bbcc]] })
  expect recolored.pixels.rows == [[0x8001_0203, 0x90aa_bbcc]]
  expect recolored.low_bytes is some(low) and low.rows == [[0x1112_1314, 0x21aa_bbcc]]
}
