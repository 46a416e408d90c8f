import random
import /src/color
import /src/grid { Grid }
import ./decoder

type Side = Int where 1 <= it <= 14
data Shape { width: Side, height: Side, has_alpha: Bool, is_deep: Bool, seed: u8 }

fn Shape.noise(self, seed: Int) -> Grid<Pixel> {
  var rng = random.new(seed)
  alpha = if @has_alpha { 0 } else { color.alpha_bits }
  rows = List.filled_by(@height, _ => List.filled_by(@width, _ => u32.wrap(rng.next()) | alpha))
  Grid { width: @width, rows }
}

fn Shape.picture(self) -> Picture {
  Picture {
    pixels: @noise(@seed),
    low_bytes: if @is_deep { @noise(256 + Int(@seed)) } else { none },
    has_alpha: @has_alpha,
    appearance: [picture.Chunk { kind: "sRGB", body: [0] }],
  }
}

test "a picture reads back the same" (shape: Shape) {
  expect decoder.decode(encode(shape.picture())) == shape.picture()
}

fn with_change(pixels: Grid<Pixel>, row: Int) -> Grid<Pixel> {
  grid.filled_by(pixels.width, pixels.height(), (x, y) => pixels.at(x, y) ^ u32(Int(y == row)))
}

test "a change to any row reads back, whichever bands are reused" (
  shape: Shape,
  row: u8,
  pixels_per_band: Side,
  in_low_bytes: Bool,
) {
  base = shape.picture()
  y = Int(row) % shape.height
  changed = if in_low_bytes {
    Picture { ..base, low_bytes: base.low_bytes.map(low => with_change(low, y)) }
  } else {
    Picture { ..base, pixels: with_change(base.pixels, y) }
  }

  var file = List<u8>()
  Encoder(base, pixels_per_band).write(changed, piece => file.extend(piece))
  expect decoder.decode(file) == changed
}
