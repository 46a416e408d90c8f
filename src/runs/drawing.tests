// How the tests of whole runs draw their photos and masks.
import codec
import /src/color { Pixel }
import /src/plain/grid
import /src/plain/pictures { Whole }
import /src/png/picture
import /src/scene { crimson }

// The size and kind of a picture.
pub data Frame { width: Size, height: Size, has_alpha: Bool = false }

pub const square = Frame { width: scene.side, height: scene.side }
pub const strip = Frame { width: 60, height: 20, has_alpha: true }
pub const wide = Frame { width: 200, height: 100 }

pub fn Frame.draw(self, pixel: pure fn(Int, Int) -> Pixel) -> Whole {
  Whole { pixels: grid.filled_by(@width, @height, pixel), has_alpha: @has_alpha }
}

pub fn Frame.flat(self, pixel: Pixel) -> Whole { @draw((_, _) => pixel) }

pub fn gray(level: u8) -> Pixel { color.opaque(level, level, level) }

pub const white = gray(255)
pub const blue = color.opaque(0x20, 0x40, 0x60)
pub const glint = color.opaque(0xf0, 0xd0, 0xd0)

pub fn times(pixel: Pixel, light: F32) -> Pixel {
  color.Rgb.of(pixel).map(channel => channel * light).pixel()
}

// Crimson, with a highlight that ends at its middle.
pub fn glint_at_middle() -> Whole {
  wide.draw((x, y) => if 90 <= x < 100 and 40 <= y < 60 { glint } else { crimson })
}

// EXIF that has just this orientation.
pub fn exif_of(orientation: u8) -> List<u8> {
  digits = "4d4d 002a 00000008 0001 0112 0003 00000001 {orientation.hex(4)} 0000 00000000"
  codec.from_hex(digits.replace(" ", "")) else panic("it's hex")
}

pub fn with_exif(image: Whole, body: [u8]) -> Whole {
  Whole { ..image, appearance: [picture.Chunk { kind: "eXIf", body }] }
}
