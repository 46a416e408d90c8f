// How the tests of whole runs draw their photos and masks.
import /src/color { Pixel }
import /src/grid
import /src/plain/pictures { Whole }
import /src/scene

// The size and kind of a picture.
pub data Frame { width: Size, height: Size, has_alpha: Bool = false }

pub const square = Frame { width: scene.side, height: scene.side }
pub const strip = Frame { width: 60, height: 20, has_alpha: true }
pub const wide = Frame { width: 200, height: 100 }

pub fn Frame.draw(self, pixel: pure fn(Int, Int) -> Pixel) -> Whole {
  Whole { pixels: grid.filled_by(@width, @height, pixel), has_alpha: @has_alpha }
}

pub fn Frame.flat(self, pixel: Pixel) -> Whole { @draw((_, _) => pixel) }

pub fn gray(level: u8) -> Pixel { color.opaque(level, level, level) }

pub const white = gray(255)
