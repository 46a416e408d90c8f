// Gray pictures of the layers, for checking a mask or a surprising result.
import ./color { Pixel }
import ./grid { Grid }
import ./layers { Layers }
import ./png/picture { Picture }
import ./product { Product }

// `measured` is white on the pixels that a variant's average color is taken from.
pub type View = shading | texture | highlights | measured

pub fn View.file_name(self) -> Text { "layer-{@name}.png" }

// It lines up with the photo, and is black outside the mask.
pub fn View.picture(self, product: Product) -> Picture {
  black = product.photo.pixels.map(_ => gray(0.0))
  Picture { pixels: product.mask.paste(black, @tile(product.layers)) }
}

// A factor of 1 is shown as this, which is halfway up sRGB's scale.
const middle_gray: F32 = 0.216

fn View.tile(self, layers: Layers) -> Grid<Pixel> {
  layers.region.unpack(layers.region.map_rows(y => @row(layers, y)), 0)
}

simd fn View.row(self, layers: Layers, y: Size) -> List<Pixel> {
  match self {
    :shading => layers.shading[y].map(factor => gray(factor * middle_gray))
    :texture => layers.texture[y].map(factor => gray(factor * middle_gray))
    :highlights => layers.highlights[y].map(gray)
    :measured => layers.measured[y].map(is_measured => gray(if is_measured { 1.0 } else { 0.0 }))
  }
}

inline fn gray(light: F32) -> Pixel {
  level = color.to_byte(light)
  color.opaque(level, level, level)
}
