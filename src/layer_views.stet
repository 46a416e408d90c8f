// Gray pictures of the layers, for checking a mask or a surprising result.
import ./color { Pixel }
import ./grid { Grid }
import ./layers { Layers, is_measured }
import ./png/picture { Picture }
import ./product { Product }

// `measured` is white on the pixels that a variant's average color is taken from.
pub type View = shading | texture | highlights | measured

pub fn View.file_name(self) -> Text { "layer-{@name}.png" }

// It lines up with the photo, and is black outside the mask.
pub fn View.picture(self, product: Product) -> Picture {
  black = product.photo.pixels.map(_ => gray(0.0))
  Picture { pixels: product.mask.paste(black, @tile(product.layers)) }
}

// A factor of 1 is shown as this, which is halfway up sRGB's scale.
const middle_gray: F32 = 0.216

fn View.tile(self, layers: Layers) -> Grid<Pixel> {
  match self {
    :shading => layers.shading.map(factor => gray(factor * middle_gray))
    :texture => layers.texture.map(factor => gray(factor * middle_gray))
    :highlights => layers.highlights.map(gray)
    :measured => layers.swatch.coverage.zip(layers.highlights, (coverage, highlight) => {
      gray(if is_measured(coverage, highlight) { 1.0 } else { 0.0 })
    })
  }
}

inline fn gray(light: F32) -> Pixel {
  level = color.to_byte(light)
  color.opaque(level, level, level)
}
