// Gray pictures of the layers, for checking a mask or a surprising result.
import parallel
import ./color { Levels }
import ./layers { Layers }
import ./png/lines { Lines }
import ./png/picture { Form, Picture }
import ./product { Product }

// `measured` is white on the pixels that a variant's average color is taken from.
pub type View = shading | texture | highlights | measured

pub fn View.file_name(self) -> Text { "layer-{@name}.png" }

// It lines up with the photo, and is black outside the mask.
pub fn View.picture(self, product: Product) -> Picture {
  form = Form { width: product.template.form.width, height: product.template.form.height }
  rows = parallel.filled_by(form.height, y => {
    var line = List.filled(form.line_size(), u8(0))
    if product.bounds.top <= y < product.bounds.bottom {
      gray = @row(product.layers, y - product.bounds.top)
      product.paste(
        y - product.bounds.top,
        Levels { red: gray, green: gray, blue: gray },
        form,
        edit line,
      )
    }

    line
  })

  Picture { form, lines: Lines.of(form.line_size(), rows) }
}

// A factor of 1 is shown as this, which is halfway up sRGB's scale.
const middle_gray: F32 = 0.216

simd fn View.row(self, layers: Layers, y: Size) -> List<u8> {
  match self {
    :shading => layers.shading[y].map(factor => color.to_byte(factor * middle_gray))
    :texture => layers.texture[y].map(factor => color.to_byte(factor * middle_gray))
    :highlights => layers.highlights[y].map(color.to_byte)
    :measured => layers.measured[y].map(is_measured => u8(if is_measured { 255 } else { 0 }))
  }
}
