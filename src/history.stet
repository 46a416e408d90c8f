// What claims know of a variant's pixels. None of this is compiled.
import ./color { Levels, Rgb }
import ./png/template { Template }
import ./product { Product }
import ./thumbnail { Thumbnail }

// All that a variant has been on its way to its file. The program never holds any of it whole.
pub spec data History {
  pigment: Rgb,
  painted: List<Levels>,     // the swatch's packed rows
  lines: List<List<u8>>,     // the picture's lines
  contents: List<List<u8>>,  // what was compressed for each band
  small: Thumbnail,
  listed: List<Levels>,  // the rows that its listings were shrunk from
}

// Whether each line is the photo's, with the painted colors in its masked pixels.
pub spec fn History.is_pasted(self, product: Product) -> Bool {
  every y, line in @lines {
    levels = @painted.get(y - product.bounds.top) else Levels {}
    product.template.layout.lines.get(y) is some(photo)
      and product.mask().is_pasted(product.template.form, y, levels, photo, line)
  }
}

// Whether each band has every byte of its lines, filtered, once and in order.
pub spec fn History.is_written(self, shared: Template) -> Bool {
  every i, content in @contents {
    shared.bands.get(i) is some(band)
      and band.top + band.stencils.size <= @lines.size
      and content == shared.layout.filtered_band(band, @lines[..band.top + band.stencils.size])
  }
}

pub spec fn History.is_whole(self, product: Product) -> Bool {
  @painted.size == product.layers.region.rows.size
    and if product.outputs.has_full_picture {
      @lines.size == product.template.form.height and @contents.size == product.template.bands.size
    }
}
