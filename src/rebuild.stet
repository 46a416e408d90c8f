// Puts the layers back together around a new pigment.
import ./color { Pixel, Rgb }
import ./finish { Finish }
import ./layers { Layers, SoftPixel, Spot }

// Brightening faint highlights by more than this would turn noise into gloss.
const max_highlight_gain: F32 = 3.0

// Flecks grow with the swatch, so that about this many could fit across it.
const flecks_across = 350

const fleck_density: F32 = 0.06

// A swatch in one finish, which only lacks its color.
pub type Surface {
  pub readonly layers: read Layers,
  shading: F32,
  texture: F32,
  highlights: F32,
  sheen: F32,
  sparkle: F32,
  fleck_shift: Int where 0 <= it < 32,  // A fleck is 2 to this power pixels wide.
}

pub fn Surface.new(layers: Layers, finish: Finish) -> Surface {
  gain = if finish.peak is some(wanted) and layers.peak is some(found) {
    min(wanted / found, max_highlight_gain)
  } else {
    1.0
  }

  span = (layers.region.width * layers.region.height()).isqrt()
  Surface {
    layers,
    shading: finish.shading,
    texture: finish.texture,
    highlights: gain * (1.0 - finish.scatter),
    sheen: gain * finish.scatter,
    sparkle: finish.sparkle,
    fleck_shift: (span / (2 * flecks_across)).bit_width(),
  }
}

// The light at one pixel: how much falls on the pigment, and how much white is reflected.
pub data Lighting { diffuse: F32, white: F32 }

pub inline fn Lighting.on(self, pigment: F32) -> F32 { pigment * @diffuse + @white }

pub fn Surface.lighting(self, spot: Spot) -> Lighting {
  Spot { x, y, at } = spot
  @with_fleck(@mix(layer_row(@layers, y), at), x, y)
}

// The lighting of each pixel in a packed row.
pub data LitRow { diffuse: List<F32>, white: List<F32> }

pub simd fn Surface.light(self, y: Size) -> LitRow {
  row = layer_row(@layers, y)
  var diffuse = List.filled(row.shading.size, F32(0)), white = List.filled(row.shading.size, F32(0))
  for i in 0..row.shading.size {
    lighting = @mix(row, i)
    (diffuse[i], white[i]) = (lighting.diffuse, lighting.white)
  }

  if @sparkle > 0.0 {
    for span in @layers.region.rows[y].spans {
      edit whites = white[span.at..][..span.size()]
      diffuses = diffuse[span.at..][..whites.size]
      for i in 0..whites.size {
        whites[i] =
          @with_fleck(Lighting { diffuse: diffuses[i], white: whites[i] }, span.left + i, y).white
      }
    }
  }

  LitRow { diffuse, white }
}

inline fn Surface.mix(self, row: LayerRow, at: Size) -> Lighting {
  Lighting {
    diffuse: with_contrast(row.shading[at], @shading) * with_contrast(row.texture[at], @texture),
    white: @highlights * row.highlights[at] + @sheen * row.sheen[at],
  }
}

inline fn Surface.with_fleck(self, lighting: Lighting, x: Int, y: Int) -> Lighting {
  glint = @sparkle * fleck(u32.wrap(x) >> @fleck_shift, u32.wrap(y) >> @fleck_shift)
  Lighting { ..lighting, white: lighting.white + glint * lighting.diffuse }
}

data LayerRow { shading: [F32], texture: [F32], highlights: [F32], sheen: [F32] }

// Slicing the rows to one size lets a loop over them run with no guards.
inline fn layer_row(layers: Layers, y: Size) -> LayerRow {
  size = layers.shading[y].size
  LayerRow {
    shading: layers.shading[y][..size],
    texture: layers.texture[y][..size],
    highlights: layers.highlights[y][..size],
    sheen: layers.sheen[y][..size],
  }
}

inline fn with_contrast(factor: F32, contrast: F32) -> F32 {
  scaled = 1.0 + (factor - 1.0) * contrast
  if scaled > 0.0 { scaled } else { 0.0 }
}

// From 0 to 1, and 0 at most places. It's a hash of the place, so every shade has the same flecks.
inline fn fleck(x: u32, y: u32) -> F32 {
  var hash = (x *% 0x9e37_79b1) ^ (y *% 0x85eb_ca77)
  hash = (hash ^ (hash >> 15)) *% 0xc2b2_ae3d
  hash = (hash ^ (hash >> 13)) *% 0x27d4_eb2f
  facing = 1.0 - F32(i32(hash >> 16)) * (1.0 / (65_536.0 * fleck_density))
  if facing > 0.0 { facing * facing * facing } else { 0.0 }
}

// Returns a packed row of the swatch in this pigment.
pub simd fn Surface.paint(self, y: Size, pigment: Rgb) -> List<Pixel> {
  LitRow { diffuse, white } = @light(y)
  whites = white[..diffuse.size]
  var row = List.filled_by(diffuse.size, i => {
    pigment.map(channel => Lighting { diffuse: diffuse[i], white: whites[i] }.on(channel)).pixel()
  })

  for soft in @layers.soft[y] {
    row[soft.at] =
      @paint_edge(soft, y, Lighting { diffuse: diffuse[soft.at], white: white[soft.at] }, pigment)
  }

  row
}

// A pixel on a soft edge is part lipstick and part backdrop. Blending the new color over it would
// leave a fringe of the old one, so the old lipstick's share is taken out first.
fn Surface.paint_edge(self, soft: SoftPixel, y: Size, lighting: Lighting, pigment: Rgb) -> Pixel {
  share = F32(@layers.region.rows[y].coverage[soft.at]) / 255.0
  photographed = Lighting {
    diffuse: @layers.shading[y][soft.at] * @layers.texture[y][soft.at],
    white: @layers.highlights[y][soft.at],
  }

  // The mask is only an estimate, so what's left is held to what a backdrop could have given.
  backdrop = Rgb.of(soft.pixel).zip(@layers.body, (seen, body) => {
    (seen - share * photographed.on(body)).clamp(0.0, 1.0 - share)
  })

  pigment
    .zip(backdrop, (channel, behind) => share * min(lighting.on(channel), 1.0) + behind)
    .pixel()
}
