// Paints a pixel at a time, as a check on src/rebuild.
import /src/color { Pixel, Rgb }
import /src/finish { Finish }
import ./grid { Grid }
import ./layers { Layers }

// Brightening faint highlights by more than this would turn noise into gloss.
const max_highlight_gain: F32 = 3.0

// Flecks grow with the swatch, so that about this many could fit across it.
const flecks_across = 350

const fleck_density: F32 = 0.06

// A swatch in one finish, which only lacks its color.
pub type Surface {
  pub readonly layers: read Layers,
  shading: F32,
  texture: F32,
  highlights: F32,
  sheen: F32,
  sparkle: F32,
  fleck_shift: Int where 0 <= it < 32,  // A fleck is 2 to this power pixels wide.
}

pub fn Surface.new(layers: Layers, finish: Finish) -> Surface {
  gain = if finish.peak is some(wanted) and layers.peak is some(found) {
    min(wanted / found, max_highlight_gain)
  } else {
    1.0
  }

  Surface {
    layers,
    shading: finish.shading,
    texture: finish.texture,
    highlights: gain * (1.0 - finish.scatter),
    sheen: gain * finish.scatter,
    sparkle: finish.sparkle,
    fleck_shift: (layers.span / (2 * flecks_across)).bit_width(),
  }
}

// The light at one pixel: how much falls on the pigment, and how much white is reflected.
pub data Lighting { diffuse: F32, white: F32 }

pub inline fn Lighting.on(self, pigment: F32) -> F32 { pigment * @diffuse + @white }

pub fn Surface.lighting(self, x: Size, y: Size) -> Lighting {
  diffuse = with_contrast(@layers.shading.at(x, y), @shading)
    * with_contrast(@layers.texture.at(x, y), @texture)
  glint = @sparkle * fleck(u32.wrap(x) >> @fleck_shift, u32.wrap(y) >> @fleck_shift)
  Lighting {
    diffuse,
    white: @highlights * @layers.highlights.at(x, y)
      + @sheen * @layers.sheen.at(x, y)
      + glint * diffuse,
  }
}

inline fn with_contrast(factor: F32, contrast: F32) -> F32 {
  scaled = 1.0 + (factor - 1.0) * contrast
  if scaled > 0.0 { scaled } else { 0.0 }
}

// From 0 to 1, and 0 at most places. It's a hash of the place, so every shade has the same flecks.
inline fn fleck(x: u32, y: u32) -> F32 {
  var hash = (x *% 0x9e37_79b1) ^ (y *% 0x85eb_ca77)
  hash = (hash ^ (hash >> 15)) *% 0xc2b2_ae3d
  hash = (hash ^ (hash >> 13)) *% 0x27d4_eb2f
  facing = 1.0 - F32(i32(hash >> 16)) * (1.0 / (65_536.0 * fleck_density))
  if facing > 0.0 { facing * facing * facing } else { 0.0 }
}

// Returns the swatch in this pigment. It has 0 outside the mask.
pub fn Surface.paint(self, pigment: Rgb) -> Grid<Pixel> {
  coverage = @layers.swatch.coverage
  grid.filled_by(coverage.width, coverage.height(), (x, y) => {
    if coverage.at(x, y) == 0 { return 0 }
    if not @layers.swatch.is_solid(x, y) { return @paint_edge(x, y, pigment) }
    lighting = @lighting(x, y)
    pigment.map(channel => lighting.on(channel)).pixel()
  })
}

// A pixel on a soft edge is part lipstick and part backdrop. Blending the new color over it would
// leave a fringe of the old one, so the old lipstick's share is taken out first.
fn Surface.paint_edge(self, x: Size, y: Size, pigment: Rgb) -> Pixel {
  alpha = @layers.swatch.pixels.at(x, y) >> 24
  share = min(F32(@layers.swatch.coverage.at(x, y)) / F32(alpha), 1.0)
  photographed = Lighting {
    diffuse: @layers.shading.at(x, y) * @layers.texture.at(x, y),
    white: @layers.highlights.at(x, y),
  }

  // The mask is only an estimate, so what's left is held to what a backdrop could have given.
  backdrop = Rgb.of(@layers.swatch.pixels.at(x, y)).zip(@layers.body, (seen, body) => {
    (seen - share * photographed.on(body)).clamp(0.0, 1.0 - share)
  })

  lighting = @lighting(x, y)
  pigment
    .zip(backdrop, (channel, behind) => share * min(lighting.on(channel), 1.0) + behind)
    .pixel()
}
