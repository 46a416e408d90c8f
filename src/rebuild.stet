// Puts the layers back together around a new pigment.
import masks
import ./color { Levels, Rgb }
import ./curve
import ./finish { Finish }
import ./layers { Edge, Layers, Lighting, Spot, edge_size }

// Brightening faint highlights by more than this would turn noise into gloss.
const max_highlight_gain: F32 = 3.0

// Flecks grow with the swatch, so that about this many could fit across it.
const flecks_across = 350

const fleck_density: F32 = 0.06

// A swatch in one finish, which only lacks its color.
pub type Surface {
  pub readonly layers: read Layers,
  shading: F32,
  texture: F32,
  highlights: F32,
  sheen: F32,
  sparkle: F32,
  fleck_shift: Int where 0 <= it < 32,  // A fleck is 2 to this power pixels wide.
}

pub fn Surface.new(layers: Layers, finish: Finish) -> Surface {
  gain = if finish.peak is some(wanted) and layers.peak is some(found) {
    min(wanted / found, max_highlight_gain)
  } else {
    1.0
  }

  Surface {
    layers,
    shading: finish.shading,
    texture: finish.texture,
    highlights: gain * (1.0 - finish.scatter),
    sheen: gain * finish.scatter,
    sparkle: finish.sparkle,
    fleck_shift: (layers.span / (2 * flecks_across)).bit_width(),
  }
}

pub fn Surface.lighting(self, spot: Spot) -> Lighting {
  Spot { x, y, at } = spot
  @with_fleck(@mix(layer_row(@layers, y), at), x, y)
}

// The lighting of each pixel in a packed row.
pub data LitRow { diffuse: List<F32> = [], white: List<F32> = [] }

const lanes = 16

pub simd fn Surface.light(self, y: Size, edit out: LitRow) {
  row = layer_row(@layers, y)
  next = layer_row(@layers, min(y + 1, @layers.region.height() - 1))
  resize(edit out.diffuse, row.shading.size, 0.0)
  resize(edit out.white, row.shading.size, 0.0)
  edit diffuse = out.diffuse[..row.shading.size]
  edit white = out.white[..row.shading.size]

  var at: Size = 0
  while at + lanes <= diffuse.size {
    next.prefetch(at)
    var diffuses = [F32(0); lanes], whites = [F32(0); lanes]
    for k in 0..lanes {
      lighting = @mix(row, at + k)
      (diffuses[k], whites[k]) = (lighting.diffuse, lighting.white)
    }

    for k in 0..lanes { diffuse[at + k] = diffuses[k] }
    for k in 0..lanes { white[at + k] = whites[k] }
    at += lanes
  }

  if @sparkle > 0.0 {
    for span in @layers.region.rows[y].spans {
      edit whites = white[span.at..][..span.size()]
      diffuses = diffuse[span.at..][..whites.size]
      for i in 0..whites.size {
        whites[i] =
          @with_fleck(Lighting { diffuse: diffuses[i], white: whites[i] }, span.left + i, y).white
      }
    }
  }
}

inline fn Surface.mix(self, row: LayerRow, at: Size) -> Lighting {
  Lighting {
    diffuse: with_contrast(row.shading[at], @shading) * with_contrast(row.texture[at], @texture),
    white: @highlights * row.highlights[at] + @sheen * row.sheen[at],
  }
}

inline fn Surface.with_fleck(self, lighting: Lighting, x: Int, y: Int) -> Lighting {
  glint = @sparkle * fleck(u32.wrap(x) >> @fleck_shift, u32.wrap(y) >> @fleck_shift)
  Lighting { ..lighting, white: lighting.white + glint * lighting.diffuse }
}

data LayerRow { shading: [F32], texture: [F32], highlights: [F32], sheen: [F32] }

inline fn LayerRow.prefetch(self, at: Size) {
  @shading.prefetch(at)
  @texture.prefetch(at)
  @highlights.prefetch(at)
  @sheen.prefetch(at)
}

// Slicing the rows to one size lets a loop over them run with no guards.
inline fn layer_row(layers: Layers, y: Size) -> LayerRow {
  size = layers.shading[y].size
  LayerRow {
    shading: layers.shading[y][..size],
    texture: layers.texture[y][..size],
    highlights: layers.highlights[y][..size],
    sheen: layers.sheen[y][..size],
  }
}

inline fn with_contrast(factor: F32, contrast: F32) -> F32 {
  scaled = 1.0 + (factor - 1.0) * contrast
  if scaled > 0.0 { scaled } else { 0.0 }
}

// From 0 to 1, and 0 at most places. It's a hash of the place, so every shade has the same flecks.
inline fn fleck(x: u32, y: u32) -> F32 {
  var hash = (x *% 0x9e37_79b1) ^ (y *% 0x85eb_ca77)
  hash = (hash ^ (hash >> 15)) *% 0xc2b2_ae3d
  hash = (hash ^ (hash >> 13)) *% 0x27d4_eb2f
  facing = 1.0 - F32(i32(hash >> 16)) * (1.0 / (65_536.0 * fleck_density))
  if facing > 0.0 { facing * facing * facing } else { 0.0 }
}

// Sets `out` to this row in a pigment.
pub fn LitRow.paint(self, edges: [Edge], pigment: Rgb, edit out: Levels) {
  resize(edit out.red, @diffuse.size, 0)
  resize(edit out.green, @diffuse.size, 0)
  resize(edit out.blue, @diffuse.size, 0)
  paint_solid(@diffuse, @white, pigment.channels(), edit out.red, edit out.green, edit out.blue)
  paint_edges(self, edges, pigment.channels(), edit out)
}

fn resize<T: Plain>(edit items: List<T>, size: Size, filler: T) {
  items.truncate(size)
  items.grow_to(size, filler)
}

simd fn paint_solid(
  diffuse: [F32],
  white: [F32],
  pigment: [F32; 3],
  edit red: [u8],
  edit green: [u8],
  edit blue: [u8],
) {
  require white.size == diffuse.size, diffuse.size % lanes == 0
  require red.size == diffuse.size, green.size == diffuse.size, blue.size == diffuse.size

  pieces = curve.pieces
  scaled = [curve.scale * pigment[0], curve.scale * pigment[1], curve.scale * pigment[2]]
  for start in 0..diffuse.size by 64 * lanes {
    // A bit for each group of pixels that has an unsure estimate. A branch there would be missed.
    var doubts = [u64(0); 3], at: Size = start, bit: u64 = 1
    while at + lanes <= min(diffuse.size, start + 64 * lanes) {
      var bases = [F32(0); lanes], levels = [[u32(0); lanes]; 3]
      for k in 0..lanes { bases[k] = curve.place_of(white[at + k]) }
      for channel in 0..3 {
        for k in 0..lanes {
          levels[channel][k] =
            curve.estimate(pieces, scaled[channel].mul_add(diffuse[at + k], bases[k]))
        }

        is_sure = masks.bitmask_x16(k => not curve.is_sure(levels[channel][k])) == 0
        doubts[channel] |= bit * u64(not is_sure)
      }

      for k in 0..lanes { red[at + k] = curve.byte(levels[0][k]) }
      for k in 0..lanes { green[at + k] = curve.byte(levels[1][k]) }
      for k in 0..lanes { blue[at + k] = curve.byte(levels[2][k]) }
      at += lanes
      bit <<%= 1
    }

    settle(doubts[0], diffuse[start..], white[start..], pigment[0], edit red[start..])
    settle(doubts[1], diffuse[start..], white[start..], pigment[1], edit green[start..])
    settle(doubts[2], diffuse[start..], white[start..], pigment[2], edit blue[start..])
  }
}

// Paints the groups of pixels whose bits are set again, the slow way.
inline fn settle(doubts: u64, diffuse: [F32], white: [F32], pigment: F32, edit out: [u8]) {
  var rest = doubts
  while rest != 0 {
    at = lanes * masks.first_set_bit(rest)
    (diffuses, whites) = (diffuse[at..][..lanes], white[at..][..lanes])
    var bytes = [u8(0); lanes]
    for k in 0..lanes {
      bytes[k] = color.to_byte(Lighting { diffuse: diffuses[k], white: whites[k] }.on(pigment))
    }

    out[at..][..lanes].copy_from(bytes)
    rest = masks.clear_first_set_bit(rest)
  }
}

simd fn paint_edges(row: LitRow, edges: [Edge], pigment: [F32; 3], edit out: Levels) {
  pieces = curve.pieces
  for i in 0..edges.size {
    at = edges[i].at
    (diffuse, white) = (row.diffuse[at..][..edge_size], row.white[at..][..edge_size])
    var lights = [[F32(0); edge_size]; 3], levels = [[u32(0); edge_size]; 3]
    for channel in 0..3 {
      for k in 0..edge_size {
        light = Lighting { diffuse: diffuse[k], white: white[k] }.on(pigment[channel])
        lights[channel][k] = edges[i].shares[k] * (if light < 1.0 { light } else { 1.0 })
          + edges[i].backdrop[channel][k]
      }

      for k in 0..edge_size {
        levels[channel][k] = curve.estimate(pieces, curve.place_of(lights[channel][k]))
      }
    }

    put_bytes(lights[0], levels[0], edit out.red[at..][..edge_size])
    put_bytes(lights[1], levels[1], edit out.green[at..][..edge_size])
    put_bytes(lights[2], levels[2], edit out.blue[at..][..edge_size])
  }
}

inline fn put_bytes(lights: [F32; edge_size], estimates: [u32; edge_size], edit out: [u8]) {
  require out.size == edge_size

  if masks.bitmask_x16(k => curve.is_sure(estimates[k])) == 0xffff {
    for k in 0..edge_size { out[k] = curve.byte(estimates[k]) }
  } else {
    for k in 0..edge_size { out[k] = color.to_byte(lights[k]) }
  }
}
