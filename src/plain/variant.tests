// Makes a whole variant and then measures it, as a check on src/variant.
import math
import /src/color { Pixel, Rgb }
import /src/finish { Finish }
import ./grid { Grid }
import ./layers { Layers }
import ./rebuild { Lighting, Surface }

// A pigment may be a little brighter than white, to make up for a swatch that's mostly in shadow.
const max_pigment: F32 = 1.15

// Enough to find a pigment to well within the darkest step of a byte.
const bisections = 16

// `average` is measured on the finished bytes, away from highlights.
pub data Variant { pixels: Grid<Pixel>, average: Rgb }

pub fn make(layers: Layers, target: Pixel, finish: Finish) -> Variant {
  surface = Surface(layers, finish)
  sample = layers.sample.map(spot => surface.lighting(spot.x, spot.y))
  pixels = surface.paint(Rgb.of(target).map(wanted => pigment_for(wanted, sample)))
  average = average_color(layers, pixels)
  Variant { pixels, average }
}

// Shading, sheen and clipping all move a channel's mean away from its pigment. But the mean never
// falls as the pigment rises, so bisection finds the pigment that comes closest. It stops short of
// cutting off more than half of the pixels, or one that's in the average light.
fn pigment_for(wanted: F32, sample: [Lighting]) -> F32 {
  var low = F32(0), high = max_pigment
  for _ in 0..bisections {
    middle = (low + high) / 2.0
    total = math.sum_of(sample, lighting => min(lighting.on(middle), 1.0))
    cut_off = sample.filter(lighting => lighting.on(middle) > 1.0)
    lit = middle * math.sum_of(sample, lighting => lighting.diffuse)
    may_rise = cut_off.size <= sample.size / 2 and lit <= F32(sample.size)
    if may_rise and total < wanted * F32(sample.size) { low = middle } else { high = middle }
  }

  high
}

// The mean in linear light, which is the color that the swatch blends to from a distance.
fn average_color(layers: Layers, pixels: Grid<Pixel>) -> Rgb {
  var red = 0.0, green = 0.0, blue = 0.0, count = 0
  for y, row in pixels.rows {
    for x in 0..row.size {
      if not layers.is_measured(x, y) { continue }
      light = Rgb.of(row[x])
      red += F64(light.red)
      green += F64(light.green)
      blue += F64(light.blue)
      count += 1
    }
  }

  Rgb { red: F32(red), green: F32(green), blue: F32(blue) }.map(total => total / F32(count))
}
