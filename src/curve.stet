// A quick estimate of `color.to_byte`, which knows when it might be wrong.
//
// The curve is cut into 16 pieces, half a stop each, so that a float's own bits pick its piece and
// each coefficient is one shuffle away. About one estimate in 1,000 is too near the boundary
// between two bytes to be trusted, and the caller works those out the slow way.
import math { pi }
import ./color

// The curve is drawn over `scale × light + shift`, which puts its knee between two pieces, and has
// all of it within the 16.
pub const scale: F32 = 1.48
const shift: F32 = 3.0 / 256.0 - scale * color.knee

pub inline fn place_of(light: F32) -> F32 { light.mul_add(scale, shift) }

// The top ten bits of the floats in the first piece, which starts at 1.5 / 256.
const first_piece = 239

// Everything from here up is 255.
const top: F32 = place_of(0.999)

// An estimate is a float from 256 to 512, whose low bits are a byte and this much of a fraction.
const fraction_bits = 15

// It's wrong by less than this many of its last bits, and is raised by as many. So its byte is
// right unless its fraction is under twice this.
const max_error = 16

const terms = 5

// The coefficient of each power, for each piece.
pub type Pieces = [[F32; 16]; terms]

pub const pieces: Pieces = fit()

pub inline fn estimate(table: Pieces, place: F32) -> u32 {
  x = if place < top { place } else { top }
  piece = Int((x.bits() >> 22) & 15)
  level = table[4][piece]
    .mul_add(x, table[3][piece])
    .mul_add(x, table[2][piece])
    .mul_add(x, table[1][piece])
    .mul_add(x, table[0][piece])

  // This changes no level. It shows that there's no NaN, which is quicker than `bits` testing for
  // one.
  (if level < 512.0 { level } else { 512.0 }).bits()
}

pub inline fn byte(estimate: u32) -> u8 { u8.wrap(estimate >> fraction_bits) }

pub inline fn is_sure(estimate: u32) -> Bool {
  (estimate & ((1 << fraction_bits) - 2 * max_error)) != 0
}

fn fit() -> Pieces {
  var table = [[F32(0); 16]; terms]
  for piece in first_piece..first_piece + 16 {
    start = F64(F32.from_bits(u32(piece) << 22))
    end = F64(F32.from_bits(u32(piece + 1) << 22))
    nodes = List.filled_by(terms, i => {
      (start + end) / 2.0 + (end - start) / 2.0 * (pi * (F64(i) + 0.5) / F64(terms)).cos()
    })

    for power, coefficient in through(nodes, nodes.map(x => wanted(x))) {
      table[power][piece % 16] = F32(coefficient)
    }
  }

  table
}

fn wanted(place: F64) -> F64 {
  256.5
    + F64(max_error) / F64(1 << fraction_bits)
    + color.unrounded_level((place - F64(shift)) / F64(scale))
}

// The coefficients of the polynomial through these points, by Lagrange's formula.
fn through(xs: [F64], ys: [F64]) -> List<F64> {
  var sum = List.filled(xs.size, 0.0)
  for i, y in ys {
    var product = List.filled_by(xs.size, power => if power == 0 { y } else { 0.0 })
    for j, x in xs {
      if j == i { continue }
      product = List.filled_by(xs.size, power => {
        ((product.get(power - 1) else 0.0) - x * product[power]) / (xs[i] - x)
      })
    }

    for power in 0..xs.size { sum[power] += product[power] }
  }

  sum
}
