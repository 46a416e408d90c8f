// The Adler-32 checksum that ends a zlib stream (RFC 1950).
import /src/dot

const modulus = 65_521

// Short enough that each lane's sums over a block fit in an i32.
const block_size = 1 << 16

const falling: dot.Weights = dot.weights(k => 64 - k)

pub type Checksum { low: Int, high: Int, size: Size }

// `high` adds up every running total, so each byte counts once for each byte from it onward.
pub simd fn of(bytes: [u8]) -> Checksum {
  var low = 1, high = 0
  rest = bytes.last_items(bytes.size % 64)
  for block in bytes[..bytes.size - rest.size].chunks(block_size) {
    var plain = [i32(0); 16], earlier = [i32(0); 16], weighted = [i32(0); 16]
    for group in 0..block.size / 64 {
      var some_bytes = [u8(0); 64]
      for k in 0..64 { some_bytes[k] = block[64 * group + k] }
      for k in 0..16 { earlier[k] +%= plain[k] }
      for k in 0..16 { plain[k] +%= dot.of(some_bytes, dot.ones, k) }
      for k in 0..16 { weighted[k] +%= dot.of(some_bytes, falling, k) }
    }

    high = (high + low * block.size + 64 * total(earlier) + total(weighted)) % modulus
    low = (low + total(plain)) % modulus
  }

  for byte in rest {
    low += byte
    high += low
  }

  Checksum { low: low % modulus, high: high % modulus, size: bytes.size }
}

inline fn total(lanes: [i32; 16]) -> Int {
  var sum = 0
  for k in 0..16 { sum += lanes[k] }
  sum
}

// The checksum of these bytes followed by those of `next`.
pub fn Checksum.then(self, next: Checksum) -> Checksum {
  Checksum {
    low: (@low + next.low - 1).floor_mod(modulus),
    high: (@high + next.high + (@low - 1) * (next.size % modulus)).floor_mod(modulus),
    size: @size + next.size,
  }
}

pub fn Checksum.value(self) -> u32 { u32(@high * 65_536 + @low) }
