// The Adler-32 checksum that ends a zlib stream (RFC 1950).
const modulus = 65_521

// Short enough that a block's weighted sum fits in a u32.
const block_size = 4096

pub type Checksum { low: Int, high: Int, size: Size }

pub simd fn of(bytes: [u8]) -> Checksum {
  var low = 1, high = 0
  for block in bytes.chunks(block_size) {
    // `high` adds up every running total, so each byte counts once for each byte from it onward.
    var plain: u32 = 0, weighted: u32 = 0
    for i, byte in block {
      plain +%= u32(byte)
      weighted +%= u32.wrap(block.size - i) *% u32(byte)
    }

    high = (high + low * block.size + weighted) % modulus
    low = (low + plain) % modulus
  }

  Checksum { low, high, size: bytes.size }
}

// The checksum of these bytes followed by those of `next`.
pub fn Checksum.then(self, next: Checksum) -> Checksum {
  Checksum {
    low: (@low + next.low - 1).floor_mod(modulus),
    high: (@high + next.high + (@low - 1) * (next.size % modulus)).floor_mod(modulus),
    size: @size + next.size,
  }
}

pub fn Checksum.value(self) -> u32 { u32(@high * 65_536 + @low) }
