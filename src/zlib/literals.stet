// Writes bytes in a Huffman code, 64 at a time where they're all near zero and have short codes.
import masks
import /src/dot
import ./alphabet { Code, CodeSize }

// How far a byte can be from zero, either way, for vectors to write it.
pub const reach = 31

// Vectors write into a stretch of this size, whose places are u16s. That much has to be free.
pub const stretch = 65_536 + 8

// Where a writer is, in bits. `partial` has those of a byte that it has begun.
pub data Bits { position: Size = 0, partial: u64 = 0 }

// It may change the 8 bytes that follow.
pub inline fn Bits.put(edit self, edit out: [u8], value: Int, size: Int) {
  require 0 <= size <= 56

  waiting = @position & 7
  word = @partial | (u64.wrap(value) <<% waiting)
  out.store_le64(@position >> 3, word)
  @partial = word >> ((waiting + size) & 56)
  @position += size
}

pub inline fn Bits.put_code(edit self, edit out: [u8], code: Code) {
  @put(edit out, code.bits, code.size)
}

// The size of a code that fits in a byte, or 0 for any other.
type ShortSize = u8 where it <= 8

// The short tables start at the byte -`reach`, and their last entry stands for all that they lack.
pub type Codes { pub readonly all: List<Code>, short_bits: [u8; 64], short_sizes: [ShortSize; 64] }

// No code may have over 14 bits.
pub fn Codes.new(sizes: [CodeSize]) -> Codes {
  all = alphabet.codes(sizes) else panic("a Huffman tree's codes fit")
  var short_bits = [u8(0); 64], short_sizes: [ShortSize; 64] = [0; 64]
  for i in 0..=2 * reach {
    code = all[(i - reach) & 255]
    if code.size <= 8 { (short_bits[i], short_sizes[i]) = (u8(code.bits), code.size) }
  }

  Codes { all, short_bits, short_sizes }
}

pub simd fn Codes.put(self, bytes: [u8], edit out: [u8], edit bits: Bits) {
  var done: Size = 0
  while done < bytes.size {
    if done + 64 <= bytes.size {
      done += put_short(@short_bits, @short_sizes, bytes[done..], edit out, edit bits)
    }

    some_bytes = bytes[done..].first_items(64)
    put_any(@all[..256], some_bytes, edit out, edit bits)
    done += some_bytes.size
  }
}

inline fn put_any(codes: [Code], bytes: [u8], edit out: [u8], edit bits: Bits) {
  require codes.size == 256

  var local = copy bits  // A local copy stays in registers.
  for group in 0..bytes.size / 4 {
    var word: u64 = 0, size = 0
    for i in 0..4 {
      code = codes[bytes[4 * group + i]]
      word |= u64(code.bits) <<% size
      size += code.size
    }

    local.put(edit out, Int.wrap(word), size)
  }

  for byte in bytes.last_items(bytes.size % 4) { local.put_code(edit out, codes[byte]) }
  bits = local
}

const ones: [i8; 64] = [1; 64]

// Writes groups of 64 bytes, up to the first that it can't or a stretch's end. Returns how many
// bytes that was.
inline fn put_short(
  short_bits: [u8; 64],
  short_sizes: [ShortSize; 64],
  bytes: [u8],
  edit out: [u8],
  edit bits: Bits,
) -> Size {
  start = bits.position >> 3
  edit room = out[start..][..stretch]

  // Only their last lanes carry over to the next group.
  var ends = [u64(bits.position & 7); 8], partials = [bits.partial; 8], done: Size = 0

  // Going through memory is the cheapest way to take a vector apart.
  var words = [[u64(0); 8]; 2], places = [[u64(0); 8]; 2]
  while done + 64 <= min(bytes.size, 65_536) {
    var codes = [u8(0); 64], sizes = [u8(0); 64]
    for k in 0..64 {
      index = Int(min(bytes[done + k] +% reach, 63))
      (codes[k], sizes[k]) = (short_bits[index], short_sizes[index])
    }

    // Codes are joined in twos, fours and eights.
    var twos = [u16(0); 32], two_sizes = [u16(0); 32]
    for k in 0..32 {
      (pair, first_size) = (codes.load_le16(2 * k), sizes.load_le16(2 * k) & 15)
      twos[k] = (pair & 255) | ((pair >> 8) <<% Int(first_size))
      two_sizes[k] = u16(sizes[2 * k]) +% u16(sizes[2 * k + 1])
    }

    var fours = [u32(0); 16], four_sizes = [u32(0); 16]
    for k in 0..16 {
      first_size = (u32(two_sizes[2 * k]) | (u32(two_sizes[2 * k + 1]) << 16)) & 31
      fours[k] = u32(twos[2 * k]) | (u32(twos[2 * k + 1]) <<% Int(first_size))
      four_sizes[k] = u32.wrap(dot.of(sizes, ones, k))
    }

    var eights = [u64(0); 8], eight_sizes = [u64(0); 8]
    for k in 0..8 {
      first_size = u64(four_sizes[2 * k]) & 63
      eights[k] = u64(fours[2 * k]) | (u64(fours[2 * k + 1]) <<% Int(first_size))
      eight_sizes[k] = first_size +% u64(four_sizes[2 * k + 1])
    }

    if masks.bitmask_x64(k => sizes[k] == 0) != 0
        or masks.bitmask_x16(k => four_sizes[k] > 28) != 0 {
      break
    }

    totals = running_totals(eight_sizes)
    var starts = [u64(0); 8], shifted = [u64(0); 8], tops = [u64(0); 8], next_ends = [u64(0); 8]
    for k in 0..8 {
      next_ends[k] = ends[7] +% totals[k]
      starts[k] = next_ends[k] -% eight_sizes[k]
      shifted[k] = eights[k] <<% Int(starts[k] & 7)
      tops[k] = shifted[k] >> Int(((starts[k] & 7) +% eight_sizes[k]) & 56)
    }

    // Eight codes take a byte at least, so a word's partial byte comes from just the word before.
    turn = (done >> 6) & 1
    for k in 0..8 {
      words[turn][k] = shifted[k] | if k >= 1 { tops[k - 1] } else { partials[7] }
    }

    for k in 0..8 { places[turn][k] = starts[k] >> 3 }
    for k in 0..8 { room.store_le64(u16.wrap(places[turn][k]), words[turn][k]) }
    (ends, partials) = (next_ends, tops)
    done += 64
  }

  bits = Bits { position: 8 * start + Int(ends[7]), partial: partials[7] }
  done
}

inline fn running_totals(sizes: [u64; 8]) -> [u64; 8] {
  var twos = [u64(0); 8], fours = [u64(0); 8], totals = [u64(0); 8]
  for k in 0..8 {
    twos[k] = sizes[k] +% if k >= 1 { sizes[k - 1] } else { 0 }
  }

  for k in 0..8 {
    fours[k] = twos[k] +% if k >= 2 { twos[k - 2] } else { 0 }
  }

  for k in 0..8 {
    totals[k] = fours[k] +% if k >= 4 { fours[k - 4] } else { 0 }
  }

  totals
}
