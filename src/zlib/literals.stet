// Writes bytes in a Huffman code, 64 at a time where they're all near zero and have short codes.
import masks
import /src/dot
import ./alphabet { Code, CodeSize }

// How far a byte can be from zero, either way, for vectors to write it.
pub const reach = 31

// Vectors write into a stretch of this size, whose places are u16s. That much has to be free.
pub const stretch = 65_536 + 8

// The vectors' words are stored this many at a time, so that nothing waits for a store's address.
const batch = 256

// Where a writer is, in bits. `partial` has those of a byte that it has begun.
pub data Bits { position: Size = 0, partial: u64 = 0 }

// It may change the 8 bytes that follow.
pub inline fn Bits.put(edit self, edit out: [u8], value: Int, size: Int) {
  require 0 <= size <= 56

  waiting = @position & 7
  word = @partial | (u64.wrap(value) <<% waiting)
  out.store_le64(@position >> 3, word)
  @partial = word >> ((waiting + size) & 56)
  @position += size
}

pub inline fn Bits.put_code(edit self, edit out: [u8], code: Code) {
  @put(edit out, code.bits, code.size)
}

// This stands for the size of a code that doesn't fit in a byte. It's more than any four may take.
const too_long = 32

// The short tables start at the byte -`reach`, and their last entry stands for all that they lack.
pub type Codes { pub readonly all: List<Code>, short_bits: [u8; 64], short_sizes: [u8; 64] }

// No code may have over 14 bits.
pub fn Codes.new(sizes: [CodeSize]) -> Codes {
  all = alphabet.codes(sizes) else panic("a Huffman tree's codes fit")
  var short_bits = [u8(0); 64], short_sizes: [u8; 64] = [too_long; 64]
  for i in 0..=2 * reach {
    code = all[(i - reach) & 255]
    if code.size <= 8 { (short_bits[i], short_sizes[i]) = (u8(code.bits), code.size) }
  }

  Codes { all, short_bits, short_sizes }
}

pub simd fn Codes.put(self, bytes: [u8], edit out: [u8], edit bits: Bits) {
  if bytes.size < 64 { return put_any(@all[..256], bytes, edit out, edit bits) }

  var words = [u64(0); batch], places = [u64(0); batch], done: Size = 0
  while done < bytes.size {
    edit room = out[bits.position >> 3..][..stretch]
    count = join_short(@short_bits, @short_sizes, bytes[done..], edit words, edit places, edit bits)
    for group in 0..count / 8 {
      for k in 0..8 {
        room.store_le64(u16.wrap(places[8 * group + k]), words[8 * group + k])
      }
    }

    done += 8 * count
    if count < batch {
      some_bytes = bytes[done..].first_items(64)
      put_any(@all[..256], some_bytes, edit out, edit bits)
      done += some_bytes.size
    }
  }
}

inline fn put_any(codes: [Code], bytes: [u8], edit out: [u8], edit bits: Bits) {
  require codes.size == 256

  var local = copy bits  // A local copy stays in registers.
  for group in 0..bytes.size / 4 {
    var word: u64 = 0, size = 0
    for i in 0..4 {
      code = codes[bytes[4 * group + i]]
      word |= u64(code.bits) <<% size
      size += code.size
    }

    local.put(edit out, Int.wrap(word), size)
  }

  for byte in bytes.last_items(bytes.size % 4) { local.put_code(edit out, codes[byte]) }
  bits = local
}

const first_twos: [i8; 64] = dot.weights(k => Int(k % 4 < 2))

// Joins the codes of each 8 bytes into a word, and finds its place after the byte that `bits` is
// in. Returns how many words it made, which is up to the first group of 64 bytes that it can't
// join.
inline fn join_short(
  short_bits: [u8; 64],
  short_sizes: [u8; 64],
  bytes: [u8],
  edit words: [u64; batch],
  edit places: [u64; batch],
  edit bits: Bits,
) -> Int {
  claim 0 <= result <= batch

  // Only their last lanes carry over to the next group.
  var ends = [u64(bits.position & 7); 8], partials = [bits.partial; 8], count: Size = 0
  while count + 8 <= min(bytes.size / 8, batch) {
    var codes = [u8(0); 64], sizes = [u8(0); 64]
    for k in 0..64 {
      index = Int(min(bytes[8 * count + k] +% reach, 63))
      (codes[k], sizes[k]) = (short_bits[index], short_sizes[index])
    }

    // Codes are joined in twos, fours and eights.
    var twos = [u16(0); 32]
    for k in 0..32 {
      (pair, first_size) = (codes.load_le16(2 * k), sizes.load_le16(2 * k) & 15)
      twos[k] = (pair & 255) | ((pair >> 8) <<% Int(first_size))
    }

    var fours = [u32(0); 16], four_sizes = [u32(0); 16]
    for k in 0..16 {
      first_size = dot.of(sizes, first_twos, k) & 31
      fours[k] = u32(twos[2 * k]) | (u32(twos[2 * k + 1]) <<% Int(first_size))
      four_sizes[k] = u32.wrap(dot.of(sizes, dot.ones, k))
    }

    var eights = [u64(0); 8], eight_sizes = [u64(0); 8]
    for k in 0..8 {
      first_size = u64(four_sizes[2 * k]) & 63
      eights[k] = u64(fours[2 * k]) | (u64(fours[2 * k + 1]) <<% Int(first_size))
      eight_sizes[k] = first_size +% u64(four_sizes[2 * k + 1])
    }

    if masks.bitmask_x16(k => four_sizes[k] > 28) != 0 { break }

    totals = running_totals(eight_sizes)
    var starts = [u64(0); 8], shifted = [u64(0); 8], tops = [u64(0); 8], next_ends = [u64(0); 8]
    for k in 0..8 {
      next_ends[k] = ends[7] +% totals[k]
      starts[k] = next_ends[k] -% eight_sizes[k]
      shifted[k] = eights[k] <<% Int(starts[k] & 7)
      tops[k] = shifted[k] >> Int(((starts[k] & 7) +% eight_sizes[k]) & 56)
    }

    // Eight codes take a byte at least, so a word's partial byte comes from just the word before.
    for k in 0..8 {
      words[count + k] = shifted[k] | if k >= 1 { tops[k - 1] } else { partials[7] }
    }

    for k in 0..8 { places[count + k] = starts[k] >> 3 }
    (ends, partials) = (next_ends, tops)
    count += 8
  }

  bits = Bits { position: (bits.position & ~7) + Int(ends[7]), partial: partials[7] }
  count
}

inline fn running_totals(sizes: [u64; 8]) -> [u64; 8] {
  var twos = [u64(0); 8], fours = [u64(0); 8], totals = [u64(0); 8]
  for k in 0..8 {
    twos[k] = sizes[k] +% if k >= 1 { sizes[k - 1] } else { 0 }
  }

  for k in 0..8 {
    fours[k] = twos[k] +% if k >= 2 { twos[k - 2] } else { 0 }
  }

  for k in 0..8 {
    totals[k] = fours[k] +% if k >= 4 { fours[k - 4] } else { 0 }
  }

  totals
}
