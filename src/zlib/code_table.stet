// Tables that decode a Huffman code from the next bits of a stream.
import ./alphabet { CodeSize }

// What some bits begin with. Its low byte is the number of bits that it takes, or 0 for a code
// that's too long for the table, or no code at all. The next byte counts its literals, and the
// upper half holds those, or else a symbol.
pub type Entry = u32

const one_literal: Entry = 1 << 8

pub inline fn size_of(entry: Entry) -> Int { Int(entry & 63) }
pub inline fn literal_count(entry: Entry) -> Int { Int((entry >> 8) & 3) }
pub inline fn has_literals(entry: Entry) -> Bool { (entry & 0x300) != 0 }
pub inline fn value_of(entry: Entry) -> u16 { u16(entry >> 16) }

// There's an entry for each value of the next log2(`n`) bits.
pub type Table<n> {
  entries: [Entry; n],
  counts: [Size; 16],  // how many codes have each size
  sorted: List<u16>,   // the symbols, in the order of their codes
}

// Returns none if there isn't room for codes of these sizes. Symbols below `literals` are bytes,
// and two of those share an entry if both of their codes fit.
pub fn of<n>(sizes: [CodeSize], literals: Size = 0) -> Table<n>? {
  var counts: [Size; 16] = [0; 16]
  for size in sizes { counts[size] += 1 }
  if spare_room(counts) < 0 { return none }

  var starts: [Size; 17] = [0; 17], sorted = List.filled(sizes.size, u16(0))
  for size in 1..16 { starts[size + 1] = starts[size] + counts[size] }
  var places = copy starts
  places[0] = starts[16]
  for symbol, size in sizes {
    sorted[places[size]] = u16(symbol)
    places[size] += 1
  }

  // The table for codes of one more bit is two copies of the last, plus what takes just that many.
  var entries = [Entry(0); n], codes = List.filled(sizes.size, u16(0)), next = 0
  var literal_ends = copy starts
  for size in 1..n.bit_width() {
    half = 1 << (size - 1)
    entries.copy_items(0, half, half)
    next *= 2
    for i in starts[size]..starts[size + 1] {
      is_literal = sorted[i] < literals
      codes[i] = u16(next).reverse_bits() >> (16 - size)
      entries[codes[i]] = (u32(sorted[i]) << 16) | (u32(is_literal) << 8) | u32(size)
      literal_ends[size] += Int(is_literal)
      next += 1
    }

    for first_size in 1..size {
      second_size = size - first_size
      for first in starts[first_size]..literal_ends[first_size] {
        start = (u32(sorted[first]) << 16) | (2 * one_literal) | u32(size)
        for second in starts[second_size]..literal_ends[second_size] {
          bits = Int(codes[first]) | (Int(codes[second]) << first_size)
          entries[bits] = start | (u32(sorted[second]) <<% 24)
        }
      }
    }
  }

  Table { entries, counts, sorted }
}

// How many more codes of 15 bits would fit beside this many of each size.
fn spare_room(counts: [Size; 16]) -> Int {
  var room = 1 << 15
  for size in 1..16 { room -= counts[size] << (15 - size) }
  room
}

pub inline fn Table.entry(self, bits: u64) -> Entry { @entries[Int(bits & u64(n - 1))] }

// The entry for just the first code, however long it is, or 0 if the bits begin no code.
pub fn Table.search(self, bits: u64) -> Entry {
  var code = 0, first_code = 0, first_index = 0
  for size in 1..16 {
    code = 2 * code + Int((bits >> (size - 1)) & 1)
    if code - first_code < @counts[size] {
      return (u32(@sorted[first_index + code - first_code]) << 16) | u32(size)
    }

    first_index += @counts[size]
    first_code = 2 * (first_code + @counts[size])
  }

  0
}
