// Tables that decode a Huffman code from the next bits of a stream.
import ./alphabet { CodeSize, Span }

// What some bits begin with, or 0 for a code that's too long for the table, or no code at all.
// From its lowest bit up, it has
// - 8 bits that count the stream's bits that it takes, with any that follow the code
// - 2 that count its literals, 1 that marks a span, and 1 that marks any other symbol
// - 4 with the size of a span's code
// - 16 with the literals, the span's base or the symbol.
pub type Entry = u32

const one_literal: Entry = 1 << 8

pub inline fn size_of(entry: Entry) -> Int { Int(entry & 63) }
pub inline fn literal_count(entry: Entry) -> Int { Int((entry >> 8) & 3) }
pub inline fn has_literals(entry: Entry) -> Bool { (entry & 0x300) != 0 }
pub inline fn is_span(entry: Entry) -> Bool { (entry & 0x400) != 0 }
pub inline fn value_of(entry: Entry) -> u16 { u16(entry >> 16) }

// A span's length or distance, where `bits` begin with its code.
pub inline fn span_of(entry: Entry, bits: u64) -> Int {
  own_bits = u32.wrap(bits & ((u64(1) << size_of(entry)) - 1))
  Int(value_of(entry)) + Int(own_bits >> Int((entry >> 12) & 15))
}

// These make the entry of a symbol, before its code's size is added.
pub fn literal(byte: Int) -> Entry { (u32(byte) << 16) | one_literal }
pub fn span(meaning: Span) -> Entry { (u32(meaning.base) << 16) | 0x400 | u32(meaning.extra_bits) }
pub fn other(symbol: Int) -> Entry { (u32(symbol) << 16) | 0x800 }

// There's an entry for each value of the next log2(`n`) bits.
pub type Table<n> {
  entries: [Entry; n],
  counts: [Size; 16],   // how many codes have each size
  sorted: List<Entry>,  // in the order of their codes
}

// Returns none if there isn't room for codes of these sizes. `meanings` begins with any literals,
// and a symbol that it lacks can't be read. Two literals share an entry if both of their codes fit.
pub fn of<n>(sizes: [CodeSize], meanings: [Entry]) -> Table<n>? {
  var counts: [Size; 16] = [0; 16]
  for size in sizes { counts[size] += 1 }
  if spare_room(counts) < 0 { return none }

  var starts: [Size; 17] = [0; 17], sorted = List.filled(sizes.size, Entry(0))
  for size in 1..16 { starts[size + 1] = starts[size] + counts[size] }
  var places = copy starts
  places[0] = starts[16]
  for symbol, size in sizes {
    if meanings.get(symbol) is some(meaning) { sorted[places[size]] = meaning + u32(size) * 0x1001 }
    places[size] += 1
  }

  // The table for codes of one more bit is two copies of the last, plus what takes just that many.
  var entries = [Entry(0); n], codes = List.filled(sizes.size, u16(0)), next = 0
  var literal_ends = copy starts
  for size in 1..n.bit_width() {
    half = 1 << (size - 1)
    entries.copy_items(0, half, half)
    next *= 2
    for i in starts[size]..starts[size + 1] {
      codes[i] = u16(next).reverse_bits() >> (16 - size)
      entries[codes[i]] = sorted[i]
      literal_ends[size] += literal_count(sorted[i])
      next += 1
    }

    for first_size in 1..size {
      second_size = size - first_size
      for first in starts[first_size]..literal_ends[first_size] {
        start = (sorted[first] & 0xff_0000) | (2 * one_literal) | u32(size)
        for second in starts[second_size]..literal_ends[second_size] {
          bits = Int(codes[first]) | (Int(codes[second]) << first_size)
          entries[bits] = start | ((sorted[second] >> 16) <<% 24)
        }
      }
    }
  }

  Table { entries, counts, sorted }
}

// How many more codes of 15 bits would fit beside this many of each size.
fn spare_room(counts: [Size; 16]) -> Int {
  var room = 1 << 15
  for size in 1..16 { room -= counts[size] << (15 - size) }
  room
}

pub inline fn Table.entry(self, bits: u64) -> Entry { @entries[Int(bits & u64(n - 1))] }

// The entry for just the first code, however long it is, or 0 if the bits begin no code.
pub fn Table.search(self, bits: u64) -> Entry {
  var code = 0, first_code = 0, first_index = 0
  for size in 1..16 {
    code = 2 * code + Int((bits >> (size - 1)) & 1)
    if code - first_code < @counts[size] { return @sorted[first_index + code - first_code] }

    first_index += @counts[size]
    first_code = 2 * (first_code + @counts[size])
  }

  0
}
