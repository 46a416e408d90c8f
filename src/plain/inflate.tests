// Reads a zlib stream a symbol at a time, as a check on src/zlib/inflate.
import cursor
import cursor/low_bits { Reader }
import /src/zlib/adler
import /src/zlib/alphabet { CodeSize, Span }

pub type Damaged {}

// Fails if the stream holds more than `limit` bytes. Memory is only taken as they arrive.
pub fn decompress(stream: [u8], limit: Size) -> List<u8> fails Damaged {
  header = stream.be16(0) else fail Damaged {}
  is_plain_deflate = (header & 0x8f20) == 0x0800 and header % 31 == 0
  if not is_plain_deflate { fail Damaged {} }

  var input = low_bits.reader(stream[2..]), out = List<u8>(), is_last = false
  while not is_last {
    is_last = read_block(edit input, edit out, limit) catch cursor.Error(_) { fail Damaged {} }
  }

  checksum = stream.be32(2 + input.position.ceil_div(8))
  if out.size > limit or checksum != adler.of(out).value() { fail Damaged {} }
  out
}

// Returns whether the block was the last.
fn read_block(edit input: Reader, edit out: List<u8>, limit: Size) -> Bool {
  is_last = input.unsigned(1) == 1
  match input.unsigned(2) {
    0 => read_stored(edit input, edit out)
    1 => read_symbols(edit input, fixed_tables, edit out, limit)
    2 => {
      tables = read_tables(edit input)
      read_symbols(edit input, tables, edit out, limit)
    }
    else => fail Damaged {}
  }

  is_last
}

fn read_stored(edit input: Reader, edit out: List<u8>) {
  _ = input.align()
  size = input.unsigned(16)
  if input.unsigned(16) != 0xffff - size { fail Damaged {} }
  for _ in 0..size { out.push(u8(input.unsigned(8))) }
}

fn read_symbols(edit input: Reader, tables: Tables, edit out: List<u8>, limit: Size) {
  while out.size <= limit {
    symbol = tables.literals.read(edit input)
    if symbol < alphabet.end_of_block {
      out.push(u8(symbol))
    } else if symbol == alphabet.end_of_block {
      return
    } else {
      length = read_span(edit input, alphabet.lengths, symbol - alphabet.first_length_symbol)
      distance_symbol = tables.distances.read(edit input)
      distance = read_span(edit input, alphabet.distances, distance_symbol)
      if distance > out.size { fail Damaged {} }
      for _ in 0..length { out.push(out[out.size - distance]) }
    }
  }

  fail Damaged {}
}

inline fn read_span(edit input: Reader, spans: [Span], index: Int) -> Int {
  span = spans.get(index) else fail Damaged {}
  span.base + input.unsigned(span.extra_bits)
}

// It has an entry for each value that the longest code's bits can have.
type Table { entries: List<Entry> }

// A size of 0 marks bits that begin no code.
data Entry { symbol: u16, size: CodeSize }

fn Table.of(sizes: [CodeSize]) -> Table? {
  var entries = List.filled(1 << Int(sizes.max() else 0), Entry { symbol: 0, size: 0 })
  for symbol, code in try alphabet.codes(sizes) {
    if code.size == 0 { continue }
    for later_bits in 0..(entries.size >> code.size) {
      entries[code.bits + (later_bits << code.size)] = Entry {
        symbol: u16(symbol),
        size: code.size,
      }
    }
  }

  Table { entries }
}

inline fn Table.read(self, edit input: Reader) -> Int {
  entry = @entries[Int(input.peek() & u64(@entries.size - 1))]
  if entry.size == 0 { fail Damaged {} }
  input.skip(entry.size)
  entry.symbol
}

data Tables { literals: Table, distances: Table }

fn Tables.of(literals: [CodeSize], distances: [CodeSize]) -> Tables? {
  Tables { literals: try Table.of(literals), distances: try Table.of(distances) }
}

table fixed_size(symbol: Int) -> CodeSize {
  144..=255 => 9
  256..=279 => 7
  else      => 8
}

const fixed_tables: Tables = Tables.of(
  List.filled_by(288, fixed_size),
  List<CodeSize>.filled(32, 5),
) else panic("the fixed codes fit")

// The order in which a block gives the sizes of the codes that it uses for code sizes.
const size_order = [16, 17, 18, 0, 8, 7, 9, 6, 10, 5, 11, 4, 12, 3, 13, 2, 14, 1, 15]

fn read_tables(edit input: Reader) -> Tables {
  literal_count = 257 + input.unsigned(5)
  count = literal_count + 1 + input.unsigned(5)
  var size_sizes = List<CodeSize>.filled(19, 0)
  for i in 0..4 + input.unsigned(4) { size_sizes[size_order[i]] = u8(input.unsigned(3)) }
  size_table = Table.of(size_sizes) else fail Damaged {}

  var sizes = List<CodeSize>()
  while sizes.size < count {
    match size_table.read(edit input) {
      16 => {
        previous = sizes.last() else fail Damaged {}
        sizes.grow_by(3 + input.unsigned(2), previous)
      }
      17 => sizes.grow_by(3 + input.unsigned(3), 0)
      18 => sizes.grow_by(11 + input.unsigned(7), 0)
      size => sizes.push(u8(size))
    }
  }

  if sizes.size != count { fail Damaged {} }
  Tables.of(sizes[..literal_count], sizes[literal_count..]) else fail Damaged {}
}
