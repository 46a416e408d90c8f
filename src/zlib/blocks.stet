// Reads the blocks of a DEFLATE stream (RFC 1951), from any block's start.
import cursor
import hint
import cursor/low_bits { Reader }
import ./alphabet { CodeSize, Span }
import ./code_table { Table, has_literals, literal_count, size_of, value_of }

pub data Damaged {}

// A match reaches back at most this far.
pub const window_size = 32_768

// Room is made for this many bytes at a time, so that it's still in the cache when they arrive.
const growth = 1 << 16

// One turn of the decoding loop writes fewer bytes than this, with those that it overshoots by.
const margin = 320

pub type Decoder {
  pub readonly position: Size,         // in bits
  pub readonly is_done: Bool = false,  // whether the stream's last block has been read
  pub readonly start: Size,            // the size of the window that it was given
  limit: Size,
  size: Size,  // What follows this many bytes of `out` is scratch space.
  out: List<u8>,
}

// `window` is what came just before `position`. It fails once it has read more than `limit` bytes.
pub fn Decoder.new(position: Size, window: [u8], limit: Size) -> Decoder {
  Decoder { position, limit, start: window.size, size: window.size, out: copy window }
}

// These begin with the window that it was given.
pub fn Decoder.bytes(self) -> [u8] { @out[..@size] }

pub fn Decoder.window(self) -> [u8] { @bytes().last_items(window_size) }

pub fn Decoder.reserve(edit self, more: Size) { @out.reserve_exact(more) }

pub fn Decoder.set_limit(edit self, limit: Size) { @limit = limit }

pub fn Decoder.replace_start(edit self, bytes: [u8]) { @out[..bytes.size].copy_from(bytes) }

// Reads whole blocks, until it's at or past this bit, or the stream has ended.
pub fn Decoder.read_to(edit self, stream: [u8], position: Int) fails Damaged {
  while @position < position and not @is_done { @read_block(stream) }
}

pub fn Decoder.into_bytes(take self) -> List<u8> {
  @out.truncate(@size)
  take @out
}

pub fn Decoder.read_block(edit self, stream: [u8]) fails Damaged {
  var input = low_bits.reader(stream)
  kind = read_header(edit input, @position) catch cursor.Error(_) { fail Damaged {} }
  @is_done = (low_bits.peek_at(stream, @position) & 1) == 1
  @position = input.position
  match kind {
    :stored(size) => {
      @out.truncate(@size)
      @out.extend(stream.slice(@position / 8, @position / 8 + size) else fail Damaged {})
      @size += size
      @position += 8 * size
    }
    :fixed => @read_symbols(stream, fixed_tables)
    :dynamic(sizes) => @read_symbols(stream, Tables.of(sizes) else fail Damaged {})
  }

  if @size - @start > @limit { fail Damaged {} }
}

fn Decoder.read_symbols(edit self, stream: [u8], tables: Tables) {
  loop {
    @out.grow_to(@size + margin + min(growth, @limit), 0)
    has_ended = decode(stream, tables, edit @position, edit @out, edit @size)
    if @size - @start > @limit or @position > 8 * stream.size { fail Damaged {} }
    if has_ended { return }
  }
}

// Returns true at the end of the block, and false when `out` is nearly full. Past the end of the
// stream it reads zeros, which the caller has to notice.
simd fn decode(
  stream: [u8],
  tables: Tables,
  edit position: Size,
  edit out: [u8],
  edit size: Size,
) -> Bool {
  var next: Int = position / 8, bits: u64 = 0, count = 0, at: Size = size, has_ended = false
  low_bits.refill_padded(stream, edit next, edit bits, edit count)
  drop_bits(edit bits, edit count, position % 8)

  var entry = tables.literals.entry(bits)
  while at + margin <= out.size {
    // The 56 bits cover four entries and a look at the fifth.
    low_bits.refill_padded(stream, edit next, edit bits, edit count)
    if has_literals(entry) {
      for _ in 0..4 {
        out.store_le16(at, value_of(entry))
        at += literal_count(entry)
        drop_bits(edit bits, edit count, size_of(entry))
        entry = tables.literals.entry(bits)
        if not has_literals(entry) { break }
      }

      continue
    }

    if entry == 0 { entry = search(tables.literals, bits) }
    drop_bits(edit bits, edit count, size_of(entry))
    symbol = Int(value_of(entry))
    if symbol > alphabet.end_of_block {
      length =
        read_span(edit bits, edit count, alphabet.lengths, symbol - alphabet.first_length_symbol)
      entry = tables.distances.entry(bits)
      if entry == 0 { entry = search(tables.distances, bits) }
      drop_bits(edit bits, edit count, size_of(entry))
      distance = read_span(edit bits, edit count, alphabet.distances, value_of(entry))
      if distance > at { fail Damaged {} }

      repeat(edit out, at, distance, length)
      at += length
      low_bits.refill_padded(stream, edit next, edit bits, edit count)
    } else if symbol < alphabet.end_of_block {
      out[at] = u8(symbol)
      at += 1
    } else {
      has_ended = true
      break
    }

    entry = tables.literals.entry(bits)
  }

  (position, size) = (8 * next - count, at)
  has_ended
}

inline fn drop_bits(edit bits: u64, edit count: Int, size: Int) {
  bits >>= size
  count -= size
}

inline fn search<n>(codes: Table<n>, bits: u64) -> code_table.Entry {
  hint.cold_path()
  entry = codes.search(bits)
  if entry == 0 { fail Damaged {} }
  entry
}

inline fn read_span(edit bits: u64, edit count: Int, spans: [Span], index: Int) -> Int {
  span = spans.get(index) else fail Damaged {}
  extra = Int(bits & ((u64(1) << span.extra_bits) - 1))
  drop_bits(edit bits, edit count, span.extra_bits)
  span.base + extra
}

// Copies `length` bytes from `distance` back, and may write up to 15 more.
inline fn repeat(edit out: [u8], at: Size, distance: Int, length: Int) {
  if distance >= 16 {
    out.copy16(at - distance, at)
    for i in 16..length by 16 { out.copy16(at + i - distance, at + i) }
  } else if distance == 1 {
    byte = out[at - 1]
    for i in 0..length by 16 { out[at + i..at + i + 16].fill(byte) }
  } else {
    for i in at..at + length { out[i] = out[i - distance] }
  }
}

data Sizes { literals: List<CodeSize>, distances: List<CodeSize> }

data Tables { literals: Table<2048>, distances: Table<256> }

fn Tables.of(sizes: Sizes) -> Tables? {
  Tables {
    literals: try code_table.of<2048>(sizes.literals, alphabet.end_of_block),
    distances: try code_table.of<256>(sizes.distances),
  }
}

table fixed_size(symbol: Int) -> CodeSize {
  144..=255 => 9
  256..=279 => 7
  else      => 8
}

const fixed_tables: Tables = Tables.of(Sizes {
  literals: List.filled_by(288, fixed_size),
  distances: List<CodeSize>.filled(32, 5),
}) else panic("the fixed codes fit")

type Kind = stored(size: Size) | fixed | dynamic(Sizes)

fn read_header(edit input: Reader, position: Size) -> Kind {
  input.skip(position + 1)
  match input.unsigned(2) {
    0 => {
      _ = input.align()
      size = input.unsigned(16)
      if input.unsigned(16) != 0xffff - size { fail Damaged {} }
      :stored(size)
    }
    1 => :fixed
    2 => :dynamic(read_sizes(edit input))
    else => fail Damaged {}
  }
}

fn read_sizes(edit input: Reader) -> Sizes {
  literals = 257 + input.unsigned(5)
  count = literals + 1 + input.unsigned(5)
  var size_sizes: [CodeSize; 19] = [0; 19]
  for i in 0..4 + input.unsigned(4) { size_sizes[alphabet.size_order[i]] = u8(input.unsigned(3)) }
  size_table = code_table.of<128>(size_sizes) else fail Damaged {}

  var sizes = List<CodeSize>()
  sizes.reserve(count)
  while sizes.size < count {
    entry = size_table.entry(input.peek())
    if entry == 0 { fail Damaged {} }
    input.skip(size_of(entry))
    match value_of(entry) {
      16 => {
        previous = sizes.last() else fail Damaged {}
        sizes.grow_by(3 + input.unsigned(2), previous)
      }
      17 => sizes.grow_by(3 + input.unsigned(3), 0)
      18 => sizes.grow_by(11 + input.unsigned(7), 0)
      size => sizes.push(u8(size))
    }
  }

  if sizes.size != count { fail Damaged {} }
  distances = sizes.split_off(literals)
  Sizes { literals: sizes, distances }
}

// The first bit in `from..to` where a block with codes of its own seems to start. Only reading the
// stream up to there can tell for sure.
pub fn likely_start(stream: [u8], from: Size, to: Size) -> Size? {
  for position in from..to {
    // It isn't the last block, and has no more than 286 literals and lengths, and 30 distances.
    bits = low_bits.peek_at(stream, position)
    if ((bits & 7) != 0b100) | (((bits >> 3) & 31) > 29) | (((bits >> 8) & 31) > 29) { continue }

    size_sizes = low_bits.peek_at(stream, position + 17)
    var room = 128
    for i in 0..4 + Int((bits >> 13) & 15) {
      room -= (128 >> Int((size_sizes >> (3 * i)) & 7)) & 127
    }

    if room == 0 and has_complete_code(stream, position) { return position }
  }

  none
}

fn has_complete_code(stream: [u8], position: Size) -> Bool {
  var input = low_bits.reader(stream)
  kind = read_header(edit input, position) catch _ { return false }
  :dynamic(sizes) = kind else return false
  sizes.literals.sum(size => (32_768 >> Int(size)) & 32_767) == 32_768
}
