// Reads the blocks of a DEFLATE stream (RFC 1951), from any block's start.
import cursor
import cursor/low_bits { Reader }
import ./alphabet { CodeSize }
import ./code_table {
  Entry, Table, has_literals, is_span, literal_count, size_of, span_of, value_of,
}

pub data Damaged {}

// A match reaches back at most this far.
pub const window_size = 32_768

// Room is made for this many bytes at a time, so that it's still in the cache when they arrive.
const growth = 1 << 16

// One turn of the decoding loop writes fewer bytes than this, with those that it overshoots by.
const margin = 320

pub type Decoder {
  pub readonly position: Size,         // in bits
  pub readonly is_done: Bool = false,  // whether the stream's last block has been read
  pub readonly start: Size,            // the size of the window that it was given
  limit: Size,
  size: Size,  // What follows this many bytes of `out` is scratch space.
  out: List<u8>,
}

// `window` is what came just before `position`. It fails once it has read more than `limit` bytes.
pub fn Decoder.new(position: Size, window: [u8], limit: Size) -> Decoder {
  Decoder { position, limit, start: window.size, size: window.size, out: copy window }
}

// These begin with the window that it was given.
pub fn Decoder.bytes(self) -> [u8] { @out[..@size] }

pub fn Decoder.window(self) -> [u8] { @bytes().last_items(window_size) }

pub fn Decoder.reserve(edit self, more: Size) { @out.reserve_exact(more) }

pub fn Decoder.set_limit(edit self, limit: Size) { @limit = limit }

pub fn Decoder.replace_start(edit self, bytes: [u8]) { @out[..bytes.size].copy_from(bytes) }

// Reads whole blocks, until it's at or past this bit, or the stream has ended.
pub fn Decoder.read_to(edit self, stream: [u8], position: Int) fails Damaged {
  while @position < position and not @is_done { @read_block(stream) }
}

pub fn Decoder.into_bytes(take self) -> List<u8> {
  @out.truncate(@size)
  take @out
}

pub fn Decoder.read_block(edit self, stream: [u8]) fails Damaged {
  var input = low_bits.reader(stream)
  kind = read_header(edit input, @position) catch cursor.Error(_) { fail Damaged {} }
  @is_done = (low_bits.peek_at(stream, @position) & 1) == 1
  @position = input.position
  match kind {
    :stored(size) => {
      @out.truncate(@size)
      @out.extend(stream.slice(@position / 8, @position / 8 + size) else fail Damaged {})
      @size += size
      @position += 8 * size
    }
    :fixed => @read_symbols(stream, fixed_tables)
    :dynamic(sizes) => @read_symbols(stream, Tables.of(sizes) else fail Damaged {})
  }

  if @size - @start > @limit { fail Damaged {} }
}

fn Decoder.read_symbols(edit self, stream: [u8], tables: Tables) {
  loop {
    @out.grow_to(@size + margin + min(growth, @limit), 0)
    has_ended = decode(stream, tables, edit @position, edit @out, edit @size)
    if @size - @start > @limit or @position > 8 * stream.size { fail Damaged {} }
    if has_ended { return }
  }
}

// Returns true at the end of the block, and false when `out` is nearly full. Past the end of the
// stream it reads zeros, which the caller has to notice.
fn decode(
  stream: [u8],
  tables: Tables,
  edit position: Size,
  edit out: [u8],
  edit size: Size,
) -> Bool {
  while size + margin <= out.size {
    if tables.has_many_matches {
      read_mixed(stream, tables, edit position, edit out, edit size)
    } else {
      read_literals(stream, tables.literals, edit position, edit out, edit size)
    }

    // Those stop at whatever is unusual, which is read here.
    var bits = low_bits.peek_at(stream, position)
    entry = entry_at(tables.literals, bits)
    position += size_of(entry)
    if has_literals(entry) {
      out.store_le16(size, value_of(entry))
      size += literal_count(entry)
    } else if is_span(entry) {
      length = span_of(entry, bits)
      bits >>= size_of(entry)
      far = entry_at(tables.distances, bits)
      position += size_of(far)
      if span_of(far, bits) > size { fail Damaged {} }
      repeat(edit out, size, span_of(far, bits), length)
      size += length
    } else {
      return true
    }
  }

  false
}

// The two quick loops leave at least `margin` - 16 bytes of room.
simd fn read_literals(
  stream: [u8],
  codes: Table<2048>,
  edit position: Size,
  edit out: [u8],
  edit size: Size,
) {
  var next: Int = position / 8, bits: u64 = 0, count = 0, at: Size = size
  if next + 8 > stream.size { return }
  low_bits.refill(stream, edit next, edit bits, edit count)
  drop_bits(edit bits, edit count, position % 8)

  var entry = codes.entry(bits)
  while has_literals(entry) and at + margin <= out.size and next + 8 <= stream.size {
    // The 56 bits cover four entries, and a look at the fifth.
    low_bits.refill(stream, edit next, edit bits, edit count)
    for _ in 0..4 {
      out.store_le16(at, value_of(entry))
      at += literal_count(entry)
      drop_bits(edit bits, edit count, size_of(entry))
      entry = codes.entry(bits)
      if not has_literals(entry) { break }
    }
  }

  (position, size) = (8 * next - count, at)
}

// A branch between literals and matches would often be missed. So each turn does the work of both,
// and what isn't wanted lands beyond the bytes so far.
simd fn read_mixed(
  stream: [u8],
  tables: Tables,
  edit position: Size,
  edit out: [u8],
  edit size: Size,
) {
  var next: Int = position / 8, bits: u64 = 0, count = 0, at: Size = size
  if next + 8 > stream.size { return }
  low_bits.refill(stream, edit next, edit bits, edit count)
  drop_bits(edit bits, edit count, position % 8)

  var entry = tables.literals.entry(bits)
  while at + margin <= out.size and next + 8 <= stream.size {
    // The 56 bits cover a match, and a look at the next entry.
    low_bits.refill(stream, edit next, edit bits, edit count)
    if_match = -Int(is_span(entry))
    rest = bits >> size_of(entry)
    far = tables.distances.entry(rest) & u32.wrap(if_match)
    length = (span_of(entry, bits) & if_match) | literal_count(entry)
    distance = span_of(far, rest) | (at & ~if_match)
    if length < 1 or length > 16 or distance < length or distance > at { break }

    out.copy16(at - distance, at)
    out.store_le16(at + (if_match & 16), value_of(entry))
    at += length
    drop_bits(edit bits, edit count, size_of(entry))
    drop_bits(edit bits, edit count, size_of(far))
    entry = tables.literals.entry(bits)
  }

  (position, size) = (8 * next - count, at)
}

inline fn drop_bits(edit bits: u64, edit count: Int, size: Int) {
  bits >>= size
  count -= size
}

inline fn entry_at<n>(codes: Table<n>, bits: u64) -> Entry {
  quick = codes.entry(bits)
  entry = if quick != 0 { quick } else { codes.search(bits) }
  if entry == 0 { fail Damaged {} }
  entry
}

// Copies `length` bytes from `distance` back, and may write up to 15 more.
inline fn repeat(edit out: [u8], at: Size, distance: Int, length: Int) {
  if distance >= 16 {
    out.copy16(at - distance, at)
    for i in 16..length by 16 { out.copy16(at + i - distance, at + i) }
  } else if distance == 1 {
    byte = out[at - 1]
    for i in 0..length by 16 { out[at + i..at + i + 16].fill(byte) }
  } else {
    for i in at..at + length { out[i] = out[i - distance] }
  }
}

data Sizes { literals: List<CodeSize>, distances: List<CodeSize> }

data Tables { literals: Table<2048>, distances: Table<1024>, has_many_matches: Bool }

const literal_meanings: List<Entry> = List.filled_by(alphabet.end_of_block, code_table.literal)
  + [code_table.other(alphabet.end_of_block)]
  + alphabet.lengths.map(code_table.span)

const distance_meanings: List<Entry> = alphabet.distances.map(code_table.span)
const size_meanings: List<Entry> = List.filled_by(19, code_table.other)

fn Tables.of(sizes: Sizes) -> Tables? {
  Tables {
    literals: try code_table.of<2048>(sizes.literals, literal_meanings),
    distances: try code_table.of<1024>(sizes.distances, distance_meanings),
    has_many_matches: room_taken(sizes.literals[alphabet.first_length_symbol..]) > all_room / 8,
  }
}

// A symbol's share of the room for codes is about its share of the block's symbols.
const all_room = 1 << 15

fn room_taken(sizes: [CodeSize]) -> Int { sizes.sum(size => (all_room >> Int(size)) % all_room) }

table fixed_size(symbol: Int) -> CodeSize {
  144..=255 => 9
  256..=279 => 7
  else      => 8
}

const fixed_tables: Tables = Tables.of(Sizes {
  literals: List.filled_by(288, fixed_size),
  distances: List<CodeSize>.filled(32, 5),
}) else panic("the fixed codes fit")

type Kind = stored(size: Size) | fixed | dynamic(Sizes)

fn read_header(edit input: Reader, position: Size) -> Kind {
  input.skip(position + 1)
  match input.unsigned(2) {
    0 => {
      _ = input.align()
      size = input.unsigned(16)
      if input.unsigned(16) != 0xffff - size { fail Damaged {} }
      :stored(size)
    }
    1 => :fixed
    2 => :dynamic(read_sizes(edit input))
    else => fail Damaged {}
  }
}

fn read_sizes(edit input: Reader) -> Sizes {
  literals = 257 + input.unsigned(5)
  count = literals + 1 + input.unsigned(5)
  var size_sizes: [CodeSize; 19] = [0; 19]
  for i in 0..4 + input.unsigned(4) { size_sizes[alphabet.size_order[i]] = u8(input.unsigned(3)) }
  size_table = code_table.of<128>(size_sizes, size_meanings) else fail Damaged {}

  var sizes = List<CodeSize>()
  sizes.reserve(count)
  while sizes.size < count {
    entry = size_table.entry(input.peek())
    if entry == 0 { fail Damaged {} }
    input.skip(size_of(entry))
    match value_of(entry) {
      16 => {
        previous = sizes.last() else fail Damaged {}
        sizes.grow_by(3 + input.unsigned(2), previous)
      }
      17 => sizes.grow_by(3 + input.unsigned(3), 0)
      18 => sizes.grow_by(11 + input.unsigned(7), 0)
      size => sizes.push(u8(size))
    }
  }

  if sizes.size != count { fail Damaged {} }
  distances = sizes.split_off(literals)
  Sizes { literals: sizes, distances }
}

// The first bit in `from..to` where a block with codes of its own seems to start. Only reading the
// stream up to there can tell for sure.
pub fn likely_start(stream: [u8], from: Size, to: Size) -> Size? {
  for position in from..to {
    // It isn't the last block, and has no more than 286 literals and lengths, and 30 distances.
    bits = low_bits.peek_at(stream, position)
    if ((bits & 7) != 0b100) | (((bits >> 3) & 31) > 29) | (((bits >> 8) & 31) > 29) { continue }

    size_sizes = low_bits.peek_at(stream, position + 17)
    var room = 128
    for i in 0..4 + Int((bits >> 13) & 15) {
      room -= (128 >> Int((size_sizes >> (3 * i)) & 7)) & 127
    }

    if room == 0 and has_complete_code(stream, position) { return position }
  }

  none
}

fn has_complete_code(stream: [u8], position: Size) -> Bool {
  var input = low_bits.reader(stream)
  kind = read_header(edit input, position) catch _ { return false }
  :dynamic(sizes) = kind else return false
  room_taken(sizes.literals) == all_room
}
