// Writes a zlib stream as segments that don't depend on each other, so that they can be made on
// different cores, and reused. A stream is `header`, any number of segments, and `trailer`.
//
// A filtered photo is mostly noise, which has few repeats worth searching for. So the only matches
// are runs of one byte, which cover a flat backdrop, and Huffman codes do the rest.
import cursor/low_bits
import ./adler { Checksum }
import ./alphabet { Code, CodeSize }

const symbol_count = 286
const max_match = 258

// Four codes of this size fit in a word, beside the 7 bits that may be waiting there.
const max_code_size = 14

pub const header: [u8; 2] = [0x78, 0x01]

// An empty last block, and the checksum of all the segments' bytes.
pub fn trailer(checksum: Checksum) -> List<u8> { concat([[3, 0], checksum.value().be_bytes()]) }

pub fn segment(bytes: [u8]) -> List<u8> {
  runs = find_runs(bytes)
  sizes = code_sizes(count_symbols(bytes, runs))
  codes = alphabet.codes(sizes) else panic("a Huffman tree's codes fit")

  // No byte takes more than 16 bits, and the rest takes under 200 bytes.
  var out = BitWriter { bytes: List.filled(2 * bytes.size + 200, u8(0)) }, done = 0
  out.put_block_header(sizes)
  for run in runs {
    out.put_literals(bytes[done..run.start], codes)
    index = length_index[run.length]
    out.put_code(codes[alphabet.first_length_symbol + index])
    out.put(run.length - alphabet.lengths[index].base, alphabet.lengths[index].extra_bits)
    out.put(0, 1)  // the distance, which is always 1
    done = run.start + run.length
  }

  out.put_literals(bytes[done..], codes)
  out.put_code(codes[alphabet.end_of_block])
  out.finish()
}

// Bytes that repeat the one before `start`.
data Run { start: Size, length: Size }

const length_index: List<Int> =
  List.filled_by(max_match + 1, length => alphabet.lengths.count(span => span.base <= length) - 1)

// Looks at 8 bytes at a time. It misses short runs, which would save little.
fn find_runs(bytes: [u8]) -> List<Run> {
  var runs = List<Run>(), at = 1
  while at + 8 <= bytes.size {
    if bytes.load_le64(at) != bytes.load_le64(at - 1) {
      at += 8
      continue
    }

    start = at
    limit = min(start + max_match, bytes.size)
    while at + 8 <= limit and bytes.load_le64(at) == bytes.load_le64(at - 1) { at += 8 }
    while at < limit and bytes[at] == bytes[at - 1] { at += 1 }
    runs.push(Run { start, length: at - start })
  }

  runs
}

fn count_symbols(bytes: [u8], runs: [Run]) -> List<Int> {
  var counts = List.filled(symbol_count, 0), tallies = [[0; 256]; 4], done = 0
  for run in runs {
    tally(bytes[done..run.start], edit tallies)
    counts[alphabet.first_length_symbol + length_index[run.length]] += 1
    done = run.start + run.length
  }

  tally(bytes[done..], edit tallies)
  for byte in 0..256 { counts[byte] = tallies.sum(part => part[byte]) }
  counts[alphabet.end_of_block] = 1
  counts
}

// Neighbors are often equal. With one tally, each would wait for the store of the one before.
fn tally(bytes: [u8], edit tallies: [[Int; 256]; 4]) {
  for group in 0..bytes.size / 4 {
    for i in 0..4 { tallies[i][bytes[4 * group + i]] += 1 }
  }

  for byte in bytes.last_items(bytes.size % 4) { tallies[0][byte] += 1 }
}

// Huffman's sizes. While the tree is too deep, the counts are evened out and it's built again.
fn code_sizes(counts: [Int]) -> List<CodeSize> {
  var used = List.filled_by(counts.size, symbol => symbol).filter(symbol => counts[symbol] > 0)
  used.sort_by(symbol => counts[symbol])
  var weights = used.map(symbol => counts[symbol]), depths = leaf_depths(weights)
  while depths.any(depth => depth > max_code_size) {
    for edit weight in weights { weight = weight.ceil_div(2) }
    depths = leaf_depths(weights)
  }

  var sizes = List<CodeSize>.filled(counts.size, 0)
  for i, symbol in used { sizes[symbol] = u8(max(depths[i], 1)) }  // A lone symbol needs a bit too.
  sizes
}

// `leaves` are rising weights. Branches are made in rising order too, so the lightest node that's
// left is always the next leaf or the next branch.
fn leaf_depths(leaves: [Int]) -> List<Int> {
  node_count = 2 * leaves.size - 1
  var weights = copy leaves, parents = List.filled(node_count, 0), leaf = 0, branch = leaves.size
  for parent in leaves.size..node_count {
    var weight = 0
    for _ in 0..2 {
      is_leaf = leaf < leaves.size and (branch == parent or weights[leaf] <= weights[branch])
      child = if is_leaf { leaf } else { branch }
      if is_leaf { leaf += 1 } else { branch += 1 }
      parents[child] = parent
      weight += weights[child]
    }

    weights.push(weight)
  }

  var depths = List.filled(node_count, 0)
  for node in reverse 0..node_count - 1 { depths[node] = depths[parents[node]] + 1 }
  depths.truncate(leaves.size)
  depths
}

// `count` bits are waiting in `word`, to be written at `at`.
type BitWriter { bytes: List<u8>, at: Int = 0, word: u64 = 0, count: Int = 0 }

inline fn BitWriter.put(edit self, value: Int, size: Int) {
  low_bits.add_bits(edit @word, edit @count, u64(value), size)
  low_bits.flush_bytes(edit @bytes, edit @at, edit @word, edit @count)
}

inline fn BitWriter.put_code(edit self, code: Code) { @put(code.bits, code.size) }

// Each code size is written in 4 plain bits. Compressing them would save under 100 bytes a segment.
fn BitWriter.put_block_header(edit self, sizes: [CodeSize]) {
  @put(0b100, 3)  // not the last block, and with codes of its own
  @put(symbol_count - 257, 5)
  @put(0, 5)   // one distance code
  @put(15, 4)  // all 19 codes for sizes, of which the 3 for repeats aren't used
  for i in 0..19 {
    @put(if i < 3 { 0 } else { 4 }, 3)
  }

  for size in sizes { @put(size.reverse_bits() >> 4, 4) }
  @put(0b1000, 4)  // The distance code has 1 bit.
}

fn BitWriter.put_literals(edit self, literals: [u8], codes: [Code]) {
  require codes.size == symbol_count

  // Local copies stay in registers.
  var at = @at, word = @word, count = @count, done = 0
  while done + 4 <= literals.size {
    for i in 0..4 {
      code = codes[literals[done + i]]
      word |= u64(code.bits) <<% count
      count += code.size
    }

    low_bits.flush_bytes(edit @bytes, edit at, edit word, edit count)
    done += 4
  }

  (@at, @word, @count) = (at, word, count)
  for byte in literals[done..] { @put_code(codes[byte]) }
}

// An empty stored block brings the segment to the end of a byte.
fn BitWriter.finish(take self) -> List<u8> {
  @put(0, 3)
  @put(0, (8 - @count) % 8)
  @put(0xffff_0000, 32)
  copy @bytes[..@at]
}
