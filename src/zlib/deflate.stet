// Writes a zlib stream as segments that don't depend on each other, so that they can be made on
// different cores, and reused. A stream is `header`, any number of segments, and `trailer`.
//
// A filtered photo is mostly noise, which has few repeats worth searching for. So the only matches
// are runs of one byte, which cover a flat backdrop, and Huffman codes do the rest.
import ./adler { Checksum }
import ./alphabet { Code, CodeSize }
import ./huffman { total_weight }
import ./literals { Bits, Codes }

const symbol_count = 286
const max_match = 258

// A sample has this many stretches of 64 bytes.
const sample_stretches = 32

pub const header: [u8; 2] = [0x78, 0x01]

// An empty last block, and the checksum of all the segments' bytes.
pub fn trailer(checksum: Checksum) -> List<u8> { concat([[3, 0], checksum.value().be_bytes()]) }

const max_header_bytes = 200

// No byte takes more than 16 bits.
pub fn room_for(size: Size) -> Size { max_header_bytes + 2 * size + literals.stretch }

// A Huffman code, which can write any bytes, and is short for those that it was made for.
pub type Coder {
  codes: Codes,
  block_header: List<u8>,
  header_bits: Size,
  sample_bits: Int?,  // what its sample took, or none if it was made from every byte, with its runs
}

pub fn Coder.new(bytes: [u8]) -> Coder {
  sample = noisy_sample(bytes) else {
    counts = count_symbols(bytes, find_runs(bytes))
    total = counts.sum()
    return Coder.of(counts.map(count => count * total_weight / total))
  }

  var coder = Coder.of(noise_weights(sample))
  coder.sample_bits = coder.bits_for(sample)
  coder
}

// Changes the code unless it still suits these bytes, since making one is slow.
pub fn Coder.adapt(edit self, bytes: [u8]) {
  if @sample_bits is some(usual)
      and noisy_sample(bytes) is some(sample)
      and (@bits_for(sample) - usual).abs() < usual / 10 {
    return
  }

  self = Coder(bytes)
}

fn Coder.bits_for(self, sample: [u8]) -> Int { sample.sum(byte => Int(@codes.all[byte].size)) }

// Returns none if the bytes are few, or have enough runs to be worth finding.
fn noisy_sample(bytes: [u8]) -> List<u8>? {
  if bytes.size < 4 * 64 * sample_stretches { return none }

  var sample = List<u8>()
  sample.reserve(64 * sample_stretches)
  for i in 0..sample_stretches {
    // Even gaps could put every stretch in the same columns of a picture.
    gap = (bytes.size - 64) / sample_stretches
    sample.extend(bytes[i * gap + i * 2_654_435_761 % gap..][..64])
  }

  if find_runs(sample).sum(run => run.length) > sample.size / 5 { return none }
  sample
}

// Bytes near zero get codes of at most about 8 bits, even if they're rare, so that vectors can
// write them.
fn noise_weights(sample: [u8]) -> List<Int> {
  var weights = List.filled(alphabet.end_of_block + 1, 0)
  each_weight = total_weight / sample.size
  for byte in sample { weights[byte] += each_weight }

  // Two outliers are let go, and the tail that the sample missed is allowed for.
  var reach = literals.reach, beyond = 0
  while reach > 0 {
    beyond += weights[reach] + weights[256 - reach]
    if beyond > 2 * each_weight { break }
    reach -= 1
  }

  reach = min(reach + 2, literals.reach)
  for near in -reach..=reach {
    weights[near & 255] = max(weights[near & 255], total_weight / 200)
  }

  weights
}

fn Coder.of(weights: [Int]) -> Coder {
  sizes = huffman.code_sizes(weights)
  var block_header = List.filled(max_header_bytes, u8(0)), bits = Bits {}
  put_block_header(edit block_header, edit bits, sizes)
  Coder { codes: Codes(sizes), block_header, header_bits: bits.position, sample_bits: none }
}

// Writes a segment at the start of `out`, and returns its size.
pub fn Coder.put_segment(self, bytes: [u8], edit out: [u8]) -> Size {
  require out.size >= room_for(bytes.size)

  whole = @header_bits / 8
  out[..whole].copy_from(@block_header[..whole])
  var bits = Bits { position: @header_bits, partial: @block_header[whole] }, done = 0
  for run in if @sample_bits is none { find_runs(bytes) } else { [] } {
    @codes.put(bytes[done..run.start], edit out, edit bits)
    index = length_index[run.length]
    bits.put_code(edit out, @codes.all[alphabet.first_length_symbol + index])

    // The last bit is the distance, which is always 1.
    bits.put(
      edit out,
      run.length - alphabet.lengths[index].base,
      alphabet.lengths[index].extra_bits + 1,
    )
    done = run.start + run.length
  }

  @codes.put(bytes[done..], edit out, edit bits)
  bits.put_code(edit out, @codes.all[alphabet.end_of_block])

  // An empty stored block brings the segment to the end of a byte.
  bits.put(edit out, 0, (bits.position + 3).round_up(8) - bits.position)
  bits.put(edit out, 0xffff_0000, 32)
  bits.position / 8
}

// The code for sizes is always the same: a repeat is a 0, and a size is a 1 and four more bits.
fn put_block_header(edit out: [u8], edit bits: Bits, sizes: [CodeSize]) {
  bits.put(edit out, 0b100, 3)  // not the last block, and with codes of its own
  bits.put(edit out, sizes.size - 257, 5)
  bits.put(edit out, 0, 5)   // one distance code
  bits.put(edit out, 15, 4)  // all 19 codes for sizes
  for symbol in alphabet.size_order {
    bits.put(edit out, if symbol < 16 { 5 } else if symbol == 16 { 1 } else { 0 }, 3)
  }

  var at = 0
  while at < sizes.size {
    repeats = if at == 0 {
      0
    } else {
      sizes[at - 1..].common_prefix(sizes[at..].first_items(6)).size
    }

    if repeats >= 3 {
      bits.put(edit out, (repeats - 3) << 1, 3)
      at += repeats
    } else {
      put_size(edit out, edit bits, sizes[at])
      at += 1
    }
  }

  put_size(edit out, edit bits, 1)  // the distance code's
}

fn put_size(edit out: [u8], edit bits: Bits, size: CodeSize) {
  bits.put(edit out, (size.reverse_bits() >> 3) | 1, 5)
}

// Bytes that repeat the one before `start`.
data Run { start: Size, length: Size }

const length_index: List<Int> =
  List.filled_by(max_match + 1, length => alphabet.lengths.count(span => span.base <= length) - 1)

// Looks at 8 bytes at a time. It misses short runs, which would save little.
fn find_runs(bytes: [u8]) -> List<Run> {
  var runs = List<Run>(), at = 1
  while at + 8 <= bytes.size {
    if bytes.load_le64(at) != bytes.load_le64(at - 1) {
      at += 8
      continue
    }

    start = at
    limit = min(start + max_match, bytes.size)
    while at + 8 <= limit and bytes.load_le64(at) == bytes.load_le64(at - 1) { at += 8 }
    while at < limit and bytes[at] == bytes[at - 1] { at += 1 }
    runs.push(Run { start, length: at - start })
  }

  runs
}

fn count_symbols(bytes: [u8], runs: [Run]) -> List<Int> {
  var counts = List.filled(symbol_count, 0), tallies = [[0; 256]; 4], done = 0
  for run in runs {
    tally(bytes[done..run.start], edit tallies)
    counts[alphabet.first_length_symbol + length_index[run.length]] += 1
    done = run.start + run.length
  }

  tally(bytes[done..], edit tallies)
  for byte in 0..256 { counts[byte] = tallies.sum(part => part[byte]) }
  counts[alphabet.end_of_block] = 1
  counts
}

// Neighbors are often equal. With one tally, each would wait for the store of the one before.
fn tally(bytes: [u8], edit tallies: [[Int; 256]; 4]) {
  for group in 0..bytes.size / 4 {
    for i in 0..4 { tallies[i][bytes[4 * group + i]] += 1 }
  }

  for byte in bytes.last_items(bytes.size % 4) { tallies[0][byte] += 1 }
}
