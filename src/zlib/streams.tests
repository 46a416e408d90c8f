// Makes zlib streams with every kind of symbol, for the readers' tests.
import random { Rng }
import cursor/low_bits { Writer }
import ./adler
import ./alphabet { CodeSize, Span }

pub data Sample { stream: List<u8>, bytes: List<u8> }

// About `matches` in 100 of the symbols are matches.
pub fn generate(seed: Int, blocks: Size, symbols: Size, matches: Int) -> Sample {
  var rng = random.new(seed), out = Writer.append_to([0x78, 1]), bytes = List<u8>()
  for _ in 0..blocks {
    if rng.below(8) == 0 { put_stored(edit out, edit bytes, edit rng) }
    put_dynamic(edit out, edit bytes, edit rng, symbols, matches)
  }

  out.put(3, 10)  // an empty last block
  Sample { stream: out.finish() + adler.of(bytes).value().be_bytes()[..].list(), bytes }
}

fn put_stored(edit out: Writer, edit bytes: List<u8>, edit rng: Rng) {
  size = rng.below(20)
  out.put(0, 3)
  out.align()
  out.put(size | ((0xffff - size) << 16), 32)
  for _ in 0..size {
    byte = rng.below(256)
    out.put(byte, 8)
    bytes.push(u8(byte))
  }
}

// A complete code, made by splitting leaves at random, so that it has both short and long codes.
fn any_sizes(edit rng: Rng, count: Size) -> List<CodeSize> {
  var sizes: List<CodeSize> = [1, 1]
  while sizes.size < count {
    leaf = rng.below(sizes.size)
    if sizes[leaf] == 15 { continue }
    sizes[leaf] += 1
    sizes.push(sizes[leaf])
  }

  rng.shuffle(edit sizes)
  sizes
}

fn put_dynamic(edit out: Writer, edit bytes: List<u8>, edit rng: Rng, symbols: Size, matches: Int) {
  literal_sizes = any_sizes(edit rng, 286)
  distance_sizes = any_sizes(edit rng, 30)
  out.put(0b100 | (29 << 3) | (29 << 8) | (15 << 13), 17)
  for i in 0..19 {
    out.put(if i < 3 { 0 } else { 4 }, 3)
  }

  for size in literal_sizes + distance_sizes { out.put(size.reverse_bits() >> 4, 4) }
  literals = alphabet.codes(literal_sizes) else panic("the code is complete")
  distances = alphabet.codes(distance_sizes) else panic("the code is complete")
  for _ in 0..symbols {
    if bytes.is_empty() or rng.below(100) >= matches {
      byte = rng.below(256)
      out.put(literals[byte].bits, literals[byte].size)
      bytes.push(u8(byte))
      continue
    }

    length = 3 + rng.below(1 << rng.below(9))
    distance = 1 + rng.below(min(bytes.size, 1 << rng.below(16)))
    put_span(edit out, literals[alphabet.first_length_symbol..], alphabet.lengths, length)
    put_span(edit out, distances, alphabet.distances, distance)
    for _ in 0..length { bytes.push(bytes[bytes.size - distance]) }
  }

  out.put(literals[alphabet.end_of_block].bits, literals[alphabet.end_of_block].size)
}

fn put_span(edit out: Writer, codes: [alphabet.Code], spans: [Span], value: Int) {
  index = spans.count(span => span.base <= value) - 1
  out.put(codes[index].bits, codes[index].size)
  out.put(value - spans[index].base, spans[index].extra_bits)
}
