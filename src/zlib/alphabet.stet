// The symbols and codes of DEFLATE (RFC 1951), which its reader and writer share.
pub const end_of_block = 256
pub const first_length_symbol = 257

// A symbol that stands for `base` plus the number in the bits that follow it.
pub data Span { base: u16, extra_bits: Int where 0 <= it <= 13 }

pub const lengths: List<Span> = spans(28, 3, 4) + [Span { base: 258, extra_bits: 0 }]
pub const distances: List<Span> = spans(30, 1, 2)

fn spans(count: Size, first: Int, for_each_width: Int) -> List<Span> {
  var all = List<Span>(), base = first
  for symbol in 0..count {
    extra_bits = max(symbol / for_each_width - 1, 0)
    all.push(Span { base: u16(base), extra_bits })
    base += 1 << extra_bits
  }

  all
}

// How many bits a symbol's code has, or 0 if the symbol isn't used.
pub type CodeSize = u8 where it <= 15

// The order in which a block gives the sizes of the codes that it uses for code sizes.
pub const size_order = [16, 17, 18, 0, 8, 7, 9, 6, 10, 5, 11, 4, 12, 3, 13, 2, 14, 1, 15]

// `bits` has the code's first bit lowest, as the stream does.
pub data Code { bits: u16, size: CodeSize }

// The canonical Huffman codes of these sizes, or none if there isn't room for them all.
pub fn codes(sizes: [CodeSize]) -> List<Code>? {
  var counts = [0; 16], next = [0; 16]
  for size in sizes { counts[size] += 1 }
  for size in 2..16 { next[size] = 2 * (next[size - 1] + counts[size - 1]) }
  if next[15] + counts[15] > (1 << 15) { return none }

  sizes.map(size => {
    if size == 0 { return Code { bits: 0, size } }
    next[size] += 1
    Code { bits: u16(next[size] - 1).reverse_bits() >> (16 - size), size }
  })
}
