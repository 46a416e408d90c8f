import random
import ./filter
import /src/plain/pictures

fn plain_unfilter(edit bytes: [u8], stride: Size, step: Size) {
  for at in 0..bytes.size {
    x = at % stride
    if x == 0 { continue }
    left = if x > step { bytes[at - step] } else { 0 }
    above = if at > stride { bytes[at - stride] } else { 0 }
    corner = if x > step and at > stride { bytes[at - stride - step] } else { 0 }
    average = u8((Int(left) + above) / 2)
    bytes[at] +%= [0, left, above, average, pictures.paeth(left, above, corner)][bytes[at - x]]
  }
}

type Step = Int where 1 <= it <= 8
type Width = Int where 1 <= it <= 600

test "lines cut anywhere are unfiltered as a plain loop does it" (
  step: Step,
  width: Width,
  cuts: [u16; 3],
  seed: u8,
  is_sparse: Bool,
) {
  stride = 1 + step * width
  var rng = random.new(seed), bytes = List<u8>()
  for _ in 0..6 {
    bytes.push(u8(rng.below(5)))
    for _ in 1..stride {
      bytes.push(u8(rng.below(256) * Int(not is_sparse or rng.below(500) == 0)))
    }
  }

  ends = [0] + cuts.map(cut => cut % bytes.size).sorted() + [bytes.size]
  pieces = List.filled_by(4, i => Piece { bytes: bytes[..ends[i + 1]], start: ends[i] })
  lines = Lines.unfiltered(pieces, stride, step)
  plain_unfilter(edit bytes, stride, step)
  for y in 0..6 { expect lines.line(y) == bytes.chunk(y, stride)[1..] }
}

test "the rearranged predictors are Paeth's, in its ties too" {
  levels: List<u8> = [0, 1, 2, 3, 4, 5, 6, 7, 100, 127, 128, 254, 255]
  for left in levels {
    for above in levels {
      for corner in levels {
        expect nearest(left, above, corner) == pictures.paeth(left, above, corner)
        expect filter.paeth(left, above, corner) == pictures.paeth(left, above, corner)
      }
    }
  }
}

test "so are enough lines to be done side by side" (width: Width, has_alpha: Bool, seed: u8) {
  step = 3 + Int(has_alpha)
  stride = 1 + step * width
  var rng = random.new(seed)
  var bytes =
    List.filled_by(19 * stride, at => u8(rng.below(if at % stride == 0 { 5 } else { 256 })))
  lines = Lines.unfiltered([Piece { bytes, start: 0 }], stride, step)
  plain_unfilter(edit bytes, stride, step)
  for y in 0..19 { expect lines.line(y) == bytes.chunk(y, stride)[1..] }
}

test "an unknown filter is refused wherever it is" {
  var bytes = List.filled(20 * 301, u8(1))
  bytes[each(0, 1, 16, 19) * 301] = 5
  expect Lines.unfiltered([Piece { bytes, start: 0 }], 301, 3) fails UnknownFilter {}
}
