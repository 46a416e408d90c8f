// Unfilters 16 lines side by side, with a pixel of each in a vector. A pixel needs the one to its
// left and the one above it, so each line stays a pixel behind the last.
import ./filter { paeth }

pub const lanes = 16

// Pixels are moved into and out of vectors this many at a time.
const batch = 32

type Pixels = [u8; 4 * lanes]

// The first of `lines` is only read. The second has been unfiltered up to its byte `start`, and
// each of the others a pixel less far. This does `count` more pixels of each, which mustn't reach
// the end of a line. A pixel has `step` bytes.
pub simd fn unfilter(edit lines: [u8], stride: Size, step: Size, start: Size, count: Size) {
  require step is 3 | 4

  // A fourth byte that isn't part of the pixel gets filter 0, which leaves it as it is.
  var filters: Pixels = [0; 4 * lanes]
  var lefts: Pixels = [0; 4 * lanes]
  var corners: Pixels = [0; 4 * lanes]
  for k in 0..lanes {
    for i in 0..step {
      filters[4 * k + i] = lines[(k + 1) * stride]
      lefts[4 * k + i] = lines[(k + 1) * stride + start - (k + 1) * step + i]
      corners[4 * k + i] = lines[k * stride + start - (k + 1) * step + i]
    }
  }

  var pixels = [u8(0); 4 * lanes * batch], tops = [u8(0); 4 * (batch + lanes)]
  var left = copy lefts, corner = copy corners
  for done in 0..count by batch {
    size = min(count - done, batch)
    at = start + done * step
    for t in 0..size { tops.store_le32(4 * t, lines.load_le32(at + t * step)) }
    for k in 0..lanes {
      line = lines[(k + 1) * stride + at - k * step..]
      line.prefetch(3 * batch * step)
      line.prefetch(3 * batch * step + 64)
      if step == 3 {
        gather(line, edit pixels, k, size, 3)
      } else {
        gather(line, edit pixels, k, size, 4)
      }
    }

    for t in 0..size {
      var above: Pixels = [0; 4 * lanes], top: Pixels = [0; 4 * lanes]
      for i in 0..4 * lanes { top[i] = tops[4 * t + i] }
      for i in 0..4 * lanes {
        above[i] = if i >= 4 { left[i - 4] } else { top[i] }
      }

      for i in 0..4 * lanes {
        left[i] = pixels[4 * lanes * t + i] +% guess(filters[i], left[i], above[i], corner[i])
      }

      for i in 0..4 * lanes { pixels[4 * lanes * t + i] = left[i] }
      corner = above
    }

    for k in 0..lanes {
      edit line = lines[(k + 1) * stride + at - k * step..]
      if step == 3 {
        scatter(pixels, edit line, k, size, 3)
      } else {
        scatter(pixels, edit line, k, size, 4)
      }
    }
  }
}

inline fn guess(number: u8, left: u8, above: u8, corner: u8) -> u8 {
  average = u8((u16(left) + u16(above)) >> 1)
  nearest = paeth(left, above, corner)
  neighbor = (if number == 1 { left } else { 0 }) | if number == 2 { above } else { 0 }
  simple = if number == 3 { average } else { neighbor }
  if number == 4 { nearest } else { simple }
}

inline fn gather(
  line: [u8],
  edit pixels: [u8; 4 * lanes * batch],
  lane: Size,
  size: Size,
  step: Size,
) {
  require lane < lanes, size <= batch, step * size + 1 <= line.size

  for t in 0..size {
    pixels.store_le32(4 * (lanes * t + lane), line.load_le32(step * t))
  }
}

inline fn scatter(
  pixels: [u8; 4 * lanes * batch],
  edit line: [u8],
  lane: Size,
  size: Size,
  step: Size,
) {
  require lane < lanes, size <= batch, step * size + 1 <= line.size

  for t in 0..size {
    line.store_le32(step * t, pixels.load_le32(4 * (lanes * t + lane)))
  }
}
