// The two filters that files are written with. Average is the better on a camera's noise, and Paeth
// on anything smoother.
pub table Filter | number: u8 {
  average        | 3
  paeth          | 4
}

// The lists that a filter reads and writes need this many spare bytes at their ends.
pub const slack = 64

// What PNG's standard predicts a byte to be.
pub spec fn Filter.prediction(self, left: u8, above: u8, corner: u8) -> u8 {
  if self is :average { return u8((left + above) / 2) }
  guess = Int(left) + above - corner
  (to_left, to_above, to_corner) =
    ((guess - left).abs(), (guess - above).abs(), (guess - corner).abs())
  if to_left <= to_above and to_left <= to_corner {
    left
  } else if to_above <= to_corner {
    above
  } else {
    corner
  }
}

// Byte `at` of a filtered line, which begins with the filter's number.
pub spec fn Filter.byte(self, line: [u8], above: [u8], step: Int, at: Int) -> u8 {
  opaque

  if at == 0 { return @number }
  (i, left) = (at - 1, at - 1 - step)
  (line.get(i) else 0)
    -% @prediction(line.get(left) else 0, above.get(i) else 0, above.get(left) else 0)
}

// Filters `size` bytes. Both lines begin one pixel, of `step` bytes, before those.
pub simd fn Filter.apply(self, line: [u8], above: [u8], step: Size, size: Size, edit out: [u8]) {
  claim step + size <= min(line.size, above.size) and size <= out.size
  claim every i in 0..size {
    out[i] == line[step + i] -% @prediction(line[i], above[step + i], above[i])
  }

  padded = size.round_up(64)
  (own, left) = (line[step..][..padded], line[..padded])
  (up, corner) = (above[step..][..padded], above[..padded])
  edit filtered = out[..padded]
  for block in 0..padded / 64 {
    at = 64 * block
    var guesses = [u8(0); 64]
    if self is :average {
      for k in 0..64 { guesses[k] = u8((u16(left[at + k]) + u16(up[at + k])) >> 1) }
    } else {
      for k in 0..64 { guesses[k] = paeth(left[at + k], up[at + k], corner[at + k]) }
    }

    for k in 0..64 { filtered[at + k] = own[at + k] -% guesses[k] }
  }
}

// Whichever neighbor is nearest to `left + above - corner`, worked out within a byte.
pub inline fn paeth(left: u8, above: u8, corner: u8) -> u8 {
  claim result == Filter.paeth.prediction(left, above, corner)

  (across, down) = (distance(above, corner), distance(left, corner))
  is_same_way = (above >= corner) == (left >= corner)
  from_corner = if is_same_way { across.saturating_add(down) } else { distance(across, down) }
  other = if down <= from_corner { above } else { corner }
  if across <= min(down, from_corner) { left } else { other }
}

inline fn distance(a: u8, b: u8) -> u8 { max(a, b) -% min(a, b) }

// The filter that leaves less of this line.
pub simd fn best_for(line: [u8], above: [u8], step: Size, size: Size) -> Filter {
  var out = List.filled(size + slack, u8(0)), costs = [0; 2]
  for i, filter in Filter.all {
    filter.apply(line, above, step, size, edit out)
    costs[i] = out[..size].sum(byte => Int(min(byte, 0 -% byte)))
  }

  if costs[0] < costs[1] { :average } else { :paeth }
}
