// Fills gaps from the values around them, such as the shading that a highlight hides.
//
// A gap takes its values from a copy of half the size, and that from a smaller one, so the work
// doesn't depend on how wide the gaps are. In those copies, a NaN marks a gap.
import parallel
import ./region { Packed, Plane, Region, Row }

// One of those copies. It's a whole rectangle, and isn't packed.
data Miniature { width: Size, rows: List<List<F32>> } where every row in rows { row.size == width }

inline fn Miniature.height(self) -> Size { @rows.size }

// Replaces each value that isn't known. At least one has to be.
pub fn gaps(area: Region, edit values: Plane, is_known: Packed<Bool>) {
  coarse = filled(halved(area.width, area.height(), y => {
    with_gaps(area.rows[y], values[y], is_known[y], area.width)
  }))

  values.parallel_each((y, edit row) => fill_row(area.rows[y], edit row, is_known[y], coarse, y))
}

simd fn with_gaps(row: Row, values: [F32], is_known: [Bool], width: Size) -> List<F32> {
  var whole = List.filled(width.round_up(2), F32.nan())
  for span in row.spans {
    edit part = whole[span.left..span.right]
    (from, known) = (values[span.at..][..part.size], is_known[span.at..][..part.size])
    for i in 0..part.size {
      part[i] = if known[i] { from[i] } else { F32.nan() }
    }
  }

  whole
}

simd fn fill_row(row: Row, edit values: [F32], is_known: [Bool], coarse: Miniature, y: Size) {
  for span in row.spans {
    known = is_known[span.at..][..span.size()]
    var done = 0
    while known[done..].find_where(is_kept => not is_kept) is some(kept) {
      start = done + kept
      done = start + (known[start..].find_where(is_kept => is_kept) else (known.size - start))
      enlarge(coarse, span.left + start, y, edit values[span.at + start..span.at + done])
    }
  }
}

fn filled(take level: Miniature) -> Miniature {
  if level.width <= 1 and level.height() <= 1 { return level }

  coarse = filled(halved(level.width, level.height(), y => {
    var row = copy level.rows[y]
    row.grow_to(level.width.round_up(2), F32.nan())
    row
  }))

  width = level.width
  var rows = take level.rows
  rows.parallel_each((y, edit row) => fill_whole_row(edit row, coarse, y))
  Miniature { width, rows }
}

simd fn fill_whole_row(edit row: [F32], coarse: Miniature, y: Size) {
  var estimates = List.filled(row.size, F32(0))
  enlarge(coarse, 0, y, edit estimates)
  for x in 0..row.size {
    row[x] = if row[x].is_nan() { estimates[x] } else { row[x] }
  }
}

// `row` gives a row with a gap added, if that's needed to make its size even.
fn halved(width: Size, height: Size, row: pure fn(Int) -> List<F32>) -> Miniature {
  rows = parallel.filled_by(height.ceil_div(2), y => {
    lower = if 2 * y + 1 < height {
      row(2 * y + 1)
    } else {
      List.filled(width.round_up(2), F32.nan())
    }

    halve(row(2 * y), lower)
  })

  Miniature { width: width.ceil_div(2), rows }
}

simd fn halve(upper: [F32], lower: [F32]) -> List<F32> {
  require lower.size == upper.size

  List.filled_by(upper.size / 2, x => {
    (a, b, c, d) = (upper[2 * x], upper[2 * x + 1], lower[2 * x], lower[2 * x + 1])
    total = if_known(a, a) + if_known(b, b) + if_known(c, c) + if_known(d, d)
    total / (if_known(a, 1.0) + if_known(b, 1.0) + if_known(c, 1.0) + if_known(d, 1.0))
  })
}

inline fn if_known(value: F32, amount: F32) -> F32 {
  if value.is_nan() { 0.0 } else { amount }
}

// Sets `out` to the values from (left, y) on, if `coarse` were doubled by bilinear interpolation.
inline fn enlarge(coarse: Miniature, left: Size, y: Size, edit out: [F32]) {
  near = coarse.rows[y / 2][..]
  far = coarse.rows[second_nearest(y, coarse.height())][..]

  // Away from the borders, a pair of pixels from an odd column lies between two coarse ones.
  first = min(1 - left % 2, out.size)
  pairs = min((out.size - first) / 2, coarse.width - 1 - left / 2)
  edit inner = out[first..][..2 * pairs]
  (near_part, far_part) = (near[left / 2..][..pairs + 1], far[left / 2..][..pairs + 1])
  for i in 0..pairs {
    inner[2 * i] = blend(near_part, far_part, i, i + 1)
    inner[2 * i + 1] = blend(near_part, far_part, i + 1, i)
  }

  for i in 0..first {
    out[i] = blend(near, far, left / 2, second_nearest(left, coarse.width))
  }

  for i in first + 2 * pairs..out.size {
    out[i] = blend(near, far, (left + i) / 2, second_nearest(left + i, coarse.width))
  }
}

inline fn blend(near: [F32], far: [F32], near_x: Int, far_x: Int) -> F32 {
  (9.0 * near[near_x] + 3.0 * (near[far_x] + far[near_x]) + far[far_x]) / 16.0
}

fn second_nearest(fine: Int, coarse_size: Size) -> Int {
  if fine % 2 == 0 { max(fine / 2 - 1, 0) } else { min(fine / 2 + 1, coarse_size - 1) }
}
