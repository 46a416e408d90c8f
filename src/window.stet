// Filters over a square window that count only the chosen pixels, so that nothing leaks in from
// the others. The work for each pixel grows only with the logarithm of the radius.
import parallel
import ./region { Packed, Plane, Region, Row }

// The rows that one core sums at a time. It's fixed, so that any number of cores rounds alike.
const usual_band_height = 128

const lanes = 16

pub data Window {
  region: read Region,
  chosen: read Packed<Bool>,
  radius: Size,
  band_height: Size = usual_band_height,
}

// Something to take the mean of.
data Term { plane: read Plane, is_squared: Bool = false }

// Returns `finish(y, means)` for each row, where a mean is that of the chosen pixels around a
// pixel, or 0 if there are none.
pub fn Window.map_means<R: Owned>(self, plane: Plane, finish: pure fn(Int, [F32]) -> R) -> List<R> {
  @slide([Term { plane }], (y, means) => finish(y, means[0]))
}

pub fn Window.mean(self, plane: Plane) -> Plane { @map_means(plane, (_, means) => copy means) }

// Smooths away differences well under `edge`, and keeps those well over it sharp. This is the
// guided filter of He, Sun and Tang (2010), with the plane as its own guide. It leaves the pixels
// that aren't chosen as they are.
pub fn Window.smooth(self, plane: Plane, edge: F32) -> Plane {
  require edge > 0.0

  // Each window pulls its pixels toward its own mean, the harder the flatter it is.
  (flatness, pulls) = region.unzip(
    @slide([Term { plane }, Term { plane, is_squared: true }], (_, means) => {
      flatness_and_pulls(means[0], means[1], edge)
    })
  )

  @slide([Term { plane: flatness }, Term { plane: pulls }], (y, means) => {
    pulled(plane[y], @chosen[y], means[0], means[1])
  })
}

simd fn flatness_and_pulls(means: [F32], squares: [F32], edge: F32) -> (List<F32>, List<F32>) {
  require squares.size == means.size

  flatness = List.filled_by(means.size, i => {
    variance = max(squares[i] - means[i] * means[i], 0.0)
    edge * edge / (variance + edge * edge)
  })

  pulls = List.filled_by(means.size, i => flatness[i] * means[i])
  (flatness, pulls)
}

simd fn pulled(values: [F32], chosen: [Bool], flatness: [F32], pulls: [F32]) -> List<F32> {
  require chosen.size == values.size, flatness.size == values.size, pulls.size == values.size

  List.filled_by(values.size, i => {
    pull = pulls[i] - flatness[i] * values[i]
    values[i] + if chosen[i] { pull } else { 0.0 }
  })
}

fn Window.slide<R: Owned>(self, terms: [Term], finish: pure fn(Int, [List<F32>]) -> R) -> List<R> {
  height = @region.height()
  bands = parallel.filled_by(height.ceil_div(@band_height), band => {
    top = band * @band_height
    var sums = Sums(self, terms), rows = List<R>()
    for y in max(top - @radius, 0)..min(top + @radius, height) { sums.add_row(y, 1) }
    for y in top..min(top + @band_height, height) {
      if y + @radius < height { sums.add_row(y + @radius, 1) }
      sums.take_means(@region.rows[y])
      rows.push(finish(y, sums.means))
      if y >= @radius { sums.add_row(y - @radius, -1) }
    }

    rows
  })

  var rows = List<R>()
  for band in take bands { rows.append(band) }
  rows
}

// A running total for each column as the window slides down, with `radius` empty columns on either
// side. They're F64s, so that a row which has left the window leaves no visible rounding behind.
type Sums {
  window: Window,
  terms: [Term],
  counts: List<u32>,
  columns: List<List<F64>>,  // for each term
  means: List<List<F32>>,  // for each term, packed
  shares: List<F32>,  // 1 over the count of chosen pixels in each window, or 0 if it has none
  counts_so_far: List<u32>,
  across: Across,
}

fn Sums.new(window: Window, terms: [Term]) -> Sums {
  width = window.region.width + 2 * window.radius + 2 * lanes
  scratch = List.filled(width, F32(0))
  Sums {
    window,
    terms,
    counts: List.filled(width, u32(0)),
    columns: List.filled(terms.size, List.filled(width, 0.0)),
    means: List.filled(terms.size, List<F32>()),
    shares: scratch,
    counts_so_far: List.filled(width, u32(0)),
    across: Across { runs: scratch, longer: scratch, totals: scratch },
  }
}

// A `sign` of -1 takes the row away.
fn Sums.add_row(edit self, y: Size, sign: i32) {
  next_y = min(y + 1, @window.region.height() - 1)
  for span in @window.region.rows[y].spans {
    (left, size) = (@window.radius + span.left, span.size())
    chosen = @window.chosen[y][span.at..][..size]
    add_counts(edit @counts[left..][..size], chosen, sign, @window.chosen[next_y], span.at)
    for k, term in @terms {
      values = term.plane[y][span.at..][..size]
      add_values(
        edit @columns[k][left..][..size],
        values,
        chosen,
        F32(sign),
        term.is_squared,
        term.plane[next_y],
        span.at,
      )
    }
  }
}

// These two fetch the next row from `at` as they go, since they'd otherwise wait for memory.
simd fn add_counts(edit counts: [u32], chosen: [Bool], sign: i32, next: [Bool], at: Size) {
  require chosen.size == counts.size

  for block in 0..counts.size / lanes {
    next.prefetch(at +% block * lanes)
    var sums = [u32(0); lanes]
    for k in 0..lanes {
      sums[k] = counts[block * lanes + k]
        +% if chosen[block * lanes + k] { u32.wrap(sign) } else { 0 }
    }

    for k in 0..lanes { counts[block * lanes + k] = sums[k] }
  }

  for i in counts.size / lanes * lanes..counts.size {
    counts[i] +%= if chosen[i] { u32.wrap(sign) } else { 0 }
  }
}

simd fn add_values(
  edit columns: [F64],
  values: [F32],
  chosen: [Bool],
  sign: F32,
  is_squared: Bool,
  next: [F32],
  at: Size,
) {
  require values.size == columns.size, chosen.size == columns.size

  for block in 0..columns.size / lanes {
    next.prefetch(at +% block * lanes)
    var terms = [F32(0); lanes]
    for k in 0..lanes {
      terms[k] = term_of(values[block * lanes + k], chosen[block * lanes + k], sign, is_squared)
    }

    for k in 0..lanes { columns[block * lanes + k] += F64(terms[k]) }
  }

  for i in columns.size / lanes * lanes..columns.size {
    columns[i] += F64(term_of(values[i], chosen[i], sign, is_squared))
  }
}

inline fn term_of(value: F32, is_chosen: Bool, sign: F32, is_squared: Bool) -> F32 {
  term = value * sign * if is_squared { value } else { 1.0 }
  if is_chosen { term } else { 0.0 }
}

fn Sums.take_means(edit self, row: Row) {
  for edit means in @means {
    means.truncate(row.spans.sum(span => span.size()))
    means.grow_to(row.coverage.size, 0.0)
  }

  left = row.spans.first()?.left else return
  size = row.spans[row.spans.size - 1].right - left
  width = 2 * @window.radius + 1
  reach = (size + width - 1).round_up(lanes)

  running_counts(@counts[left..][..reach], edit @counts_so_far[1..][..reach])
  for span in row.spans {
    before = @counts_so_far[span.left - left..]
    set_shares(
      edit @shares[span.at..][..span.size()],
      before[..span.size()],
      before[width..][..span.size()],
    )
  }

  for k in 0..@terms.size {
    narrow(@columns[k][left..][..reach], edit @across.runs[..reach])
    @across.sum(size, width)
    for span in row.spans {
      totals = @across.totals[span.left - left..][..span.size()]
      multiply(edit @means[k][span.at..][..totals.size], totals, @shares[span.at..][..totals.size])
    }
  }
}

// Whole numbers add up alike in any order. These may wrap, since only differences are used.
simd fn running_counts(counts: [u32], edit totals: [u32]) {
  require totals.size == counts.size

  var last = [u32(0); lanes]
  for block in 0..counts.size / lanes {
    var sums = [u32(0); lanes]
    for k in 0..lanes { sums[k] = counts[block * lanes + k] }
    sums = plus_earlier(plus_earlier(plus_earlier(plus_earlier(sums, 1), 2), 4), 8)
    for k in 0..lanes { sums[k] +%= last[lanes - 1] }
    for k in 0..lanes { totals[block * lanes + k] = sums[k] }
    last = sums
  }
}

inline fn plus_earlier(values: [u32; lanes], distance: Size) -> [u32; lanes] {
  var sums = [u32(0); lanes]
  for k in 0..lanes {
    sums[k] = values[k] +% if k >= distance { values[k - distance] } else { 0 }
  }

  sums
}

simd fn set_shares(edit shares: [F32], before: [u32], through: [u32]) {
  require before.size == shares.size, through.size == shares.size

  for i in 0..shares.size {
    count = F32(through[i] -% before[i])
    shares[i] = if count > 0.0 { 1.0 / count } else { 0.0 }
  }
}

simd fn narrow(columns: [F64], edit out: [F32]) {
  require out.size == columns.size

  for i in 0..out.size { out[i] = F32(columns[i]) }
}

simd fn multiply(edit out: [F32], first: [F32], second: [F32]) {
  require first.size == out.size, second.size == out.size

  for i in 0..out.size { out[i] = first[i] * second[i] }
}

type Across { runs: List<F32>, longer: List<F32>, totals: List<F32> }

// Sets the first `size` totals to the sums of windows over `runs`. `width` is odd.
//
// A running total of floats can't be vectorized. So this makes the sums of runs of 1, 2, 4 …
// columns, each from two of the last, and adds up the runs whose lengths make the window's width.
fn Across.sum(edit self, size: Size, width: Size) {
  count = size.round_up(lanes)
  @totals[..count].copy_from(@runs[..count])
  var length = 1, covered = 1
  while covered < width {
    // The runs of twice the length are only made on the way to those of four times it.
    if (width & (2 * length)) != 0 {
      add_pairs(
        edit @totals[..count],
        @runs[covered..][..count],
        @runs[covered + length..][..count],
      )
      covered += 2 * length
    }

    if covered == width { return }
    join_fours(edit @longer[..(size + width - 4 * length).round_up(lanes)], @runs, length)
    swap(edit @runs, edit @longer)
    length *= 4
    if (width & length) != 0 {
      add(edit @totals[..count], @runs[covered..][..count])
      covered += length
    }
  }
}

simd fn join_fours(edit out: [F32], runs: [F32], length: Size) {
  (a, b) = (runs[..out.size], runs[length..][..out.size])
  (c, d) = (runs[2 * length..][..out.size], runs[3 * length..][..out.size])
  update(edit out, (i, _) => (a[i] + b[i]) + (c[i] + d[i]))
}

simd fn add_pairs(edit totals: [F32], first: [F32], second: [F32]) {
  require first.size == totals.size, second.size == totals.size

  update(edit totals, (i, total) => total + (first[i] + second[i]))
}

simd fn add(edit totals: [F32], more: [F32]) {
  require more.size == totals.size

  update(edit totals, (i, total) => total + more[i])
}

// Its size is a multiple of `lanes`. Unlike a plain loop, this gets the widest vectors.
inline fn update(edit values: [F32], f: fn(Int, F32) -> F32) {
  for block in 0..values.size / lanes {
    var updated = [F32(0); lanes]
    for k in 0..lanes { updated[k] = f(block * lanes + k, values[block * lanes + k]) }
    for k in 0..lanes { values[block * lanes + k] = updated[k] }
  }
}
