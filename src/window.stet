// Filters over a square window that count only the chosen pixels, so that nothing leaks in from
// the others. The work for each pixel grows only with the logarithm of the radius.
import parallel
import ./region { Packed, Plane, Region, Row }

// The rows that one core sums at a time. It's fixed, so that any number of cores rounds alike.
const usual_band_height = 128

const lanes = 16

pub data Window {
  region: read Region,
  chosen: read Packed<Bool>,
  radius: Size,
  band_height: Size = usual_band_height,
}

// Something to take the mean of.
data Term { plane: read Plane, is_squared: Bool = false }

// Returns `finish(y, means)` for each row, where a mean is that of the chosen pixels around a
// pixel, or 0 if there are none.
pub fn Window.map_means<R: Owned>(self, plane: Plane, finish: pure fn(Int, [F32]) -> R) -> List<R> {
  @slide([Term { plane }], (y, means) => finish(y, means[0]))
}

pub fn Window.mean(self, plane: Plane) -> Plane { @map_means(plane, (_, means) => copy means) }

// Smooths away differences well under `edge`, and keeps those well over it sharp. This is the
// guided filter of He, Sun and Tang (2010), with the plane as its own guide. It leaves the pixels
// that aren't chosen as they are.
pub fn Window.smooth(self, plane: Plane, edge: F32) -> Plane {
  require edge > 0.0

  // Each window pulls its pixels toward its own mean, the harder the flatter it is.
  (flatness, pulls) = region.unzip(
    @slide([Term { plane }, Term { plane, is_squared: true }], (_, means) => {
      flatness_and_pulls(means[0], means[1], edge)
    })
  )

  @slide([Term { plane: flatness }, Term { plane: pulls }], (y, means) => {
    pulled(plane[y], @chosen[y], means[0], means[1])
  })
}

simd fn flatness_and_pulls(means: [F32], squares: [F32], edge: F32) -> (List<F32>, List<F32>) {
  require squares.size == means.size

  flatness = List.filled_by(means.size, i => {
    variance = max(squares[i] - means[i] * means[i], 0.0)
    edge * edge / (variance + edge * edge)
  })

  pulls = List.filled_by(means.size, i => flatness[i] * means[i])
  (flatness, pulls)
}

simd fn pulled(values: [F32], chosen: [Bool], flatness: [F32], pulls: [F32]) -> List<F32> {
  require chosen.size == values.size, flatness.size == values.size, pulls.size == values.size

  List.filled_by(values.size, i => {
    pull = pulls[i] - flatness[i] * values[i]
    values[i] + if chosen[i] { pull } else { 0.0 }
  })
}

fn Window.slide<R: Owned>(self, terms: [Term], finish: pure fn(Int, [List<F32>]) -> R) -> List<R> {
  height = @region.height()
  bands = parallel.filled_by(height.ceil_div(@band_height), band => {
    top = band * @band_height
    var sums = Sums(self, terms), rows = List<R>()
    for y in max(top - @radius, 0)..min(top + @radius, height) { sums.add_row(y, 1.0) }
    for y in top..min(top + @band_height, height) {
      if y + @radius < height { sums.add_row(y + @radius, 1.0) }
      sums.take_means(@region.rows[y])
      rows.push(finish(y, sums.means))
      if y >= @radius { sums.add_row(y - @radius, -1.0) }
    }

    rows
  })

  var rows = List<R>()
  for band in take bands { rows.append(band) }
  rows
}

// A running total for each column as the window slides down, with `radius` empty columns on either
// side. They're F64s, so that a row which has left the window leaves no visible rounding behind.
type Sums {
  window: Window,
  terms: [Term],
  counts: List<F32>,
  columns: List<List<F64>>,  // for each term
  means: List<List<F32>>,  // for each term, packed
  shares: List<F32>,  // 1 over the count of chosen pixels in each window, or 0 if it has none
  across: Across,
}

fn Sums.new(window: Window, terms: [Term]) -> Sums {
  width = window.region.width + 2 * window.radius
  scratch = List.filled(width + lanes, F32(0))
  Sums {
    window,
    terms,
    counts: List.filled(width, F32(0)),
    columns: List.filled(terms.size, List.filled(width, 0.0)),
    means: List.filled(terms.size, List<F32>()),
    shares: scratch,
    across: Across { runs: scratch, doubled: scratch, totals: scratch },
  }
}

simd fn Sums.add_row(edit self, y: Size, sign: F32) {
  for span in @window.region.rows[y].spans {
    (left, size) = (@window.radius + span.left, span.size())
    chosen = @window.chosen[y][span.at..][..size]
    edit counts = @counts[left..][..size]
    for i in 0..size {
      counts[i] += if chosen[i] { sign } else { 0.0 }
    }

    for k, term in @terms {
      values = term.plane[y][span.at..][..size]
      edit columns = @columns[k][left..][..size]
      for i in 0..size {
        value = values[i] * (sign * if term.is_squared { values[i] } else { 1.0 })
        columns[i] += F64(if chosen[i] { value } else { 0.0 })
      }
    }
  }
}

simd fn Sums.take_means(edit self, row: Row) {
  for edit means in @means { means.clear() }
  left = row.spans.first()?.left else return
  size = row.spans[row.spans.size - 1].right - left
  reach = size + 2 * @window.radius

  @across.runs[..reach].copy_from(@counts[left..][..reach])
  @across.sum(size, @window.radius)
  for span in row.spans {
    counts = @across.totals[span.left - left..][..span.size()]
    edit shares = @shares[span.left..][..counts.size]
    for i in 0..counts.size {
      shares[i] = if counts[i] > 0.0 { 1.0 / counts[i] } else { 0.0 }
    }
  }

  for k in 0..@terms.size {
    columns = @columns[k][left..][..reach]
    edit runs = @across.runs[..reach]
    for i in 0..reach { runs[i] = F32(columns[i]) }
    @across.sum(size, @window.radius)

    edit means = @means[k]
    for span in row.spans {
      totals = @across.totals[span.left - left..][..span.size()]
      shares = @shares[span.left..][..totals.size]
      for i in 0..totals.size { means.push(totals[i] * shares[i]) }
    }

    means.grow_to(row.coverage.size, 0.0)
  }
}

type Across { runs: List<F32>, doubled: List<F32>, totals: List<F32> }

// Sets the first `size` totals to the sums of windows over `runs`.
//
// A running total along a row can't be vectorized. So this makes the sums of runs of 1, 2, 4 …
// columns, each from two of the last, and adds up the runs whose lengths make the window's width.
fn Across.sum(edit self, size: Size, radius: Size) {
  width = 2 * radius + 1
  @totals[..size].copy_from(@runs[..size])
  var length = 1, covered = 1
  while covered < width {
    count = (size + width - 2 * length).round_up(lanes)
    set_to_sum(edit @doubled[..count], @runs[..count], @runs[length..][..count])
    swap(edit @runs, edit @doubled)
    length *= 2
    if (width & length) != 0 {
      add(edit @totals[..size.round_up(lanes)], @runs[covered..][..size.round_up(lanes)])
      covered += length
    }
  }
}

simd fn set_to_sum(edit out: [F32], first: [F32], second: [F32]) {
  require first.size == out.size, second.size == out.size

  for block in 0..out.size / lanes {
    var sums = [F32(0); lanes]
    for k in 0..lanes {
      sums[k] = first[block * lanes + k] + second[block * lanes + k]
    }

    for k in 0..lanes { out[block * lanes + k] = sums[k] }
  }
}

simd fn add(edit totals: [F32], more: [F32]) {
  require more.size == totals.size

  for block in 0..totals.size / lanes {
    var sums = [F32(0); lanes]
    for k in 0..lanes {
      sums[k] = totals[block * lanes + k] + more[block * lanes + k]
    }

    for k in 0..lanes { totals[block * lanes + k] = sums[k] }
  }
}
