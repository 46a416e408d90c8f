// The window filters over whole rectangles, as a check on src/window.
import parallel
import ./grid { Grid }

// The rows that one core sums at a time. It's fixed, so that any number of cores rounds alike.
const band_height = 128

pub type Window {
  radius: Size,
  chosen: Grid<F32>,  // 1 for a pixel that counts, and 0 for one that doesn't
  shares: Grid<F32>,  // 1 over the count of chosen pixels in each window, or 0 if it has none
}

pub fn Window.new(radius: Size, take chosen: Grid<F32>) -> Window {
  shares = sums(chosen, radius).map(count => if count > 0.0 { 1.0 / count } else { 0.0 })
  Window { radius, chosen, shares }
}

// The mean of the chosen pixels around each pixel, or 0 where there are none.
pub fn Window.mean(self, plane: Grid<F32>) -> Grid<F32> {
  counted = plane.zip(@chosen, (value, chosen) => if chosen > 0.0 { value } else { 0.0 })
  sums(counted, @radius).zip(@shares, (sum, share) => sum * share)
}

// Smooths away differences well under `edge`, and keeps those well over it sharp. This is the
// guided filter of He, Sun and Tang (2010), with the plane as its own guide. It leaves the pixels
// that aren't chosen as they are.
pub fn Window.smooth(self, plane: Grid<F32>, edge: F32) -> Grid<F32> {
  require edge > 0.0

  means = @mean(plane)
  flatness = @mean(plane.map(value => value * value)).zip(means, (square, mean) => {
    variance = max(square - mean * mean, 0.0)
    edge * edge / (variance + edge * edge)
  })

  // Each window pulls its pixels toward its own mean, the harder the flatter it is.
  toward = @mean(flatness.zip(means, (flat, mean) => flat * mean))
  away = @mean(flatness).zip(plane, (flat, value) => flat * value)
  pulls =
    toward.zip(away, (gain, loss) => gain - loss).zip(@chosen, (pull, chosen) => pull * chosen)
  plane.zip(pulls, (value, pull) => value + pull)
}

fn sums(plane: Grid<F32>, radius: Size) -> Grid<F32> {
  bands = parallel.filled_by(plane.height().ceil_div(band_height), band => {
    top = band * band_height
    band_sums(plane, radius, top, min(top + band_height, plane.height()))
  })

  var rows = List<List<F32>>()
  for band in take bands { rows.append(band) }
  Grid { width: plane.width, rows }
}

// Slides the window down, with a running total for each column. Those are F64s, so that a row which
// has left the window leaves no visible rounding behind.
fn band_sums(plane: Grid<F32>, radius: Size, top: Int, bottom: Int) -> List<List<F32>> {
  var columns = List.filled(plane.width, 0.0), rows = List<List<F32>>()
  for y in max(top - radius, 0)..min(top + radius, plane.height()) {
    add_row(edit columns, plane.rows[y], 1.0)
  }

  for y in top..bottom {
    if y + radius < plane.height() { add_row(edit columns, plane.rows[y + radius], 1.0) }
    rows.push(sums_across(columns, radius))
    if y >= radius { add_row(edit columns, plane.rows[y - radius], -1.0) }
  }

  rows
}

fn add_row(edit columns: [F64], row: [F32], sign: F64) {
  require row.size == columns.size

  for x in 0..row.size { columns[x] += sign * F64(row[x]) }
}

// A running total along a row can't be vectorized. So this makes the sums of runs of 1, 2, 4 …
// columns, each from two of the last, and adds up the runs whose lengths make the window's width.
fn sums_across(columns: [F64], radius: Size) -> List<F32> {
  width = 2 * radius + 1
  var runs = List.filled(radius, F32(0))
  for column in columns { runs.push(F32(column)) }
  runs.grow_by(radius, 0.0)

  var totals = List.filled(columns.size, F32(0)), length = 1, covered = 0
  loop {
    if (width & length) != 0 {
      next = runs[covered..covered + totals.size]
      for x in 0..totals.size { totals[x] += next[x] }
      covered += length
      if covered == width { return totals }
    }

    later = runs[length..]
    runs = List.filled_by(later.size, x => runs[x] + later[x])
    length *= 2
  }
}
