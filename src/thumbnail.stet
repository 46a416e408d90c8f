// A small view of the swatch and what's just around it, for the contact sheet. It's made from a
// variant's rows as they go by, and the cells that have no masked pixel are only worked out once.
import parallel
import ./color { Levels, Pixel, Rgb }
import ./mask { Bounds }
import ./png/lines { Lines }
import ./png/picture { Form, Picture }
import ./region { Region, Span }

const max_side = 360

// A thumbnail's pixel averages at most this many of the photo's each way, so its cost is bounded.
const max_taps = 4

// `base` has the cells that no variant changes, and `scans` are in the order of their rows.
pub type ThumbnailPlan { width: Size, base: List<List<Pixel>>, taps: Size, scans: List<Scan> }

// What one row of the photo adds to some cells of a row of the thumbnail.
data Scan {
  y: Int,  // in the swatch, which it may be above or below
  row: Size,
  columns: List<Size>,
  taps: List<Tap>,  // side by side, for each column
  is_last: Bool,    // for this row of the thumbnail
}

// A pixel of the photo, with its place in a packed row if it's masked.
data Tap { pixel: Pixel, at: u32 }

const unmasked = u32.max_value()

pub fn ThumbnailPlan.new(photo: Picture, swatch: Bounds, area: Region) -> ThumbnailPlan {
  margin = max(swatch.right - swatch.left, swatch.bottom - swatch.top) / 16
  (left, right) = (max(swatch.left - margin, 0), min(swatch.right + margin, photo.form.width))
  (top, bottom) = (max(swatch.top - margin, 0), min(swatch.bottom + margin, photo.form.height))
  scale = max(right - left, bottom - top).ceil_div(max_side)
  taps = min(scale, max_taps)
  (xs, ys) = (tap_places(left, right, scale, taps), tap_places(top, bottom, scale, taps))

  (rows, scans) = region.unzip(parallel.filled_by(ys.size / taps, row => {
    whole = List.filled_by(taps, down => {
      y = ys[row * taps + down]
      spans = area.rows.get(y - swatch.top)?.spans else []
      line = photo.lines.line(y)
      Scan {
        y: y - swatch.top,
        row,
        columns: List.filled_by(xs.size / taps, column => column),
        taps: taps_in(xs, spans, swatch.left, x => photo.form.pixel(line, x)),
        is_last: down == taps - 1,
      }
    })

    (unchanged_row(whole), changing_part(whole))
  }))

  ThumbnailPlan { width: xs.size / taps, base: rows, taps, scans: scans.flatten() }
}

// The taps of each cell in turn, along one side.
fn tap_places(start: Size, end: Size, scale: Size, taps: Size) -> List<Size> {
  List.filled_by((end - start).ceil_div(scale) * taps, i => {
    cell = start + i / taps * scale
    cell + min(scale, end - cell) * (i % taps) / taps
  })
}

fn taps_in(xs: [Size], spans: [Span], left: Size, pixel_at: fn(Size) -> Pixel) -> List<Tap> {
  var next = 0
  xs.map(x => {
    while next < spans.size and left + spans[next].right <= x { next += 1 }
    if spans.get(next) is some(span) and left + span.left <= x {
      Tap { pixel: pixel_at(x), at: u32(span.at + x - left - span.left) }
    } else {
      Tap { pixel: pixel_at(x), at: unmasked }
    }
  })
}

fn unchanged_row(scans: [Scan]) -> List<Pixel> {
  var totals = List.filled(scans[0].columns.size, black)
  for scan in scans { add_taps(edit totals, scan.taps, scans.size, Levels {}) }
  means(totals, scans.size)
}

fn changing_part(scans: [Scan]) -> List<Scan> {
  columns = scans[0].columns.filter(column => {
    scans.any(scan => scan.taps.chunk(column, scans.size).any(tap => tap.at != unmasked))
  })

  scans.map(scan => {
    var taps = List<Tap>()
    for column in columns { taps.extend(scan.taps.chunk(column, scans.size)) }
    Scan { y: scan.y, row: scan.row, columns, taps, is_last: scan.is_last }
  })
}

const black = Rgb { red: 0.0, green: 0.0, blue: 0.0 }

// Transparent pixels count as the sheet's white.
inline fn add_taps(edit totals: [Rgb], taps: [Tap], count: Size, levels: Levels) {
  (red, green, blue) =
    (levels.red[..], levels.green[..levels.red.size], levels.blue[..levels.red.size])
  for column, edit cell in totals {
    var total = cell
    cell_taps = taps.chunk(column, count)
    for i in 0..count {
      tap = cell_taps[i]
      rgb = if tap.at < red.size {
        Rgb.of_bytes(red[tap.at], green[tap.at], blue[tap.at])
      } else {
        Rgb.of(tap.pixel)
      }

      if tap.pixel >= color.alpha_bits {
        total = total.zip(rgb, (sum, light) => sum + light)
      } else {
        alpha = F32(tap.pixel >> 24) / 255.0
        total = total.zip(rgb, (sum, light) => sum + alpha * light + (1.0 - alpha))
      }
    }

    cell = total
  }
}

simd fn means(totals: [Rgb], taps: Size) -> List<Pixel> {
  totals.map(total => total.map(sum => sum / F32(taps * taps)).pixel())
}

// `totals` are for the cells of the row that's under way, and `changed` has those of earlier rows.
pub type Thumbnail {
  plan: read ThumbnailPlan,
  done: Size = 0,
  totals: List<Rgb> = [],
  changed: List<Pixel> = [],
  pub readonly rows: ProofOnly<List<Levels>> = proof_only([]),  // those that have been added
}

pub fn ThumbnailPlan.start(self) -> Thumbnail { Thumbnail { plan: self } }

// Each row of the swatch has to be added, in order.
pub fn Thumbnail.add(edit self, y: Int, levels: Levels) {
  proved require y == @rows.size

  claim @rows == old @rows + [levels]

  @scan_to(y, levels)
  @rows = proof_only(@rows + [levels])
}

fn Thumbnail.scan_to(edit self, y: Int, levels: Levels) {
  while @plan.scans.get(@done) is some(scan) and scan.y <= y {
    @totals.grow_to(scan.columns.size, black)

    // A constant count unrolls the loop.
    if @plan.taps == max_taps {
      add_taps(edit @totals, scan.taps, max_taps, levels)
    } else {
      add_taps(edit @totals, scan.taps, @plan.taps, levels)
    }

    if scan.is_last {
      @changed.extend(means(@totals, @plan.taps))
      @totals.clear()
    }

    @done += 1
  }
}

pub fn Thumbnail.finish(take self) -> Picture {
  @scan_to(Int.max_value(), Levels {})
  var rows = copy @plan.base, next = 0
  for scan in @plan.scans {
    if not scan.is_last { continue }
    for i, column in scan.columns { rows[scan.row][column] = @changed[next + i] }
    next += scan.columns.size
  }

  form = Form { width: @plan.width, height: rows.size }
  Picture { form, lines: Lines.of(form.line_size(), rows.map(row => bytes_of(row))) }
}

simd fn bytes_of(row: [Pixel]) -> List<u8> {
  var bytes = List.filled(3 * row.size, u8(0))
  for x, pixel in row {
    for channel in 0..3 { bytes[3 * x + channel] = u8.wrap(pixel >> (8 * channel)) }
  }

  bytes
}
