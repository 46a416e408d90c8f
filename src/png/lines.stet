// The lines of a PNG file's pixels, kept in the pieces of memory that they were inflated into.
import /src/zlib/inflate { Piece }
import ./diagonal { lanes }

// Each band is unfiltered in this many columns.
const columns = 16

// Narrower columns than this many pixels would cost more to share out than to unfilter.
const min_column = 256

pub type UnknownFilter {}

// Lines are `stride` bytes apart, and the number of a line's filter came just before it.
pub type Lines { stride: Size, bands: List<Band> }

// `count` lines from `start` on, of which the first is line `top` of the picture.
data Band { bytes: List<u8>, start: Size, top: Size, count: Size }

// `pieces` hold whole lines between them, and `step` is how many bytes back the pixel to the left
// is.
pub fn Lines.unfiltered(take pieces: List<Piece>, stride: Size, step: Size) -> Lines {
  var bands = whole_lines(pieces, stride)
  width = step * max((stride / step).ceil_div(columns), min_column)
  count = (stride - 1).ceil_div(width)

  // A byte depends only on those above it and to its left. So the bands can work side by side, as
  // long as each stays a column behind the one above it.
  for turn in 0..count + bands.size - 1 {
    ranges = List.filled_by(bands.size, i => Column.at(turn - i, width, stride - 1, step))
    aboves = List.filled_by(bands.size, i => {
      column = ranges[i] else return List<u8>()
      if i == 0 { return List.filled(column.end - column.start, u8(0)) }
      copy bands[i - 1].line(bands[i - 1].count - 1, stride)[column.start..column.end]
    })

    bands.parallel_each((i, edit band) => {
      if ranges[i] is some(column) { band.unfilter(column, aboves[i], stride, step) }
    })
  }

  Lines { stride, bands }
}

pub fn Lines.of(size: Size, take rows: List<List<u8>>) -> Lines {
  var bands = List<Band>()
  for bytes in take rows {
    bands.push(Band { bytes, start: 0, top: bands.size, count: 1 })
  }

  Lines { stride: size + 1, bands }
}

// Line `y` for claims, which need a value for every `y`.
pub spec fn Lines.at(self, y: Int) -> [u8] {
  opaque
  if 0 <= y <= 1 << 56 and @line(y) returns _ { @line(y) } else { [] }
}

pub fn Lines.line(self, y: Size) -> [u8] {
  band = @bands[@bands.partition_point(band => band.top <= y) - 1]
  band.line(y - band.top, @stride)
}

fn Band.line(self, index: Size, stride: Size) -> [u8] {
  @bytes[@start + index * stride..][..stride - 1]
}

// A line that's split between pieces moves to the first of them.
fn whole_lines(take pieces: List<Piece>, stride: Size) -> List<Band> {
  var bands = List<Band>(), top = 0, missing = 0
  for piece in take pieces {
    moved = min(missing, piece.own().size)
    if edit bands.last() is some(band) { band.bytes.extend(piece.own()[..moved]) }
    missing -= moved

    size = piece.own().size - moved
    if size == 0 { continue }
    count = size.ceil_div(stride)
    bands.push(Band { start: piece.start + moved + 1, bytes: take piece.bytes, top, count })
    top += count
    missing = count * stride - size
  }

  bands
}

// Part of a line. Its first `done` bytes are the pixel to its left, which is already unfiltered.
data Column { start: Size, done: Size, end: Size }

fn Column.at(index: Int, width: Size, line_size: Size, step: Size) -> Column? {
  if index < 0 or index * width >= line_size { return none }
  done = if index == 0 { 0 } else { step }
  Column { start: index * width - done, done, end: min((index + 1) * width, line_size) }
}

fn Band.unfilter(edit self, column: Column, above: [u8], stride: Size, step: Size) {
  edit lines = @bytes[@start - 1..]
  (start, end) = (1 + column.start, 1 + column.end)
  unfilter(lines[0], edit lines[start..end], above, column.done, step)

  var y = 1
  while y < @count {
    // Lines of zeros, as in a mask, are quicker one at a time.
    edit rest = lines[(y - 1) * stride..]
    if step is 3 | 4
        and y + lanes <= @count
        and end - start >= 2 * lanes * step
        and not is_zero(rest[stride..][start + step..end]) {
      unfilter_together(edit rest, column, stride, step)
      y += lanes
    } else {
      unfilter_second(edit rest, column, stride, step)
      y += 1
    }
  }
}

// Unfilters the second of these lines.
fn unfilter_second(edit lines: [u8], column: Column, stride: Size, step: Size) {
  (start, end) = (1 + column.start, 1 + column.end)
  unfilter(
    lines[stride],
    edit lines[stride..][start..end],
    lines[..stride][start..end],
    column.done,
    step,
  )
}

// Unfilters the `lanes` lines after the first, each a pixel behind the one above it. The corners
// that this leaves at either end are done a line at a time.
fn unfilter_together(edit lines: [u8], column: Column, stride: Size, step: Size) {
  head = column.start + (lanes + 1) * step
  count = (column.end - head) / step - 1
  for k in 0..lanes {
    unfilter_second(
      edit lines[k * stride..],
      Column { ..column, end: head - k * step },
      stride,
      step,
    )
  }

  diagonal.unfilter(edit lines, stride, step, 1 + head, count)
  for k in 0..lanes {
    tail = Column { start: head + (count - k - 1) * step, done: step, end: column.end }
    unfilter_second(edit lines[k * stride..], tail, stride, step)
  }
}

simd fn unfilter(filter: u8, edit line: [u8], above: [u8], done: Size, step: Size) {
  require step <= line.size == above.size

  match filter {
    0 => {}
    1 => add_predictions(edit line, above, done, step, (left, _, _) => left)
    2 => for i in done..line.size { line[i] +%= above[i] }
    3 => add_predictions(edit line, above, done, step, (left, up, _) => (left + up) / 2)
    4 => {
      // Most of a mask is like this: with nothing to correct it, the line repeats the one above.
      for i in done..step { line[i] +%= above[i] }
      if line[..step] == above[..step] and is_zero(line[step..]) {
        line.copy_from(above)
      } else {
        add_predictions(edit line, above, step, step, nearest)
      }
    }
    else => fail UnknownFilter {}
  }
}

inline fn is_zero(bytes: [u8]) -> Bool {
  var all: u8 = 0
  for byte in bytes { all |= byte }
  all == 0
}

type Byte = Int where 0 <= it <= 255

// Paeth's predictor, arranged so that little of it waits for `left`.
inline fn nearest(left: Byte, above: Byte, corner: Byte) -> Byte {
  threshold = 3 * corner - above - left
  (low, high) = (min(left, above), max(left, above))
  inner = if high <= threshold { low } else { corner }
  if threshold <= low { high } else { inner }
}

inline fn add_predictions(
  edit line: [u8],
  above: [u8],
  done: Size,
  step: Size,
  predict: fn(Byte, Byte, Byte) -> Byte,
) {
  require step <= line.size == above.size

  for i in done..step { line[i] +%= u8(predict(0, above[i], 0)) }
  match step {
    1 => add_to_pixels<1>(edit line, above, predict)
    3 => add_to_pixels<3>(edit line, above, predict)
    4 => add_to_pixels<4>(edit line, above, predict)
    else => for i in step..line.size {
      line[i] +%= u8(predict(line[i - step], above[i], above[i - step]))
    }
  }
}

// The pixel to the left stays in registers.
inline fn add_to_pixels<step>(edit line: [u8], above: [u8], predict: fn(Byte, Byte, Byte) -> Byte) {
  require step <= line.size == above.size

  var left: [Byte; step] = [0; step], at: Size = step
  for k in 0..step { left[k] = line[k] }
  while at + step <= line.size {
    for k in 0..step {
      left[k] = (predict(left[k], above[at + k], above[at + k - step]) + line[at + k]) & 255
      line[at + k] = u8(left[k])
    }

    at += step
  }
}
