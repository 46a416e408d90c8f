// Filters parts of a picture's lines, from the top down.
import /src/ranges { Range }
import ./filter { Filter, slack }
import ./picture { Form }

// A line and the one above it. Each begins with a pixel of zeros, as filters expect.
pub type LinePair { pub readonly step: Size, size: Size, lower: List<u8>, upper: List<u8> }
  claim @lower.size == @upper.size == @step + @size + slack
  claim every i in 0..@step { @lower[i] == 0 and @upper[i] == 0 }

pub fn LinePair.new(form: Form) -> LinePair {
  claim result.is_for(form) and every byte in result.above() { byte == 0 }

  blank = List.filled(form.pixel_size() + form.line_size() + slack, u8(0))
  LinePair { step: form.pixel_size(), size: form.line_size(), lower: blank, upper: blank }
}

pub spec fn LinePair.is_for(self, form: Form) -> Bool {
  @step == form.pixel_size() and @size == form.width * form.pixel_size()
}

pub fn LinePair.line(self) -> edit [u8] { @lower[@step..][..@size] }

pub spec fn LinePair.above(self) -> [u8] { @upper[@step..][..@size] }

// The new line has whatever was left in it.
pub fn LinePair.advance(edit self) {
  claim @above() == (old self).line()

  swap(edit @lower, edit @upper)
}

pub fn LinePair.best_filter(self) -> Filter { filter.best_for(@lower, @upper, @step, @size) }

// Where pixel `x` begins in a filtered line. The filter's number goes with the first pixel.
pub spec fn offset(x: Int, step: Int) -> Int {
  if x == 0 { 0 } else { 1 + x * step }
}

pub spec fn offsets(start: Int, end: Int, step: Int) -> [Int] {
  range_list(offset(start, step), offset(end, step))
}

// Which bytes of a filtered line these pixels have.
pub spec fn offsets_in(pixels: [Range], step: Int) -> [Int] {
  pixels.flat_map(range => offsets(range.start, range.end, step))
}

pub spec fn LinePair.filtered(self, chosen: Filter, wanted: [Int]) -> [u8] {
  wanted.map(at => chosen.byte(@line(), @above(), @step, at))
}

// Adds these pixels after the first `size` bytes of `out`.
pub fn LinePair.filter(self, chosen: Filter, pixels: [Range], edit out: [u8], edit size: Size) {
  require size <= out.size

  claim size <= out.size
  claim out[..size] == (old out)[..old size] + @filtered(chosen, offsets_in(pixels, @step))

  for range in pixels {
    invariant size <= out.size

    if range.start < range.end { @filter_range(chosen, range, edit out, edit size) }
  }
}

fn LinePair.filter_range(self, chosen: Filter, pixels: Range, edit out: [u8], edit size: Size) {
  require pixels.start < pixels.end, pixels.end * @step <= @size

  claim old size <= size <= out.size
  claim out[..size]
    == (old out)[..old size] + @filtered(chosen, offsets(pixels.start, pixels.end, @step))

  if pixels.start == 0 {
    out[size] = chosen.number
    size += 1
  }

  (start, count) = (pixels.start * @step, pixels.size() * @step)
  chosen.apply(@lower[start..], @upper[start..], @step, count, edit out[size..])

  size += count
}
