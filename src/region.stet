// The masked pixels of a rectangle. A value for each of them is kept in packed rows, which skip the
// other pixels, so no time or memory goes to what's outside the mask.
import parallel

// A packed row is padded to a multiple of this, so that a vector loop has nothing left over.
pub const row_unit = 64

// Masked pixels side by side, whose values begin at `at` in a packed row.
pub data Span { left: Size, right: Size, at: Size }

pub inline fn Span.size(self) -> Size { @right - @left }

pub spec fn Span.has(self, x: Int) -> Bool { @left <= x < @right }

// `coverage` is packed, and is 0 only in its padding.
pub type Row { pub readonly spans: List<Span>, pub readonly coverage: List<u8> }
  claim every span in @spans {
    span.left < span.right and span.at + span.right - span.left <= @coverage.size
  }
  claim every span in @spans {
    every at in span.at..span.at + span.right - span.left { @coverage.get(at) != 0 }
  }
  // The spans are in order, and no two share a pixel or a place in the packed row.
  claim every j in 0..@spans.size {
    every i in 0..j { @spans[i].is_before(@spans[j]) }
  }

pub spec fn Span.is_before(self, other: Span) -> Bool {
  @right < other.left and @at + @right - @left <= other.at
}

pub data Region { width: Size, rows: List<Row> }

pub type Packed<T> = List<List<T>>
pub type Plane = Packed<F32>

pub inline fn Region.height(self) -> Size { @rows.size }

pub spec fn Row.has(self, x: Int) -> Bool {
  any span in @spans { span.has(x) }
}

pub spec fn Row.fits(self, width: Int) -> Bool {
  every span in @spans { span.right <= width }
}

// Where pixel `x` is in a packed row, or -1 if it isn't masked.
pub spec fn Row.place(self, x: Int) -> Int {
  opaque

  claim every span in @spans {
    if span.has(x) { result == span.at + x - span.left }
  }

  claim if @has(x) { 0 <= result < @coverage.size } else { result == -1 }

  i = @spans.find_where(span => span.has(x)) else return -1
  @spans[i].at + x - @spans[i].left
}

pub spec fn Row.coverage_at(self, x: Int) -> u8 {
  if @has(x) { @coverage[@place(x)] } else { 0 }
}

pub simd fn Row.of(coverage: [u8]) -> Row {
  // Its spans hold just the pixels that have some coverage, and each keeps its own.
  claim result.fits(coverage.size)
  claim every x in 0..coverage.size { result.has(x) == (coverage[x] > 0) }
  claim every x in 0..coverage.size { result.coverage_at(x) == coverage[x] }

  var spans = List<Span>(), packed = List<u8>(), done = 0
  while coverage[done..].find_where(c => c > 0) is some(gap) {
    invariant every span in spans {
      span.left < span.right <= done and span.at + span.right - span.left <= packed.size
    }

    invariant spans.is_empty() or done == coverage.size or coverage[done] == 0

    invariant every span in spans {
      every x in span.left..span.right { packed[span.at + x - span.left] == coverage[x] }
    }

    left = done + gap
    done = left + coverage[left..].find_or_end(0)
    spans.push(Span { left, right: done, at: packed.size })
    packed.extend(coverage[left..done])
  }

  packed.grow_to(packed.size.round_up(row_unit), 0)
  packed.shrink_to_fit()
  Row { spans, coverage: packed }
}

// Counts the pixels from `left`.
pub fn Row.shift(edit self, left: Size) {
  claim @is_shifted(old self, left)

  for edit span in @spans {
    span = Span { left: span.left - left, right: span.right - left, at: span.at }
  }
}

pub spec fn Row.is_shifted(self, from: Row, left: Int) -> Bool {
  @coverage == from.coverage and @spans.size == from.spans.size and every i, span in @spans {
    span.left == from.spans[i].left - left
      and span.right == from.spans[i].right - left
      and span.at == from.spans[i].at
  }
}

pub inline fn Row.unpack<T: Plain>(self, packed: [T], width: Size, outside: T) -> List<T> {
  claim result.size == width
  claim every x in 0..width {
    if @has(x) {
      identical(some(result[x]), packed.get(@place(x)))
    } else {
      identical(result[x], outside)
    }
  }

  var whole = List.filled(width, outside)
  for span in @spans {
    whole[span.left..span.right].copy_from(packed[span.at..][..span.size()])
  }

  whole
}

pub inline fn Region.map_rows<T>(self, row: pure fn(Int) -> T) -> List<T> {
  parallel.filled_by(@height(), row)
}

pub fn unzip<A, B>(take pairs: List<(A, B)>) -> (List<A>, List<B>) {
  var firsts = List<A>(), seconds = List<B>()
  for (first, second) in take pairs {
    firsts.push(first)
    seconds.push(second)
  }

  (firsts, seconds)
}
