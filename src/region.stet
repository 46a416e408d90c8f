// The masked pixels of a rectangle. A value for each of them is kept in packed rows, which skip the
// other pixels, so no time or memory goes to what's outside the mask.
import parallel
import ./grid { Grid }

// A packed row is padded to a multiple of this, so that a vector loop has nothing left over.
pub const row_unit = 64

// Masked pixels side by side, whose values begin at `at` in a packed row.
pub data Span { left: Size, right: Size, at: Size }

pub inline fn Span.size(self) -> Size { @right - @left }

// `coverage` is packed, and is 0 only in its padding.
pub data Row { spans: List<Span>, coverage: List<u8> }

pub data Region { width: Size, rows: List<Row> }

pub type Packed<T> = List<List<T>>
pub type Plane = Packed<F32>

pub inline fn Region.height(self) -> Size { @rows.size }

pub spec fn Row.has(self, x: Int) -> Bool { @spans.any(span => span.left <= x < span.right) }

pub simd fn Row.of(coverage: [u8]) -> Row {
  // Its spans hold just the pixels that have some coverage.
  claim every x in 0..coverage.size { result.has(x) == (coverage[x] > 0) }

  var spans = List<Span>(), packed = List<u8>(), done = 0
  while coverage[done..].find_where(c => c > 0) is some(gap) {
    invariant every span in spans { span.right <= done }

    left = done + gap
    done = left + coverage[left..].find_or_end(0)
    spans.push(Span { left, right: done, at: packed.size })
    packed.extend(coverage[left..done])
  }

  packed.grow_to(packed.size.round_up(row_unit), 0)
  packed.shrink_to_fit()
  Row { spans, coverage: packed }
}

// Takes the masked pixels out of a whole row.
pub inline fn Row.pack<T: Plain>(self, whole: [T], padding: T) -> List<T> {
  var packed = List<T>()
  packed.reserve_exact(@coverage.size)
  for span in @spans { packed.extend(whole[span.left..span.right]) }
  packed.grow_to(@coverage.size, padding)
  packed
}

pub inline fn Row.unpack<T: Plain>(self, packed: [T], width: Size, outside: T) -> List<T> {
  var whole = List.filled(width, outside)
  for span in @spans {
    whole[span.left..span.right].copy_from(packed[span.at..][..span.size()])
  }

  whole
}

pub fn Region.unpack<T: Plain>(self, packed: [List<T>], outside: T) -> Grid<T> {
  grid.from_rows(@width, @height(), y => @rows[y].unpack(packed[y], @width, outside))
}

pub inline fn Region.map_rows<T>(self, row: pure fn(Int) -> T) -> List<T> {
  parallel.filled_by(@height(), row)
}

pub fn unzip<A, B>(take pairs: List<(A, B)>) -> (List<A>, List<B>) {
  var firsts = List<A>(), seconds = List<B>()
  for (first, second) in take pairs {
    firsts.push(first)
    seconds.push(second)
  }

  (firsts, seconds)
}
