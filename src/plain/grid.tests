// A whole rectangle of values, as the tests and the plain versions keep their pictures and layers.
// The program keeps only the masked pixels, in a `region`.
import parallel

pub data Grid<T> { width: Size, rows: List<List<T>> } where every row in rows { row.size == width }

pub inline fn Grid.height(self) -> Size { @rows.size }

pub inline fn Grid.at<T: Plain>(self, x: Int, y: Int) -> T { @rows[y][x] }

pub fn Grid.is_size_of<T, U>(self, other: Grid<U>) -> Bool {
  @width == other.width and @height() == other.height()
}

pub inline fn from_rows<T>(width: Size, height: Size, row: pure fn(Int) -> List<T>) -> Grid<T> {
  Grid { width, rows: parallel.filled_by(height, row) }
}

// Calls `value(x, y)` for each place.
pub inline fn filled_by<T>(width: Size, height: Size, value: pure fn(Int, Int) -> T) -> Grid<T> {
  from_rows(width, height, y => List.filled_by(width, x => value(x, y)))
}

pub fn Grid.map<T: Plain, U: Plain>(self, f: pure fn(T) -> U) -> Grid<U> {
  @zip(self, (value, _) => f(value))
}

pub fn Grid.zip<T: Plain, U: Plain, V: Plain>(
  self,
  other: Grid<U>,
  f: pure fn(T, U) -> V,
) -> Grid<V> {
  require @is_size_of(other)

  from_rows(@width, @height(), y => zip_rows(@rows[y], other.rows[y], f))
}

simd fn zip_rows<T: Plain, U: Plain, V: Plain>(
  first: [T],
  second: [U],
  f: fn(T, U) -> V,
) -> List<V> {
  require first.size == second.size

  List.filled_by(first.size, x => f(first[x], second[x]))
}
