// The words that claims use for how a template divides a picture. None of this is compiled.
import /src/ranges { Range }
import ./picture { Form }
import ./template { Band, Row }

// A picture's lines, with the pixels of each that a variant changes, and those that it filters.
pub spec data Layout {
  form: Form,
  lines: List<List<u8>>,
  changes: List<List<Range>>,
  owns: List<List<Range>>,
}

pub spec fn Layout.is_changed(self, x: Int, y: Int) -> Bool {
  ranges.has(@changes.get(y) else [], x)
}

pub spec fn Layout.is_own(self, x: Int, y: Int) -> Bool { ranges.has(@owns.get(y) else [], x) }

// A filter reads the pixels to the left and above, so a variant needs those of its own pixels too.
pub spec fn Layout.is_read(self, x: Int, y: Int) -> Bool {
  @is_own(x, y) or @is_own(x + 1, y) or @is_own(x, y + 1) or @is_own(x + 1, y + 1)
}

// Whether a variant filters for itself each pixel whose filter reads one that it changes.
pub spec fn Layout.shares_no_change(self) -> Bool {
  every y in 0..@form.height {
    every x in 0..@form.width {
      if @is_changed(x, y)
          or @is_changed(x - 1, y)
          or @is_changed(x, y - 1)
          or @is_changed(x - 1, y - 1) {
        @is_own(x, y)
      }
    }
  }
}

// Whether `row` has all that a variant reads of line `y`, apart from the colors that it sets.
pub spec fn Layout.is_row(self, y: Int, row: Row) -> Bool {
  @owns.get(y) == row.own
    and ranges.fit(row.own, @form.width)
    and row.bytes == bytes_in(@lines.get(y) else [], row.kept, @form.pixel_size())
    and every x in 0..@form.width {
      if @is_read(x, y) and (@form.has_alpha or not @is_changed(x, y)) { ranges.has(row.kept, x) }
    }
}

pub spec fn bytes_in(line: [u8], pixels: [Range], step: Int) -> [u8] {
  pixels.flat_map(
    range => range_list(range.start * step, range.end * step).map(i => line.get(i) else 0)
  )
}

pub spec fn Layout.is_band(self, band: Band) -> Bool {
  every i, row in band.rows { @is_row(band.top + i, row) }
}

// How many lines come before band `index`.
pub spec fn lines_before(bands: [Band], index: Int) -> Int {
  band = bands.get(index - 1) else return 0
  band.top + band.rows.size
}

// Whether each of a picture's lines is in just one of the bands, and they're in order.
pub spec fn covers(bands: [Band], height: Int) -> Bool {
  lines_before(bands, bands.size) == height
    and every i, band in bands { band.top == lines_before(bands, i) }
}
