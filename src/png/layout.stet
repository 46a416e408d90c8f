// The words that claims use for how a template divides a picture. None of this is compiled.
import /src/ranges { Range }
import ./filter { Filter }
import ./line_pair { offsets, offsets_in }
import ./picture { Form }
import ./template { Band, Row, Stretch }

// A picture's lines, with the pixels of each that a variant changes, and those that it filters.
pub spec data Layout {
  form: Form,
  lines: List<List<u8>>,
  changes: List<List<Range>>,
  owns: List<List<Range>>,
}

pub spec fn Layout.is_changed(self, x: Int, y: Int) -> Bool {
  ranges.has(@changes.get(y) else [], x)
}

pub spec fn Layout.is_own(self, x: Int, y: Int) -> Bool { ranges.has(@owns.get(y) else [], x) }

// A filter reads the pixels to the left and above, so a variant needs those of its own pixels too.
pub spec fn Layout.is_read(self, x: Int, y: Int) -> Bool {
  @is_own(x, y) or @is_own(x + 1, y) or @is_own(x, y + 1) or @is_own(x + 1, y + 1)
}

// Whether a variant filters for itself each pixel whose filter reads one that it changes.
pub spec fn Layout.shares_no_change(self) -> Bool {
  every y in 0..@form.height {
    every x in 0..@form.width {
      if @is_changed(x, y)
          or @is_changed(x - 1, y)
          or @is_changed(x, y - 1)
          or @is_changed(x - 1, y - 1) {
        @is_own(x, y)
      }
    }
  }
}

// Whether `row` has all that a variant reads of line `y`, apart from the colors that it sets.
pub spec fn Layout.is_row(self, y: Int, row: Row) -> Bool {
  @owns.get(y) == row.own
    and ranges.fit(row.own, @form.width)
    and row.bytes == bytes_in(@lines.get(y) else [], row.kept, @form.pixel_size())
    and every x in 0..@form.width {
      if @is_read(x, y) and (@form.has_alpha or not @is_changed(x, y)) { ranges.has(row.kept, x) }
    }
}

pub spec fn bytes_in(line: [u8], pixels: [Range], step: Int) -> [u8] {
  pixels.flat_map(
    range => range_list(range.start * step, range.end * step).map(i => line.get(i) else 0)
  )
}

// Byte `at` of line `y`, once that's filtered.
pub spec data Place { y: Int, at: Int }

pub spec fn places(y: Int, wanted: [Int]) -> [Place] { wanted.map(at => Place { y, at }) }

// Every byte of these lines, once and in order.
pub spec fn Layout.all_places(self, top: Int, bottom: Int) -> [Place] {
  range_list(top, bottom).flat_map(y => places(y, offsets(0, @form.width, @form.pixel_size())))
}

pub spec fn Layout.own_places(self, top: Int, bottom: Int) -> [Place] {
  range_list(top, bottom)
    .flat_map(y => places(y, offsets_in(@owns.get(y) else [], @form.pixel_size())))
}

pub spec fn Layout.is_shared(self, place: Place) -> Bool {
  0 <= place.at and not @is_own(max(place.at - 1, 0) / @form.pixel_size(), place.y)
}

// These bytes of a picture that has these lines.
pub spec fn filtered(chosen: Filter, step: Int, lines: [List<u8>], wanted: [Place]) -> [u8] {
  wanted.map(
    place => chosen.byte(lines.get(place.y) else [], lines.get(place.y - 1) else [], step, place.at)
  )
}

// Which bytes a stretch stands for: some shared ones, and then some of a variant's own.
pub spec data Extent { shared: List<Place> = [], own: List<Place> = [] }

pub spec fn in_order(extents: [Extent]) -> [Place] {
  extents.flat_map(extent => extent.shared + extent.own)
}

pub spec fn all_shared(extents: [Extent]) -> [Place] { extents.flat_map(extent => extent.shared) }
pub spec fn all_own(extents: [Extent]) -> [Place] { extents.flat_map(extent => extent.own) }

pub spec fn Layout.is_band(self, band: Band) -> Bool {
  opaque

  (every i, row in band.rows { @is_row(band.top + i, row) }) and @is_divided(band)
}

// Whether the shared and the own stretches, taken in turn, have each byte of the band's lines
// exactly once, and in order.
pub spec fn Layout.is_divided(self, band: Band) -> Bool {
  bottom = band.top + band.rows.size
  in_order(band.extents) == @all_places(band.top, bottom)
    and all_own(band.extents) == @own_places(band.top, bottom)
    and (every place in all_shared(band.extents) { @is_shared(place) })
    and are_stretches(band.stretches, band.extents, band.filter, @form.pixel_size(), @lines)
}

pub spec fn are_stretches(
  stretches: [Stretch],
  extents: [Extent],
  chosen: Filter,
  step: Int,
  lines: [List<u8>],
) -> Bool {
  stretches.size == extents.size and every i, stretch in stretches {
    stretch.own_size == extents[i].own.size
      and stretch.bytes == filtered(chosen, step, lines, extents[i].shared)
  }
}

// How many lines come before band `index`.
pub spec fn lines_before(bands: [Band], index: Int) -> Int {
  band = bands.get(index - 1) else return 0
  band.top + band.rows.size
}

// Whether each of a picture's lines is in just one of the bands, and they're in order.
pub spec fn covers(bands: [Band], height: Int) -> Bool {
  lines_before(bands, bands.size) == height
    and every i, band in bands { band.top == lines_before(bands, i) }
}
