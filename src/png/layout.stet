// The words that claims use for how a template divides a picture. None of this is compiled.
import /src/ranges { Range }
import ./filter { Filter }
import ./line_pair { offsets, offsets_in }
import ./picture { Form }
import ./template { Band, Stencil, Stretch }

// A picture's lines, with the pixels of each that a variant changes, and those that it filters.
pub spec data Layout {
  form: Form,
  lines: List<List<u8>>,
  changes: List<List<Range>>,
  owns: List<List<Range>>,
}

pub spec fn Layout.is_changed(self, x: Int, y: Int) -> Bool {
  ranges.has(@changes.get(y) else [], x)
}

pub spec fn Layout.is_own(self, x: Int, y: Int) -> Bool { ranges.has(@owns.get(y) else [], x) }

// A filter reads the pixels to the left and above, so a variant needs those of its own pixels too.
pub spec fn Layout.is_read(self, x: Int, y: Int) -> Bool {
  @is_own(x, y) or @is_own(x + 1, y) or @is_own(x, y + 1) or @is_own(x + 1, y + 1)
}

// A variant sets only the color of a pixel that it changes, so it still needs any alpha.
pub spec fn Layout.is_kept(self, x: Int, y: Int) -> Bool {
  @is_read(x, y) and (@form.has_alpha or not @is_changed(x, y))
}

// Whether `drawn` has what a variant keeps of line `y`.
pub spec fn Layout.is_restored(self, y: Int, drawn: [u8]) -> Bool {
  every i, byte in drawn {
    if @is_kept(i / @form.pixel_size(), y) { byte == @byte(i, y) }
  }
}

// Whether `drawn` still has each pixel of line `y` that's read and may not change.
pub spec fn Layout.is_undisturbed(self, y: Int, drawn: [u8]) -> Bool {
  every i, byte in drawn {
    x = i / @form.pixel_size()
    if @is_read(x, y) and not @is_changed(x, y) { byte == @byte(i, y) }
  }
}

// Line `y` of the picture, with its changing pixels taken from `drawn`.
pub spec fn Layout.completed(self, y: Int, drawn: [u8]) -> [u8] {
  range_list(0, drawn.size)
    .map(i => if @is_changed(i / @form.pixel_size(), y) { drawn[i] } else { @byte(i, y) })
}

pub spec fn Layout.is_valid(self) -> Bool {
  @lines.size == @form.height
    and @changes.size == @form.height
    and @owns.size == @form.height
    and (every line in @lines { line.size == @form.width * @form.pixel_size() })
    and @shares_no_change()
}

pub spec fn Layout.byte(self, i: Int, y: Int) -> u8 { @lines.get(y)?.get(i) else 0 }

// Whether these lines of a variant differ from the picture's only in the pixels that may change.
pub spec fn Layout.allows(self, lines: [List<u8>]) -> Bool {
  every y, line in lines {
    line.size == @form.width * @form.pixel_size() and every i in 0..line.size {
      @is_changed(i / @form.pixel_size(), y) or line[i] == @byte(i, y)
    }
  }
}

// Whether a variant filters for itself each pixel whose filter reads one that it changes.
pub spec fn Layout.shares_no_change(self) -> Bool {
  every y in 0..@form.height {
    every x in 0..@form.width {
      if @is_changed(x, y)
          or @is_changed(x - 1, y)
          or @is_changed(x, y - 1)
          or @is_changed(x - 1, y - 1) {
        @is_own(x, y)
      }
    }
  }
}

// Whether `stencil` has all that a variant reads of line `y`, apart from the colors that it sets.
pub spec fn Layout.is_stencil(self, y: Int, stencil: Stencil) -> Bool {
  @owns.get(y) == stencil.own
    and ranges.fit(stencil.own, @form.width)
    and stencil.bytes == bytes_in(@lines.get(y) else [], stencil.kept, @form.pixel_size())
    and every x in 0..@form.width {
      if @is_kept(x, y) { ranges.has(stencil.kept, x) }
    }
}

pub spec fn bytes_in(line: [u8], pixels: [Range], step: Int) -> [u8] {
  pixels.flat_map(
    range => range_list(range.start * step, range.end * step).map(i => line.get(i) else 0)
  )
}

// Byte `at` of line `y`, once that's filtered.
pub spec data Place { y: Int, at: Int }

pub spec fn places(y: Int, wanted: [Int]) -> [Place] { wanted.map(at => Place { y, at }) }

// Every byte of these lines, once and in order.
pub spec fn Layout.all_places(self, top: Int, bottom: Int) -> [Place] {
  range_list(top, bottom).flat_map(y => places(y, offsets(0, @form.width, @form.pixel_size())))
}

pub spec fn Layout.own_places(self, top: Int, bottom: Int) -> [Place] {
  range_list(top, bottom)
    .flat_map(y => places(y, offsets_in(@owns.get(y) else [], @form.pixel_size())))
}

pub spec fn Layout.is_shared(self, place: Place) -> Bool {
  0 <= place.at and not @is_own(max(place.at - 1, 0) / @form.pixel_size(), place.y)
}

// This byte of a picture that has these lines.
pub spec fn filtered_at(chosen: Filter, step: Int, lines: [List<u8>], place: Place) -> u8 {
  chosen.byte(lines.get(place.y) else [], lines.get(place.y - 1) else [], step, place.at)
}

pub spec fn filtered(chosen: Filter, step: Int, lines: [List<u8>], wanted: [Place]) -> [u8] {
  wanted.map(place => filtered_at(chosen, step, lines, place))
}

pub spec fn Layout.filtered_band(self, band: Band, lines: [List<u8>]) -> [u8] {
  filtered(
    band.filter,
    @form.pixel_size(),
    lines,
    @all_places(band.top, band.top + band.stencils.size),
  )
}

// Which bytes a stretch stands for: some shared ones, and then some of a variant's own.
pub spec data Extent { shared: List<Place> = [], own: List<Place> = [] }

pub spec fn in_order(extents: [Extent]) -> [Place] {
  extents.flat_map(extent => extent.shared + extent.own)
}

pub spec fn all_shared(extents: [Extent]) -> [Place] { extents.flat_map(extent => extent.shared) }
pub spec fn all_own(extents: [Extent]) -> [Place] { extents.flat_map(extent => extent.own) }

pub spec fn Layout.is_band(self, band: Band) -> Bool {
  opaque

  (every i, stencil in band.stencils { @is_stencil(band.top + i, stencil) }) and @is_divided(band)
}

// Whether the shared and the own stretches, taken in turn, have each byte of the band's lines
// exactly once, and in order.
pub spec fn Layout.is_divided(self, band: Band) -> Bool {
  bottom = band.top + band.stencils.size
  in_order(band.extents) == @all_places(band.top, bottom)
    and all_own(band.extents) == @own_places(band.top, bottom)
    and (every place in all_shared(band.extents) { @is_shared(place) })
    and are_stretches(band.stretches, band.extents, band.filter, @form.pixel_size(), @lines)
}

pub spec fn are_stretches(
  stretches: [Stretch],
  extents: [Extent],
  chosen: Filter,
  step: Int,
  lines: [List<u8>],
) -> Bool {
  stretches.size == extents.size and every i, stretch in stretches {
    stretch.own_size == extents[i].own.size
      and stretch.bytes == filtered(chosen, step, lines, extents[i].shared)
  }
}

// How many lines come before band `index`.
pub spec fn lines_before(bands: [Band], index: Int) -> Int {
  band = bands.get(index - 1) else return 0
  band.top + band.stencils.size
}

// Whether each of a picture's lines is in just one of the bands, and they're in order.
pub spec fn covers(bands: [Band], height: Int) -> Bool {
  lines_before(bands, bands.size) == height
    and every i, band in bands { band.top == lines_before(bands, i) }
}

// A band's bytes in the order that a file has them, given a variant's own.
pub spec fn woven(stretches: [Stretch], own: [u8]) -> [u8] {
  last = stretches.last() else return []
  earlier = stretches[..stretches.size - 1]
  start = earlier.sum(stretch => stretch.own_size)
  woven(earlier, own) + last.bytes + (own.slice(start, start + last.own_size) else [])
}

// A variant's own bytes and the shared ones add up to its whole lines, filtered.
pub proof fn sharing_loses_nothing(plan: Layout, band: Band, lines: [List<u8>]) {
  spec (step, bottom) = (plan.form.pixel_size(), band.top + band.stencils.size)

  require plan.is_valid(), plan.is_divided(band), plan.allows(lines)
  require bottom <= lines.size <= plan.form.height

  claim woven(band.stretches, filtered(band.filter, step, lines, plan.own_places(band.top, bottom)))
    == plan.filtered_band(band, lines)

  prove every place in all_shared(band.extents) { in_order(band.extents).has(place) }
  prove every place in plan.all_places(band.top, bottom) {
    0 <= place.y < bottom and place.at < line_pair.offset(plan.form.width, step)
  }

  prove every place in all_shared(band.extents) {
    filtered_at(band.filter, step, lines, place)
      == filtered_at(band.filter, step, plan.lines, place)
  } by {
    shared_byte_is_the_same(plan, band.filter, lines, place)
  }

  weaves_in_order(band.stretches, band.extents, band.filter, step, lines, band.stretches.size)
}

proof fn shared_byte_is_the_same(plan: Layout, chosen: Filter, lines: [List<u8>], place: Place) {
  spec step = plan.form.pixel_size()

  require plan.is_valid(), plan.allows(lines), plan.is_shared(place)
  require 0 <= place.y < lines.size <= plan.form.height,
    place.at < line_pair.offset(plan.form.width, step)

  claim filtered_at(chosen, step, lines, place) == filtered_at(chosen, step, plan.lines, place)
}

proof fn weaves_in_order(
  stretches: [Stretch],
  extents: [Extent],
  chosen: Filter,
  step: Int,
  lines: [List<u8>],
  count: Int,
) {
  require are_stretches(stretches, extents, chosen, step, lines), 0 <= count <= stretches.size

  claim stretches[..count].sum(stretch => stretch.own_size) == all_own(extents[..count]).size
  claim woven(stretches[..count], filtered(chosen, step, lines, all_own(extents)))
    == filtered(chosen, step, lines, in_order(extents[..count]))

  if count > 0 {
    weaves_in_order(stretches, extents, chosen, step, lines, count - 1)
    prove all_own(extents)
      == all_own(extents[..count - 1]) + extents[count - 1].own + all_own(extents[count..])
  }
}
