// What a picture's variants have in common as PNG files. All that can't change is filtered and
// compressed once, even the stretches of a line beside and between the pixels that can.
part proofs/template

import parallel
import /src/ranges { Range }
import /src/zlib/adler { Checksum }
import /src/zlib/deflate { Coder }
import ./division { Division, Sizes, shared_before }
import ./filter { Filter, slack }
import ./layout { Extent, Layout, all_own, all_shared, filtered, in_order }
import ./line_pair { LinePair }
import ./picture { Form, Picture }

// - `gap`: a stretch is shared if it has this many, since each takes about 60 to begin and end.
// - `own`, `band`: a band ends once it has this many of a variant's own, or this many in all. So
//   it's made within a core's cache.
pub data ByteCounts { gap: Size = 1024, own: Size = 96 * 1024, band: Size = 512 * 1024 }

// `head` is all that comes before the first band.
pub type Template {
  pub readonly form: Form,
  pub readonly head: List<u8>,
  pub readonly bands: List<Band>,
  pub readonly layout: ProofOnly<Layout>,
}
  claim @layout.form == @form and @layout.is_valid()
  claim layout.covers(@bands, @form.height)
  claim every band in @bands { @layout.is_band(band) }

pub data Band {
  top: Size,
  filter: Filter,
  stencils: List<Stencil>,  // for each of its lines
  chunks: List<u8>,         // the shared stretches, each as a whole IDAT chunk
  stretches: List<Stretch>,
  extents: ProofOnly<List<Extent>>,  // for each stretch
}

// What a variant needs to draw one line. `own` are the pixels that it filters itself, with the
// filter's number if they start the line. `kept` are the pixels that it needs from the picture for
// that, and `bytes` are theirs.
pub data Stencil { own: List<Range>, kept: List<Range>, bytes: List<u8> }

// A shared stretch, which may be empty, and the size of the variant's own that follows it. `bytes`
// are what its chunk was compressed from.
pub data Stretch { chunk_end: Size, checksum: Checksum, own_size: Size, bytes: ProofOnly<List<u8>> }

// `changes` has the pixels of each line whose colors a variant sets.
pub fn Template.new(
  base: Picture,
  changes: [List<Range>],
  counts: ByteCounts = ByteCounts {},
) -> Template {
  require changes.size == base.form.height
  require every y in 0..base.form.height { base.lines.line(y).size == base.form.line_size() }
  proved require every row in changes { ranges.fit(row, base.form.width) }

  claim result.form == base.form
  claim result.layout.lines == base.all_lines() and result.layout.changes == changes

  form = base.form
  owns = parallel.filled_by(form.height, y => {
    own_pixels(form, changes[y], if y > 0 { changes[y - 1][..] } else { [] }, counts.gap)
  })

  plan: ProofOnly<Layout> = proof_only(Layout { form, lines: base.all_lines(), changes, owns })
  Template {
    form,
    head: head_of(base),
    bands: make_bands(base, changes, owns, band_rows(form, owns, counts)),
    layout: plan,
  }
}

// `heights` has the lines of each band.
fn make_bands(
  base: Picture,
  changes: [List<Range>],
  owns: [List<Range>],
  heights: [Range],
) -> List<Band> {
  require changes.size == base.form.height, owns.size == base.form.height
  proved require every row in owns { ranges.fit(row, base.form.width) }

  spec plan = layout_of(base, changes, owns)
  claim are_bands(plan, result, heights)

  groups = parallel.filled_by(heights.size.ceil_div(bands_per_core), group => {
    make_group(base, changes, owns, heights[group * bands_per_core..].first_items(bands_per_core))
  })

  var all = List<Band>()
  for done, group in take groups {
    invariant are_bands(plan, all, heights[..min(done * bands_per_core, heights.size)])

    all.append(group)
  }

  all
}

fn make_group(
  base: Picture,
  changes: [List<Range>],
  owns: [List<Range>],
  heights: [Range],
) -> List<Band> {
  require changes.size == base.form.height, owns.size == base.form.height
  proved require every row in owns { ranges.fit(row, base.form.width) }

  spec plan = layout_of(base, changes, owns)
  claim are_bands(plan, result, heights)

  var scratch = Scratch { pair: LinePair(base.form) }, bands = List<Band>()
  for ys in heights {
    stencils = List.filled_by(ys.size(), i => make_stencil(base, changes, owns, ys.start + i))
    bands.push(make_band(base, ys.start, stencils, edit scratch, proof_only(plan)))
  }

  bands
}

// A core makes this many bands in a row, with the same scratch space.
const bands_per_core = 12

data Scratch { pair: LinePair, filtered: List<u8> = [], chunks: List<u8> = [] }

// A change alters how the pixels to its right and below it are filtered, too.
fn own_pixels(
  form: Form,
  changes: [Range],
  changes_above: [Range],
  gap_bytes: Size,
) -> List<Range> {
  proved require ranges.fit(changes, form.width), ranges.fit(changes_above, form.width)

  claim ranges.fit(result, form.width)
  claim every x in 0..form.width {
    if ranges.has(changes, x)
        or ranges.has(changes, x - 1)
        or ranges.has(changes_above, x)
        or ranges.has(changes_above, x - 1) {
      ranges.has(result, x)
    }
  }

  gap = gap_bytes / form.pixel_size()
  ranges.union(changes, changes_above, gap + 2).map(range => Range {
    start: if range.start <= gap / 2 { 0 } else { range.start },
    end: if form.width - range.end <= gap / 2 { form.width } else { range.end + 1 },
  })
}

fn band_rows(form: Form, owns: [List<Range>], counts: ByteCounts) -> List<Range> {
  require owns.size == form.height

  claim every i, band in result { band.start == (result.get(i - 1)?.end else 0) }
  claim (result.last()?.end else 0) == form.height

  var bands = List<Range>(), top = 0, own = 0
  for y, row in owns {
    own += form.pixel_size() * row.sum(range => range.size())
    if own >= counts.own
        or (y + 1 - top) * form.line_size() >= counts.band
        or y + 1 == form.height {
      bands.push(Range { start: top, end: y + 1 })
      (top, own) = (y + 1, 0)
    }
  }

  bands
}

// Skipping fewer pixels than this would take longer than copying them.
const min_skip = 64

fn make_stencil(
  base: Picture,
  all_changes: [List<Range>],
  owns: [List<Range>],
  y: Size,
) -> Stencil {
  require all_changes.size == base.form.height, owns.size == base.form.height
  proved require every row in owns { ranges.fit(row, base.form.width) }

  claim layout_of(base, all_changes, owns).is_stencil(y, result)

  (form, line, changes, own) = (base.form, base.lines.line(y), all_changes[y][..], owns[y][..])
  both = ranges.union(own, if y + 1 < form.height { owns[y + 1][..] } else { [] }, 2)
  needed = both.map(range => Range { start: max(range.start - 1, 0), end: range.end })
  kept =
    ranges.without(needed, changes.filter(range => range.size() >= min_skip and not form.has_alpha))

  Stencil { own, kept, bytes: kept_bytes(line, kept, form.pixel_size()) }
}

fn kept_bytes(line: [u8], kept: [Range], step: Size) -> List<u8> {
  claim result == layout.bytes_in(line, kept, step)

  var bytes = List<u8>()
  bytes.reserve_exact(step * kept.sum(range => range.size()))
  for range in kept { bytes.extend(line[range.start * step..range.end * step]) }

  bytes
}

fn make_band(
  base: Picture,
  top: Size,
  take stencils: List<Stencil>,
  edit scratch: Scratch,
  plan: ProofOnly<Layout>,
) -> Band {
  proved require plan.form == base.form
    and plan.lines == base.all_lines()
    and plan.owns.size == base.form.height
  proved require scratch.pair.is_for(base.form)
  proved require every i, stencil in stencils { plan.is_stencil(top + i, stencil) }

  claim result.top == top and result.stencils == stencils and plan.is_band(result)
  claim scratch.pair.is_for(base.form)

  step = base.form.pixel_size()
  edit pair = scratch.pair
  edit shared = scratch.filtered
  middle = top + stencils.size / 2
  load(edit pair, base, middle - 1)
  load(edit pair, base, middle)
  chosen = pair.best_filter()

  load(edit pair, base, top - 1)
  var filled: Size = 0, divided = Division()
  shared.grow_to(stencils.size * (base.form.line_size() + 1) + slack, 0)
  for i, stencil in stencils {
    invariant pair.is_for(base.form) and is_line(pair.line(), base, top + i - 1)
    invariant in_order(divided.extents) == plan.all_places(top, top + i)
    invariant all_own(divided.extents) == plan.own_places(top, top + i)
    invariant every place in all_shared(divided.extents) { plan.is_shared(place) }
    invariant filled <= shared.size
      and shared[..filled] == filtered(chosen, step, plan.lines, all_shared(divided.extents))

    load(edit pair, base, top + i)
    gaps = divided.add_line(top + i, stencil.own, base.form.width, step)
    pair.filter(chosen, gaps, edit shared, edit filled)
    proof filters_the_picture(pair, chosen, base, top + i, line_pair.offsets_in(gaps, step))
    proof gaps_are_shared(plan, top + i, gaps)
  }

  (chunks, stretches) = compress(shared[..filled], divided.sizes, edit scratch.chunks)
  prove every i, stretch in stretches {
    stretch.bytes == filtered(chosen, step, plan.lines, divided.extents[i].shared)
  } by {
    division.stretch_of_shared(divided, i)
  }

  Band { top, filter: chosen, stencils, chunks, stretches, extents: divided.extents }
}

// Moves the pair down to line `y`.
fn load(edit pair: LinePair, base: Picture, y: Int) {
  claim is_line(pair.line(), base, y) and pair.above() == (old pair).line()
  claim if (old pair).is_for(base.form) { pair.is_for(base.form) }

  pair.advance()
  if y < 0 { pair.line().fill(0) } else { pair.line().copy_from(base.lines.line(y)) }
}

fn compress(shared: [u8], sizes: [Sizes], edit chunks: List<u8>) -> (List<u8>, List<Stretch>) {
  claim result.1.size == sizes.size
  claim every i, stretch in result.1 {
    stretch.own_size == sizes[i].own
      and shared.slice(shared_before(sizes, i), shared_before(sizes, i + 1)) == stretch.bytes
  }

  coder = if shared.is_empty() { none } else { Coder(shared) }
  var start: Size = 0, end: Size = 0, stretches = List<Stretch>()
  for done, size in sizes {
    invariant start == shared_before(sizes, done) and stretches.size == done

    bytes = shared[start..][..size.shared]
    start += size.shared
    if coder is some(codes) and not bytes.is_empty() {
      put_data(codes, bytes, edit chunks, edit end)
    }

    stretches.push(Stretch {
      chunk_end: end,
      checksum: adler.of(bytes),
      own_size: size.own,
      bytes: proof_only(bytes),
    })
  }

  (copy chunks[..end], stretches)
}

// Adds an IDAT chunk after the first `size` bytes of `out`, which grows if it has to.
pub fn put_data(coder: Coder, bytes: [u8], edit out: List<u8>, edit size: Size) {
  out.grow_to(size + 12 + deflate.room_for(bytes.size), 0)
  edit room = out[size..]
  length = coder.put_segment(bytes, edit room[8..])
  room.store_be32(0, u32(length))
  room[4..8].copy_from("IDAT")
  room.store_be32(8 + length, picture.checksum([], room[4..8 + length]))
  size += 12 + length
}

pub fn chunk(kind: Str, body: [u8]) -> List<u8> {
  concat([u32(body.size).be_bytes(), kind, body, picture.checksum(kind, body).be_bytes()])
}

fn head_of(image: Picture) -> List<u8> {
  Form { width, height, has_alpha, is_deep } = image.form
  depth: u8 = if is_deep { 16 } else { 8 }
  color_type: u8 = if has_alpha { 6 } else { 2 }
  concat([
    picture.signature,
    chunk("IHDR", concat([
      u32(width).be_bytes(),
      u32(height).be_bytes(),
      [depth, color_type, 0, 0, 0],
    ])),
    image.appearance.flat_map(kept => chunk(kept.kind, kept.body)),
    chunk("IDAT", deflate.header),
  ])
}
