// Divides a band's filtered bytes into stretches that are shared, and those of a variant's own.
import /src/ranges { Range }
import ./layout { Extent, Place, all_own, all_shared, in_order, places }
import ./line_pair { offsets, offsets_in }

// The size of a shared stretch, which may be empty, and of the variant's own that follows it.
pub data Sizes { shared: Size = 0, own: Size = 0 }

pub type Division { pub readonly sizes: List<Sizes>, pub readonly extents: ProofOnly<List<Extent>> }
  claim 0 < @sizes.size == @extents.size
  claim every i, size in @sizes {
    @extents.get(i) is some(extent)
      and size.shared == extent.shared.size
      and size.own == extent.own.size
  }

pub fn Division.new() -> Division {
  claim result.extents == [Extent {}]

  Division { sizes: [Sizes {}], extents: proof_only([Extent {}]) }
}

// Adds line `y`, and returns the pixels of it that are shared.
pub fn Division.add_line(edit self, y: Size, own: [Range], width: Size, step: Size) -> List<Range> {
  proved require ranges.fit(own, width)

  claim in_order(@extents) == in_order(old @extents) + places(y, offsets(0, width, step))
  claim all_own(@extents) == all_own(old @extents) + places(y, offsets_in(own, step))
  claim all_shared(@extents) == all_shared(old @extents) + places(y, offsets_in(result, step))
  claim every gap in result {
    every x in gap.start..gap.end { not ranges.has(own, x) }
  }

  var gaps = List<Range>(), x: Size = 0
  for done in 0..own.size + 1 {
    invariant x == if done > own.size { width } else { own.get(done - 1)?.end else 0 }
    invariant in_order(@extents) == in_order(old @extents) + places(y, offsets(0, x, step))
    invariant all_own(@extents)
      == all_own(old @extents) + places(y, offsets_in(own[..min(done, own.size)], step))
    invariant all_shared(@extents) == all_shared(old @extents) + places(y, offsets_in(gaps, step))

    range = own.get(done) else Range { start: width, end: width }
    gap = Range { start: x, end: range.start }
    @add_shared(size_of(gap, step), proof_only(places(y, offsets(gap.start, gap.end, step))))
    @add_own(size_of(range, step), proof_only(places(y, offsets(range.start, range.end, step))))
    proof places_join(y, x, range.start, step)
    proof places_join(y, range.start, range.end, step)
    gaps.push(gap)
    x = range.end
  }

  gaps
}

proof fn places_join(y: Int, middle: Int, end: Int, step: Int) {
  require 0 <= middle <= end, step >= 0

  claim places(y, offsets(0, middle, step)) + places(y, offsets(middle, end, step))
    == places(y, offsets(0, end, step))
}

fn size_of(pixels: Range, step: Size) -> Size {
  claim result == offsets(pixels.start, pixels.end, step).size

  pixels.size() * step + Int(pixels.start == 0 and pixels.end > 0)
}

// A shared stretch that nothing follows runs on into the next line.
fn Division.add_shared(edit self, size: Size, added: ProofOnly<List<Place>>) {
  proved require size == added.size

  claim in_order(@extents) == in_order(old @extents) + added
  claim all_shared(@extents) == all_shared(old @extents) + added
  claim all_own(@extents) == all_own(old @extents)

  last = @sizes.size - 1
  if @sizes[last].own == 0 {
    @sizes[last].shared += size
    @extents = proof_only(@extents[..last] + [Extent { shared: @extents[last].shared + added }])
  } else if size > 0 {
    @sizes.push(Sizes { shared: size })
    @extents = proof_only(@extents + [Extent { shared: added }])
  }
}

fn Division.add_own(edit self, size: Size, added: ProofOnly<List<Place>>) {
  proved require size == added.size

  claim in_order(@extents) == in_order(old @extents) + added
  claim all_shared(@extents) == all_shared(old @extents)
  claim all_own(@extents) == all_own(old @extents) + added

  last = @sizes.size - 1
  @sizes[last].own += size
  @extents =
    proof_only(@extents[..last] + [Extent { ..@extents[last], own: @extents[last].own + added }])
}

// How many shared bytes come before stretch `index`.
pub spec fn shared_before(sizes: [Sizes], index: Int) -> Int {
  require 0 <= index <= sizes.size

  sizes[..index].sum(size => size.shared)
}

// Cutting all the shared bytes by the sizes gives each stretch its own.
pub proof fn stretch_of_shared(divided: Division, index: Int) {
  require 0 <= index < divided.sizes.size

  spec (start, end) = (shared_before(divided.sizes, index), shared_before(divided.sizes, index + 1))
  claim 0 <= start <= end <= all_shared(divided.extents).size
  claim all_shared(divided.extents)[start..end] == divided.extents[index].shared

  prove every i in 0..divided.sizes.size + 1 {
    all_shared(divided.extents[..i]).size == shared_before(divided.sizes, i)
  }
}
