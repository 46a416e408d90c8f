// Why a template's bands are as its layout says.
part of template

spec fn layout_of(base: Picture, changes: [List<Range>], owns: [List<Range>]) -> Layout {
  Layout { form: base.form, lines: base.all_lines(), changes, owns }
}

spec fn are_bands(plan: Layout, bands: [Band], heights: [Range]) -> Bool {
  bands.size == heights.size and every i, band in bands {
    band.top == heights[i].start
      and band.top + band.stencils.size == heights[i].end
      and plan.is_band(band)
  }
}

// The line above a picture is all zeros.
spec fn is_line(line: [u8], base: Picture, y: Int) -> Bool {
  if y < 0 {
    every byte in line { byte == 0 }
  } else {
    line == base.lines.at(y)
  }
}

proof fn filters_the_picture(pair: LinePair, chosen: Filter, base: Picture, y: Int, wanted: [Int]) {
  require 0 <= y < base.form.height,
    is_line(pair.line(), base, y),
    is_line(pair.above(), base, y - 1)

  claim pair.filtered(chosen, wanted)
    == filtered(chosen, pair.step, base.all_lines(), layout.places(y, wanted))
}

proof fn gaps_are_shared(plan: Layout, y: Int, gaps: [Range]) {
  require every gap in gaps {
    every x in gap.start..gap.end { not plan.is_own(x, y) }
  }

  claim every place in layout.places(y, line_pair.offsets_in(gaps, plan.form.pixel_size())) {
    plan.is_shared(place)
  }
}
