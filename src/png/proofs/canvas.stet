// Why filtering part of a line in memory gives the whole line's bytes.
part of canvas

// What's left over in the unread parts of the pair makes no difference.
proof fn filters_the_whole_line(
  plan: Layout,
  pair: LinePair,
  chosen: Filter,
  lines: [List<u8>],
  stencil: Stencil,
) {
  spec y = lines.size - 1

  require y >= 0, pair.is_for(plan.form), plan.is_stencil(y, stencil)
  require stands_for(plan, y, pair.line(), lines[y])
  require stands_for(plan, y - 1, pair.above(), lines.get(y - 1) else [])

  spec wanted = offsets_in(stencil.own, pair.step)
  claim pair.filtered(chosen, wanted) == filtered(chosen, pair.step, lines, places(y, wanted))

  prove every at in offsets_in(stencil.own, pair.step) {
    at == 0
      or (0 < at <= pair.line().size
        and plan.is_own((at - 1) / plan.form.pixel_size(), lines.size - 1))
  }
}

proof fn earlier_bytes_stay(plan: Layout, chosen: Filter, top: Int, lines: [List<u8>], line: [u8]) {
  spec (step, wanted) = (plan.form.pixel_size(), plan.own_places(top, lines.size))
  claim filtered(chosen, step, lines + [line], wanted) == filtered(chosen, step, lines, wanted)
}
