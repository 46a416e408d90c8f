// Sets of columns, as lists of ranges that are in order and don't overlap.
pub data Range { start: Size, end: Size }

pub inline fn Range.size(self) -> Size { @end - @start }

pub spec fn has(ranges: [Range], x: Int) -> Bool {
  any range in ranges { range.start <= x < range.end }
}

// Whether none is empty, and each begins at least `gap` after those before it end.
pub spec fn are_apart(ranges: [Range], gap: Int) -> Bool {
  every j, range in ranges {
    range.start < range.end and every i in 0..j { ranges[i].end + gap <= range.start }
  }
}

pub spec fn fit(ranges: [Range], width: Int) -> Bool {
  are_apart(ranges, 0) and every range in ranges { range.end <= width }
}

// Also takes in each gap that's narrower than `min_gap`.
pub fn union(first: [Range], second: [Range], min_gap: Size = 1) -> List<Range> {
  proved require are_apart(first, 0), are_apart(second, 0)

  claim are_apart(result, min_gap)
  claim every x: Int {
    if has(first, x) or has(second, x) { has(result, x) }
  }

  claim every range in result {
    (any from in first { from.end == range.end }) or any from in second { from.end == range.end }
  }

  var all = List<Range>(), i = 0, j = 0
  while i + j < first.size + second.size {
    invariant if all.last() is some(last) {
      (i >= first.size or last.start <= first[i].start)
        and (j >= second.size or last.start <= second[j].start)
    }

    invariant i <= first.size and j <= second.size
    invariant every x: Int {
      if has(first[..i], x) or has(second[..j], x) { has(all, x) }
    }

    is_first = j == second.size or (i < first.size and first[i].start < second[j].start)
    next = if is_first { first[i] } else { second[j] }
    if is_first { i += 1 } else { j += 1 }

    if edit all.last() is some(last) and next.start < last.end + min_gap {
      last.end = max(last.end, next.end)
    } else {
      all.push(next)
    }
  }

  all
}

// Each of `holes` has to lie within one of `ranges`.
pub fn without(ranges: [Range], holes: [Range]) -> List<Range> {
  claim every x: Int {
    if has(ranges, x) and not has(holes, x) { has(result, x) }
  }

  var rest = List<Range>(), next = 0
  for range in ranges {
    var start = range.start
    while holes.get(next) is some(hole) and hole.end <= range.end {
      if start < hole.start { rest.push(Range { start, end: hole.start }) }
      start = hole.end
      next += 1
    }

    if start < range.end { rest.push(Range { start, end: range.end }) }
  }

  rest
}
