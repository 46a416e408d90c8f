// Sets of columns, as lists of ranges that are in order and don't overlap.
pub data Range { start: Size, end: Size }

pub inline fn Range.size(self) -> Size { @end - @start }

// Also takes in each gap that's narrower than `min_gap`.
pub fn union(first: [Range], second: [Range], min_gap: Size = 1) -> List<Range> {
  var all = List<Range>(), i = 0, j = 0
  while i + j < first.size + second.size {
    is_first = j == second.size or (i < first.size and first[i].start < second[j].start)
    next = if is_first { first[i] } else { second[j] }
    if is_first { i += 1 } else { j += 1 }

    if edit all.last() is some(last) and next.start < last.end + min_gap {
      last.end = max(last.end, next.end)
    } else {
      all.push(next)
    }
  }

  all
}

// Each of `holes` has to lie within one of `ranges`.
pub fn without(ranges: [Range], holes: [Range]) -> List<Range> {
  var rest = List<Range>(), next = 0
  for range in ranges {
    var start = range.start
    while holes.get(next) is some(hole) and hole.end <= range.end {
      if start < hole.start { rest.push(Range { start, end: hole.start }) }
      start = hole.end
      next += 1
    }

    if start < range.end { rest.push(Range { start, end: range.end }) }
  }

  rest
}
