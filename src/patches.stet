// A line of pixels, divided evenly into patches. Lengths are counted in parts that make them all
// whole: a pixel is `count` parts long, and a patch is `pixels` parts long.
import ./listing { Side }
import ./ranges { Range }

pub data Patches { pixels: Size, count: Side } where count <= pixels

// How much of the pixel is in the patch.
pub spec fn Patches.overlap(self, patch: Int, pixel: Int) -> Int {
  max(min((pixel + 1) * @count, (patch + 1) * @pixels) - max(pixel * @count, patch * @pixels), 0)
}

// The pixels that are at least partly in the patch.
pub fn Patches.reach(self, patch: Size) -> Range {
  claim every pixel: Int {
    (result.start <= pixel < result.end) == (@overlap(patch, pixel) > 0)
  }

  Range { start: patch * @pixels / @count, end: ((patch + 1) * @pixels).ceil_div(@count) }
}

pub fn Patches.weight(self, patch: Size, pixel: Int) -> u16 {
  claim result == @overlap(patch, pixel)

  start = pixel * @count - patch * @pixels
  u16(max(min(start + @count, @pixels) - max(start, 0), 0))
}

// Adds up each patch's values, of which there's one for each pixel.
pub fn Patches.totals(self, values: [Int]) -> List<Int> {
  require values.size == @pixels

  // Each value counts by how much of its pixel is in the patch, and so none from beyond it does.
  claim result.size == @count
    and every patch, total in result { total == @weighted(patch, values, values.size) }

  // `missing` is how much of the patch that's under way is still to come.
  var totals = List<Int>(), total = 0, missing: Int = @pixels
  totals.reserve_exact(@count)
  for done, value in values {
    invariant missing == (totals.size + 1) * @pixels - done * @count and 0 < missing <= @pixels
    invariant total == @weighted(totals.size, values, done)
    invariant every patch, ended in totals { ended == @weighted(patch, values, done) }
    invariant every patch in totals.size + 1..@count + 2 { @weighted(patch, values, done) == 0 }

    prove @overlap(totals.size, done) == min(missing, @count)
    prove @overlap(totals.size + 1, done) == max(@count - missing, 0)
    if missing > @count {
      total += @count * value
      missing -= @count
    } else {
      totals.push(total + missing * value)
      total = (@count - missing) * value
      missing += @pixels - @count
    }
  }

  totals
}

// What the first `done` values add to a patch.
spec fn Patches.weighted(self, patch: Int, values: [Int], done: Int) -> Int {
  range_list(0, done).sum(pixel => @overlap(patch, pixel) * (values.get(pixel) else 0))
}
