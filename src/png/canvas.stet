// Draws a variant of a template's picture a line at a time, and filters its own pixels. For each
// line, call `restore`, set the colors of the changing pixels in `line`, and call `end_line`.
part proofs/canvas

import ./filter { Filter, slack }
import ./layout { Layout, filtered, places }
import ./line_pair { LinePair, offsets_in }
import ./template { Band, Stencil, Template }

// Only the pixels that a variant's own filtering reads are ever in memory. For proofs, `lines` has
// the whole of each line that has ended.
pub type Canvas {
  pair: LinePair,
  pub readonly layout: ProofOnly<Layout>,
  pub readonly lines: ProofOnly<List<List<u8>>>,
}
  claim @pair.is_for(@layout.form) and @layout.allows(@lines)
  claim stands_for(@layout, @lines.size - 1, @pair.above(), @lines.last() else [])

// Whether `drawn` has every byte of `line` that gets read, if that's line `y`.
spec fn stands_for(plan: Layout, y: Int, drawn: [u8], line: [u8]) -> Bool {
  every i in 0..drawn.size {
    if plan.is_read(i / plan.form.pixel_size(), y) { drawn[i] == (line.get(i) else 0) }
  }
}

// A variant's own filtered bytes of one band are the first `size`.
pub data OwnBytes { bytes: List<u8> = [], size: Size = 0 }

pub fn OwnBytes.start(edit self, band: Band) {
  @bytes.grow_to(band.stretches.sum(stretch => stretch.own_size) + slack, 0)
  @size = 0
}

pub fn Canvas.new(shared: Template) -> Canvas {
  proved require shared.layout.form == shared.form

  claim result.layout == shared.layout and result.lines.is_empty()

  Canvas { pair: LinePair(shared.form), layout: shared.layout, lines: proof_only([]) }
}

pub fn Canvas.line(self) -> edit [u8] { @pair.line() }

// Copies in what the next line needs of the picture.
pub fn Canvas.restore(edit self, stencil: Stencil) {
  proved require @layout.is_stencil(@lines.size, stencil)

  claim @layout == old @layout and @lines == old @lines
  claim @layout.is_restored(@lines.size, @line())

  copy_kept(
    stencil,
    @pair.step,
    edit @pair.line(),
    proof_only(@layout.lines.get(@lines.size) else []),
  )
}

fn copy_kept(stencil: Stencil, step: Size, edit line: [u8], original: ProofOnly<List<u8>>) {
  proved require stencil.bytes == layout.bytes_in(original, stencil.kept, step)

  claim every range in stencil.kept {
    every i in range.start * step..range.end * step { line.get(i) == (original.get(i) else 0) }
  }

  var copied = 0
  for done, range in stencil.kept {
    invariant copied == layout.bytes_in(original, stencil.kept[..done], step).size
    invariant every earlier in stencil.kept[..done] {
      every i in earlier.start * step..earlier.end * step {
        line.get(i) == (original.get(i) else 0)
      }
    }

    prove stencil.bytes
      == layout.bytes_in(original, stencil.kept[..done], step)
        + layout.bytes_in(original, [range], step)
        + layout.bytes_in(original, stencil.kept[done + 1..], step)
    line[range.start * step..range.end * step].copy_from(
      stencil.bytes[copied..][..range.size() * step]
    )
    copied += range.size() * step
  }
}

// Whether `own` has the variant's own bytes of this band, as far as it has been drawn.
pub spec fn Canvas.has_filtered(self, band: Band, own: OwnBytes) -> Bool {
  own.size <= own.bytes.size
    and own.bytes[..own.size] == filtered(
      band.filter,
      @layout.form.pixel_size(),
      @lines,
      @layout.own_places(band.top, @lines.size),
    )
}

pub fn Canvas.end_line(edit self, band: Band, stencil: Stencil, edit own: OwnBytes) {
  spec plan = old @layout
  spec y = (old @lines).size
  proved require band.top <= y and plan.is_stencil(y, stencil) and @has_filtered(band, own)
  proved require plan.is_undisturbed(y, @line())

  claim @layout == plan and @lines == old @lines + [plan.completed(y, (old self).line())]
  claim @has_filtered(band, own)

  spec line = @layout.completed(@lines.size, @pair.line())
  proof filters_the_whole_line(@layout, @pair, band.filter, @lines + [line], stencil)
  proof earlier_bytes_stay(@layout, band.filter, band.top, @lines, line)
  @pair.filter(band.filter, stencil.own, edit own.bytes, edit own.size)
  @lines = proof_only(@lines + [line])
  @pair.advance()
}
