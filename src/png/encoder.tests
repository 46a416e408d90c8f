import random
import /src/color { Pixel }
import /src/plain/grid { Grid }
import /src/plain/pictures { Whole }
import ./canvas { Canvas, OwnBytes }

type Side = Int where 1 <= it <= 14
type Width = Int where 1 <= it <= 200
data Shape { width: Width, height: Side, has_alpha: Bool, is_deep: Bool, seed: u8 }

fn Shape.noise(self, seed: Int) -> Grid<Pixel> {
  var rng = random.new(seed)
  alpha = if @has_alpha { 0 } else { color.alpha_bits }
  rows = List.filled_by(@height, _ => List.filled_by(@width, _ => u32.wrap(rng.next()) | alpha))
  Grid { width: @width, rows }
}

fn Shape.picture(self) -> Whole {
  Whole {
    pixels: @noise(@seed),
    low_bytes: if @is_deep { @noise(256 + Int(@seed)) } else { none },
    has_alpha: @has_alpha,
    appearance: [picture.Chunk { kind: "sRGB", body: [0] }],
  }
}

test "a picture reads back the same" (shape: Shape) {
  expect pictures.decode(shape.picture().encode()) == shape.picture()
}

// Writes `changed` from a template of `base`, and draws just the pixels that are in `changes`.
fn written(
  base: Whole,
  changed: Whole,
  changes: [List<Range>],
  counts: template.ByteCounts,
) -> List<List<u8>> {
  shared = Template(base.picture(), changes, counts)
  wanted = changed.picture()
  (step, colors) = (wanted.form.pixel_size(), 3 * wanted.form.sample_size())
  var pieces = List<List<u8>>()
  var encoder = Encoder(shared)
  var drawn = Canvas(shared)
  var own = OwnBytes {}
  for band in shared.bands {
    own.start(band)
    for i, stencil in band.stencils {
      drawn.restore(stencil)
      line = wanted.lines.line(band.top + i)
      for range in changes[band.top + i] {
        for x in range.start..range.end {
          drawn.line()[x * step..][..colors].copy_from(line[x * step..][..colors])
        }
      }

      drawn.end_line(band, stencil, edit own)
    }

    encoder.write_band(band, own.bytes[..own.size], piece => pieces.push(piece))
  }

  encoder.finish(piece => pieces.push(piece))
  pieces
}

fn with_changes(base: Whole, changes: [List<Range>]) -> Whole {
  Whole {
    pixels: flipped(base.pixels, changes),
    low_bytes: base.low_bytes.map(low => flipped(low, changes)),
    has_alpha: base.has_alpha,
    appearance: base.appearance,
  }
}

fn flipped(pixels: Grid<Pixel>, changes: [List<Range>]) -> Grid<Pixel> {
  grid.filled_by(pixels.width, pixels.height(), (x, y) => {
    pixels.at(x, y)
      ^ if changes[y].any(range => range.start <= x < range.end) { 0x01_8005 } else { 0 }
  })
}

test "changes anywhere read back, whatever is shared around them" (
  shape: Shape,
  strokes: List<(u8, u8, u8)>,
  gap: u8,
  own: u8,
  band: u16,
  is_smooth: Bool,
) {
  var changes = List.filled(shape.height, List<Range>())
  for (y, x, size) in strokes {
    start = Int(x) % shape.width
    edit row = changes[Int(y) % shape.height]
    row = ranges.union(row, [
      Range { start, end: min(start + 1 + Int(size) * size / 256, shape.width) },
    ])
  }

  var base = shape.picture()
  if is_smooth {
    base.pixels = grid.filled_by(shape.width, shape.height, (x, y) => color.opaque(u8(x), u8(y), 0))
  }

  changed = with_changes(base, changes)
  pieces = written(base, changed, changes, template.ByteCounts { gap, own, band })
  expect pictures.decode(pieces.flatten()) == changed
}

test "a long file is passed on in whole blocks" {
  set_time_limit(120s)
  var rng = random.new(1)
  rows = List.filled_by(800, _ => List.filled_by(500, _ => u32.wrap(rng.next()) | color.alpha_bits))
  base = Whole { pixels: Grid { width: 500, rows } }
  changes = List.filled_by(800, y => List.filled(Int(y > 600), Range { start: 20, end: 480 }))
  changed = with_changes(base, changes)

  pieces = written(base, changed, changes, template.ByteCounts {})
  expect pieces.size > 3 and pieces[..pieces.size - 1].all(piece => piece.size % block_size == 0)
  expect pictures.decode(pieces.flatten()) == changed
}
