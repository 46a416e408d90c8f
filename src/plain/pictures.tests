// Pictures as whole grids of pixels, which are easier to make and compare than lines of bytes.
import /src/color { Levels, Pixel }
import ./grid { Grid }
import /src/mask { Bounds }
import /src/png/decoder
import /src/png/encoder
import /src/png/lines { Lines }
import /src/png/picture { Chunk, Form, Picture }

pub data Whole {
  pixels: Grid<Pixel>,
  low_bytes: Grid<Pixel>? = none,  // the rest of each sample, in a picture with 16 bits
  has_alpha: Bool = false,
  appearance: List<Chunk> = [],
}

pub fn Whole.picture(self) -> Picture {
  form = Form {
    width: @pixels.width,
    height: @pixels.height(),
    has_alpha: @has_alpha,
    is_deep: @low_bytes is not none,
  }

  rows = List.filled_by(form.height, y => {
    var line = List<u8>()
    for x in 0..form.width {
      for channel in 0..3 + Int(@has_alpha) {
        line.push(u8.wrap(@pixels.at(x, y) >> (8 * channel)))
        if @low_bytes is some(low) { line.push(u8.wrap(low.at(x, y) >> (8 * channel))) }
      }
    }

    line
  })

  Picture { form, lines: Lines.of(form.line_size(), rows), appearance: @appearance }
}

pub fn of(image: Picture) -> Whole {
  Whole {
    pixels: bytes_at(image, 0),
    low_bytes: if image.form.is_deep { bytes_at(image, 1) } else { none },
    has_alpha: image.form.has_alpha,
    appearance: image.appearance,
  }
}

fn bytes_at(image: Picture, half: Size) -> Grid<Pixel> {
  grid.from_rows(image.form.width, image.form.height, y => {
    line = image.lines.line(y)[half..]
    List.filled_by(image.form.width, x => image.form.pixel(line, x))
  })
}

pub fn decode(file: [u8]) -> Whole { of(decoder.decode(file)) }

pub fn Whole.encode(self) -> List<u8> { encoder.encode(@picture()) }

// Gives each masked pixel the color that it has in `tile`, which is the size of `bounds`.
pub fn Whole.pasted(self, coverage: Grid<u8>, bounds: Bounds, tile: Grid<Pixel>) -> Whole {
  Whole {
    pixels: paste(@pixels, coverage, bounds, tile),
    low_bytes: @low_bytes.map(low => paste(low, coverage, bounds, tile)),
    has_alpha: @has_alpha,
    appearance: @appearance,
  }
}

fn paste(photo: Grid<Pixel>, coverage: Grid<u8>, bounds: Bounds, tile: Grid<Pixel>) -> Grid<Pixel> {
  grid.filled_by(photo.width, photo.height(), (x, y) => {
    if coverage.at(x, y) == 0 { return photo.at(x, y) }
    color.with_alpha(tile.at(x - bounds.left, y - bounds.top), u8(photo.at(x, y) >> 24))
  })
}

pub fn levels_of(row: [Pixel]) -> Levels {
  Levels {
    red: row.map(pixel => u8.wrap(pixel)),
    green: row.map(pixel => u8.wrap(pixel >> 8)),
    blue: row.map(pixel => u8.wrap(pixel >> 16)),
  }
}

pub fn pixels_of(levels: Levels) -> List<Pixel> {
  List.filled_by(levels.red.size, i => color.opaque(levels.red[i], levels.green[i], levels.blue[i]))
}

// Whichever neighbor is nearest to `left + above - corner`, as PNG's standard writes it.
pub fn paeth(left: u8, above: u8, corner: u8) -> u8 {
  guess = Int(left) + above - corner
  (to_left, to_above, to_corner) =
    ((guess - left).abs(), (guess - above).abs(), (guess - corner).abs())
  if to_left <= to_above and to_left <= to_corner {
    left
  } else if to_above <= to_corner {
    above
  } else {
    corner
  }
}
