// Reads a PNG file of any color type and depth, interlaced or not. It refuses one that's shown
// turned, since nothing says which way up a mask was drawn.
import cursor
import parallel
import /src/color { Pixel, with_alpha }
import /src/ranges { Range }
import /src/zlib/inflate { Piece }
import ./exif
import ./lines { Lines }
import ./picture { Chunk, Form, Picture }

pub table Problem | message: Str {
  not_png         | "it isn't a PNG file, so export it as one"
  truncated       | "the file is cut short"
  bad_checksum    | "a chunk's checksum is wrong"
  bad_header      | "its header isn't valid"
  unknown_chunk   | "it depends on a chunk that isn't part of PNG"
  bad_palette     | "its palette or transparency isn't valid"
  bad_pixels      | "its pixel data is damaged"
  turned          | "its EXIF says to turn or flip it, so apply that rotation and save it again"
}

pub fn decode(take file: List<u8>) -> Picture fails Problem {
  raster = read(file)
  (form, appearance) = (raster.form, raster.appearance)
  if raster.is_direct() {
    var lines = take raster.lines
    return Picture { form, lines: lines.remove(0), appearance }
  }

  rows = parallel.filled_by(form.height, y => raster.converted_line(y))
  Picture { form, lines: Lines.of(form.line_size(), rows), appearance }
}

// Returns what `f` makes of each line of the picture, without keeping a converted copy of it.
pub fn decode_with<T: Owned>(take file: List<u8>, f: pure fn(Form, [u8]) -> T) -> (Form, List<T>)
    fails Problem {
  raster = read(file)
  rows = parallel.filled_by(raster.form.height, y => {
    if raster.is_direct() {
      f(raster.form, raster.lines[0].line(y))
    } else {
      f(raster.form, raster.converted_line(y))
    }
  })

  (raster.form, rows)
}

// The pixels as the file has them. `form` is what they're converted to, and each pass has `lines`.
data Raster {
  form: Form,
  format: Format,
  passes: List<Pass>,
  lines: List<Lines>,
  appearance: List<Chunk>,
}

fn read(take file: List<u8>) -> Raster {
  (chunks, bodies) = read_chunks(file) catch cursor.Error(_) { fail Problem.truncated }
  header = read_header(chunks[0])
  format = read_format(header, chunks)
  passes = passes_of(header)
  if chunks.any(exif.is_turned) { fail Problem.turned }

  // The IDAT chunks' bodies are joined where they are, over the rest of the file.
  var size = 0
  for body in bodies {
    file.copy_items(body.start, size, body.size())
    size += body.size()
  }

  Raster {
    form: Form {
      width: header.width,
      height: header.height,
      has_alpha: header.kind.has_alpha or chunks.any(chunk => chunk.kind == "tRNS"),
      is_deep: header.depth == 16,
    },
    lines: read_lines(file[..size], header, passes),
    format,
    passes,
    appearance: chunks.filter(chunk => affects_appearance(chunk.kind, header.kind)),
  }
}

// A gray picture's profile is dropped, since it wouldn't fit the picture once that's in color.
table affects_appearance(chunk: Str, kind: Kind) -> Bool {
  "iCCP" | :gray or :gray_alpha => false
  "iCCP" or "sRGB" or "gAMA" or "cHRM" or "cICP" or "pHYs" or "eXIf" | _ => true
  _      | _                    => false
}

// An IDAT chunk's body isn't copied. The second list says where in the file those are.
fn read_chunks(file: [u8]) -> (List<Chunk>, List<Range>) {
  var input = cursor.new(file.strip_prefix(picture.signature) else fail Problem.not_png)
  var chunks = List<Chunk>(), bodies = List<Range>(), at = picture.signature.size
  loop {
    size = input.be32()
    name = input.bytes(4)
    body = input.bytes(size)
    if input.be32() != picture.checksum(name, body) { fail Problem.bad_checksum }

    kind = name.utf8_lossy()
    is_known = kind is "IHDR" | "PLTE" | "IDAT" | "IEND"
    if name[0] is 'A'..='Z' and not is_known { fail Problem.unknown_chunk }
    if kind == "IDAT" {
      bodies.push(Range { start: at + 8, end: at + 8 + body.size })
    }

    chunks.push(Chunk { kind, body: if kind == "IDAT" { [] } else { body } })
    if kind == "IEND" { return (chunks, bodies) }
    at += 12 + body.size
  }
}

table Kind   | code: u8 | channels: Int | has_alpha: Bool | min_depth: Int | max_depth: Int {
  gray       | 0        | 1             | false           | 1              | 16
  rgb        | 2        | 3             | false           | 8              | 16
  indexed    | 3        | 1             | false           | 1              | 8
  gray_alpha | 4        | 2             | true            | 8              | 16
  rgba       | 6        | 4             | true            | 8              | 16
}

type Side = Int where 1 <= it < 1 << 31  // This limit is PNG's.
type Depth = Int where 1 <= it <= 16

data Header { width: Side, height: Side, depth: Depth, kind: Kind, is_interlaced: Bool }

fn Header.pixel_bits(self) -> Int { @depth * @kind.channels }

fn read_header(chunk: Chunk) -> Header {
  if chunk.kind != "IHDR" or chunk.body.size != 13 { fail Problem.bad_header }
  [depth, code, 0, 0, interlace] = chunk.body[8..] else fail Problem.bad_header
  kind = Kind.all.first_where(kind => kind.code == code) else fail Problem.bad_header
  is_valid =
    depth.is_power_of_two() and kind.min_depth <= depth <= kind.max_depth and interlace <= 1
  if not is_valid { fail Problem.bad_header }

  width = Side.of(chunk.body.load_be32(0)) else fail Problem.bad_header
  height = Side.of(chunk.body.load_be32(4)) else fail Problem.bad_header
  Header { width, height, depth, kind, is_interlaced: interlace == 1 }
}

// Where a pass's pixels go in the picture.
data Lattice { left: Int, top: Int, x_step: Int, y_step: Int }

fn Lattice.new(left: Int, top: Int, x_step: Int, y_step: Int) -> Lattice {
  Lattice { left, top, x_step, y_step }
}

const whole: List<Lattice> = [Lattice(0, 0, 1, 1)]

const adam7: List<Lattice> = [
  Lattice(0, 0, 8, 8),
  Lattice(4, 0, 8, 8),
  Lattice(0, 4, 4, 8),
  Lattice(2, 0, 4, 4),
  Lattice(0, 2, 2, 4),
  Lattice(1, 0, 2, 2),
  Lattice(0, 1, 1, 2),
]

// Its lines are `stride` bytes apart from `start`, and each begins with the number of its filter.
data Pass { lattice: Lattice, width: Size, height: Size, start: Size, stride: Size }

fn Pass.size(self) -> Size { @height * @stride }

fn passes_of(header: Header) -> List<Pass> {
  var passes = List<Pass>(), start: Size = 0
  for lattice in if header.is_interlaced { adam7 } else { whole } {
    width = (header.width - lattice.left).ceil_div(lattice.x_step)
    height = (header.height - lattice.top).ceil_div(lattice.y_step)
    if width <= 0 or height <= 0 { continue }

    stride = 1 + (width * header.pixel_bits()).ceil_div(8)
    passes.push(Pass { lattice, width, height, start, stride })
    start = Size.of(i128(stride) * height + start) else fail Problem.bad_header
  }

  passes
}

// The lines of each pass.
fn read_lines(stream: [u8], header: Header, passes: [Pass]) -> List<Lines> {
  size = passes.sum(pass => pass.size())
  pieces = inflate.in_pieces(stream, size) catch _ { fail Problem.bad_pixels }
  if pieces.sum(piece => piece.own().size) != size { fail Problem.bad_pixels }
  if passes.size == 1 { return [unfiltered(pieces, header, passes[0])] }

  bytes = inflate.joined(pieces)
  parallel.map(passes, pass => {
    unfiltered([Piece { bytes: bytes[pass.start..][..pass.size()], start: 0 }], header, pass)
  })
}

fn unfiltered(take pieces: List<Piece>, header: Header, pass: Pass) -> Lines {
  step = header.pixel_bits().ceil_div(8)
  Lines.unfiltered(pieces, pass.stride, step) catch _ { fail Problem.bad_pixels }
}

// `clear_color` has the samples of the one color that's transparent, or is empty.
data Format { header: Header, palette: List<Pixel> = [], clear_color: List<u16> = [] }

fn read_format(header: Header, chunks: [Chunk]) -> Format {
  alphas = body_of(chunks, "tRNS")
  if header.kind is not :indexed {
    if alphas.is_empty() { return Format { header } }
    if header.kind.has_alpha or alphas.size != 2 * header.kind.channels { fail Problem.bad_palette }
    return Format { header, clear_color: alphas.chunks(2).map(pair => pair.load_be16(0)) }
  }

  rgb = body_of(chunks, "PLTE")
  if rgb.size % 3 != 0 or alphas.size > rgb.size / 3 { fail Problem.bad_palette }
  var palette = rgb.chunks(3).map(entry => color.opaque(entry[0], entry[1], entry[2]))
  for i, alpha in alphas { palette[i] = with_alpha(palette[i], alpha) }
  Format { header, palette }
}

fn body_of(chunks: [Chunk], kind: Str) -> List<u8> {
  chunks.first_where(chunk => chunk.kind == kind)?.body else []
}

// Which byte to take from a sample of 16 bits.
type Half = high | low

// Whether its lines are already as a Picture has them.
fn Raster.is_direct(self) -> Bool {
  Header { kind, is_interlaced, .. } = @format.header
  kind is :rgb | :rgba and not is_interlaced and @form.has_alpha == kind.has_alpha
}

fn Raster.converted_line(self, y: Size) -> List<u8> {
  var row = List.filled(@form.line_size(), u8(0))
  Header { kind, depth, is_interlaced, .. } = @format.header
  if kind is :gray | :gray_alpha
      and depth == 8
      and not is_interlaced
      and @form.has_alpha == kind.has_alpha {
    spread_gray(@lines[0].line(y), kind.has_alpha, edit row)
    return row
  }

  (step, sample_size) = (@form.pixel_size(), @form.sample_size())
  for i, pass in @passes {
    Lattice { left, top, x_step, y_step } = pass.lattice
    if y % y_step != top { continue }
    line = @lines[i].line(y / y_step)
    for half in 0..sample_size {
      for x in 0..pass.width {
        pixel = @format.pixel(line, x, if half == 0 { :high } else { :low })
        at = (left + x * x_step) * step + half
        for channel in 0..3 {
          row[at + channel * sample_size] = u8.wrap(pixel >> (8 * channel))
        }

        if @form.has_alpha { row[at + 3 * sample_size] = u8(pixel >> 24) }
      }
    }
  }

  row
}

// Most masks are gray, with 8 bits.
simd fn spread_gray(line: [u8], has_alpha: Bool, edit out: [u8]) {
  if has_alpha {
    edit pixels = out[..2 * line.size]
    for x in 0..line.size / 2 {
      for channel in 0..4 { pixels[4 * x + channel] = line[2 * x + channel / 3] }
    }
  } else {
    edit pixels = out[..3 * line.size]
    for x, level in line {
      for channel in 0..3 { pixels[3 * x + channel] = level }
    }
  }
}

inline fn Format.pixel(self, line: [u8], x: Size, half: Half) -> Pixel {
  Header { depth, kind, .. } = @header
  if kind is :indexed {
    return @palette.get(sample(line, x, depth)) else fail Problem.bad_palette
  }

  first = x * kind.channels
  next = if kind.channels >= 3 { 1 } else { 0 }  // A gray pixel's one sample is read three times.
  pixel = color.opaque(
    byte(line, first, depth, half),
    byte(line, first + next, depth, half),
    byte(line, first + 2 * next, depth, half),
  )

  if kind.has_alpha {
    return with_alpha(pixel, byte(line, first + kind.channels - 1, depth, half))
  }

  for i, clear in @clear_color {
    if sample(line, first + i, depth) != clear { return pixel }
  }

  if @clear_color.is_empty() { pixel } else { with_alpha(pixel, 0) }
}

inline fn sample(line: [u8], index: Size, depth: Depth) -> Int {
  if depth == 16 { return line.load_be16(2 * index) }
  bit = index * depth
  (Int(line[bit / 8]) >> (8 - depth - bit % 8)) & ((1 << depth) - 1)
}

inline fn byte(line: [u8], index: Size, depth: Depth, half: Half) -> u8 {
  match depth {
    8 => line[index]
    16 => line[2 * index + Int(half is :low)]
    else => u8(sample(line, index, depth) * 255 / ((1 << depth) - 1))
  }
}
