// Reads a PNG file of any color type and depth, interlaced or not.
import cursor
import parallel
import /src/color { Pixel }
import /src/grid { Grid }
import /src/zlib/inflate { Piece }
import ./lines { Lines }
import ./picture { Chunk, Picture }

pub table Problem | message: Str {
  not_png         | "it isn't a PNG file, so export it as one"
  truncated       | "the file is cut short"
  bad_checksum    | "a chunk's checksum is wrong"
  bad_header      | "its header isn't valid"
  unknown_chunk   | "it depends on a chunk that isn't part of PNG"
  bad_palette     | "its palette or transparency isn't valid"
  bad_pixels      | "its pixel data is damaged"
}

pub fn decode(file: [u8]) -> Picture fails Problem {
  chunks = read_chunks(file) catch cursor.Error(_) { fail Problem.truncated }
  header = read_header(chunks[0])
  format = read_format(header, chunks)
  passes = passes_of(header)

  var stream = List<u8>()
  for chunk in chunks {
    if chunk.kind == "IDAT" { stream.extend(chunk.body) }
  }

  lines = read_lines(stream, header, passes)
  Picture {
    pixels: read_pixels(lines, passes, format, :high),
    low_bytes: if header.depth == 16 { read_pixels(lines, passes, format, :low) } else { none },
    has_alpha: header.kind.has_alpha or chunks.any(chunk => chunk.kind == "tRNS"),
    appearance: chunks.filter(chunk => affects_appearance(chunk.kind, header.kind)),
  }
}

// A gray picture's profile is dropped, since it wouldn't fit the picture once that's in color.
table affects_appearance(chunk: Str, kind: Kind) -> Bool {
  "iCCP" | :gray or :gray_alpha => false
  "iCCP" or "sRGB" or "gAMA" or "cHRM" or "cICP" or "pHYs" or "eXIf" | _ => true
  _      | _                    => false
}

fn read_chunks(file: [u8]) -> List<Chunk> {
  var input = cursor.new(file.strip_prefix(picture.signature) else fail Problem.not_png)
  var chunks = List<Chunk>()
  loop {
    size = input.be32()
    name = input.bytes(4)
    body = input.bytes(size)
    if input.be32() != picture.checksum(name, body) { fail Problem.bad_checksum }

    kind = name.utf8_lossy()
    is_known = kind is "IHDR" | "PLTE" | "IDAT" | "IEND"
    if name[0] is 'A'..='Z' and not is_known { fail Problem.unknown_chunk }
    chunks.push(Chunk { kind, body })
    if kind == "IEND" { return chunks }
  }
}

table Kind   | code: u8 | channels: Int | has_alpha: Bool | min_depth: Int | max_depth: Int {
  gray       | 0        | 1             | false           | 1              | 16
  rgb        | 2        | 3             | false           | 8              | 16
  indexed    | 3        | 1             | false           | 1              | 8
  gray_alpha | 4        | 2             | true            | 8              | 16
  rgba       | 6        | 4             | true            | 8              | 16
}

type Side = Int where 1 <= it < 1 << 31  // This limit is PNG's.
type Depth = Int where 1 <= it <= 16

data Header { width: Side, height: Side, depth: Depth, kind: Kind, is_interlaced: Bool }

fn Header.pixel_bits(self) -> Int { @depth * @kind.channels }

fn read_header(chunk: Chunk) -> Header {
  if chunk.kind != "IHDR" or chunk.body.size != 13 { fail Problem.bad_header }
  [depth, code, 0, 0, interlace] = chunk.body[8..] else fail Problem.bad_header
  kind = Kind.all.first_where(kind => kind.code == code) else fail Problem.bad_header
  is_valid =
    depth.is_power_of_two() and kind.min_depth <= depth <= kind.max_depth and interlace <= 1
  if not is_valid { fail Problem.bad_header }

  width = Side.of(chunk.body.load_be32(0)) else fail Problem.bad_header
  height = Side.of(chunk.body.load_be32(4)) else fail Problem.bad_header
  Header { width, height, depth, kind, is_interlaced: interlace == 1 }
}

// Where a pass's pixels go in the picture.
data Lattice { left: Int, top: Int, x_step: Int, y_step: Int }

fn Lattice.new(left: Int, top: Int, x_step: Int, y_step: Int) -> Lattice {
  Lattice { left, top, x_step, y_step }
}

const whole: List<Lattice> = [Lattice(0, 0, 1, 1)]

const adam7: List<Lattice> = [
  Lattice(0, 0, 8, 8),
  Lattice(4, 0, 8, 8),
  Lattice(0, 4, 4, 8),
  Lattice(2, 0, 4, 4),
  Lattice(0, 2, 2, 4),
  Lattice(1, 0, 2, 2),
  Lattice(0, 1, 1, 2),
]

// Its lines are `stride` bytes apart from `start`, and each begins with the number of its filter.
data Pass { lattice: Lattice, width: Size, height: Size, start: Size, stride: Size }

fn Pass.size(self) -> Size { @height * @stride }

fn passes_of(header: Header) -> List<Pass> {
  var passes = List<Pass>(), start: Size = 0
  for lattice in if header.is_interlaced { adam7 } else { whole } {
    width = (header.width - lattice.left).ceil_div(lattice.x_step)
    height = (header.height - lattice.top).ceil_div(lattice.y_step)
    if width <= 0 or height <= 0 { continue }

    stride = 1 + (width * header.pixel_bits()).ceil_div(8)
    passes.push(Pass { lattice, width, height, start, stride })
    start = Size.of(i128(stride) * height + start) else fail Problem.bad_header
  }

  passes
}

// The lines of each pass.
fn read_lines(stream: [u8], header: Header, passes: [Pass]) -> List<Lines> {
  size = passes.sum(pass => pass.size())
  pieces = inflate.in_pieces(stream, size) catch _ { fail Problem.bad_pixels }
  if pieces.sum(piece => piece.own().size) != size { fail Problem.bad_pixels }
  if passes.size == 1 { return [unfiltered(pieces, header, passes[0])] }

  bytes = inflate.joined(pieces)
  parallel.map(passes, pass => {
    unfiltered([Piece { bytes: bytes[pass.start..][..pass.size()], start: 0 }], header, pass)
  })
}

fn unfiltered(take pieces: List<Piece>, header: Header, pass: Pass) -> Lines {
  step = header.pixel_bits().ceil_div(8)
  Lines.unfiltered(pieces, pass.stride, step) catch _ { fail Problem.bad_pixels }
}

// `clear_color` has the samples of the one color that's transparent, or is empty.
data Format { header: Header, palette: List<Pixel> = [], clear_color: List<u16> = [] }

fn read_format(header: Header, chunks: [Chunk]) -> Format {
  alphas = body_of(chunks, "tRNS")
  if header.kind is not :indexed {
    if alphas.is_empty() { return Format { header } }
    if header.kind.has_alpha or alphas.size != 2 * header.kind.channels { fail Problem.bad_palette }
    return Format { header, clear_color: alphas.chunks(2).map(pair => pair.load_be16(0)) }
  }

  rgb = body_of(chunks, "PLTE")
  if rgb.size % 3 != 0 or alphas.size > rgb.size / 3 { fail Problem.bad_palette }
  var palette = rgb.chunks(3).map(entry => color.opaque(entry[0], entry[1], entry[2]))
  for i, alpha in alphas { palette[i] = with_alpha(palette[i], alpha) }
  Format { header, palette }
}

fn body_of(chunks: [Chunk], kind: Str) -> List<u8> {
  chunks.first_where(chunk => chunk.kind == kind)?.body else []
}

inline fn with_alpha(pixel: Pixel, alpha: u8) -> Pixel {
  (pixel & color.color_bits) | (u32(alpha) << 24)
}

// Which byte to take from a sample of 16 bits.
type Half = high | low

fn read_pixels(lines: [Lines], passes: [Pass], format: Format, half: Half) -> Grid<Pixel> {
  rows = parallel.filled_by(format.header.height, y => {
    var row = List.filled(format.header.width, u32(0))
    for i, pass in passes {
      Lattice { left, top, x_step, y_step } = pass.lattice
      if y % y_step != top { continue }
      line = lines[i].line(y / y_step)
      for x in 0..pass.width { row[left + x * x_step] = format.pixel(line, x, half) }
    }

    row
  })

  Grid { width: format.header.width, rows }
}

inline fn Format.pixel(self, line: [u8], x: Size, half: Half) -> Pixel {
  Header { depth, kind, .. } = @header
  if kind is :indexed {
    return @palette.get(sample(line, x, depth)) else fail Problem.bad_palette
  }

  first = x * kind.channels
  next = if kind.channels >= 3 { 1 } else { 0 }  // A gray pixel's one sample is read three times.
  pixel = color.opaque(
    byte(line, first, depth, half),
    byte(line, first + next, depth, half),
    byte(line, first + 2 * next, depth, half),
  )

  if kind.has_alpha {
    return with_alpha(pixel, byte(line, first + kind.channels - 1, depth, half))
  }

  for i, clear in @clear_color {
    if sample(line, first + i, depth) != clear { return pixel }
  }

  if @clear_color.is_empty() { pixel } else { with_alpha(pixel, 0) }
}

inline fn sample(line: [u8], index: Size, depth: Depth) -> Int {
  if depth == 16 { return line.load_be16(2 * index) }
  bit = index * depth
  (Int(line[bit / 8]) >> (8 - depth - bit % 8)) & ((1 << depth) - 1)
}

inline fn byte(line: [u8], index: Size, depth: Depth, half: Half) -> u8 {
  match depth {
    8 => line[index]
    16 => line[2 * index + Int(half is :low)]
    else => u8(sample(line, index, depth) * 255 / ((1 << depth) - 1))
  }
}
