// Writes PNG files. Every variant of a photo has the same rows above and below the swatch, so a
// file is made of bands of rows, and the bands that match the photo's are only compressed once.
import parallel
import /src/color { Pixel }
import /src/zlib/adler { Checksum }
import /src/zlib/deflate
import ./picture { Picture }

// A band of about this many pixels is filtered and compressed within a core's cache.
const band_pixels = 65_536

const paeth_filter = 4

pub type Encoder { base: read Picture, band_height: Size, bands: List<Band> }

// `chunk` is a whole IDAT chunk, and `checksum` is that of the lines in it.
data Band { chunk: List<u8>, checksum: Checksum }

pub fn Encoder.new(base: Picture, pixels_per_band: Size = band_pixels) -> Encoder {
  band_height = pixels_per_band.ceil_div(base.pixels.width)
  bands = parallel.filled_by(base.pixels.height().ceil_div(band_height), index => {
    compress_band(base, band_rows(base, band_height, index))
  })

  Encoder { base, band_height, bands }
}

// Passes `add` the pieces of a file for `image`, which has the size and depth of the base.
pub fn Encoder.write<E>(self, image: Picture, add: fn([u8]) fails E) {
  require header(image) == header(@base)

  add(picture.signature)
  add(chunk("IHDR", header(image)))
  for kept in image.appearance { add(chunk(kept.kind, kept.body)) }
  add(chunk("IDAT", deflate.header))

  var checksum = adler.of([])
  for index, ready in @bands {
    rows = band_rows(image, @band_height, index)
    if is_same_band(image, @base, rows) {
      add(ready.chunk)
      checksum = checksum.then(ready.checksum)
    } else {
      band = compress_band(image, rows)
      add(band.chunk)
      checksum = checksum.then(band.checksum)
    }
  }

  add(chunk("IDAT", deflate.trailer(checksum)))
  add(chunk("IEND", []))
}

pub fn encode(image: Picture) -> List<u8> {
  var file = List<u8>()
  Encoder(image).write(image, piece => file.extend(piece))
  file
}

fn chunk(kind: Str, body: [u8]) -> List<u8> {
  concat([u32(body.size).be_bytes(), kind, body, picture.checksum(kind, body).be_bytes()])
}

fn header(image: Picture) -> List<u8> {
  depth: u8 = if image.low_bytes is none { 8 } else { 16 }
  color_type: u8 = if image.has_alpha { 6 } else { 2 }
  concat([
    u32(image.pixels.width).be_bytes(),
    u32(image.pixels.height()).be_bytes(),
    [depth, color_type, 0, 0, 0],
  ])
}

data Rows { top: Size, bottom: Size }

fn band_rows(image: Picture, band_height: Size, index: Size) -> Rows {
  Rows { top: index * band_height, bottom: min((index + 1) * band_height, image.pixels.height()) }
}

// The row above a band counts too, since the band's first row is filtered against it.
fn is_same_band(first: Picture, second: Picture, rows: Rows) -> Bool {
  for y in max(rows.top - 1, 0)..rows.bottom {
    if first.pixels.rows[y] != second.pixels.rows[y] { return false }
    if first.low_bytes is some(ours) and second.low_bytes is some(theirs) {
      if ours.rows[y] != theirs.rows[y] { return false }
    }
  }

  true
}

fn compress_band(image: Picture, rows: Rows) -> Band {
  step = channels(image) * if image.low_bytes is none { 1 } else { 2 }
  size = step * image.pixels.width
  var lines = List.filled((rows.bottom - rows.top) * (size + 1), u8(paeth_filter))
  var previous = if rows.top == 0 { List.filled(size, u8(0)) } else { samples(image, rows.top - 1) }
  for y in rows.top..rows.bottom {
    line = samples(image, y)
    start = (y - rows.top) * (size + 1) + 1
    filter(line, previous, step, edit lines[start..start + size])
    previous = line
  }

  Band { chunk: chunk("IDAT", deflate.segment(lines)), checksum: adler.of(lines) }
}

fn channels(image: Picture) -> Size {
  if image.has_alpha { 4 } else { 3 }
}

fn samples(image: Picture, y: Size) -> List<u8> {
  high = pack(image.pixels.rows[y], image.has_alpha)
  low_bytes = image.low_bytes else return high
  interleave(high, pack(low_bytes.rows[y], image.has_alpha))
}

simd fn pack(row: [Pixel], has_alpha: Bool) -> List<u8> {
  if has_alpha { pack_channels(row, 4) } else { pack_channels(row, 3) }
}

// The loop is only vectorized where `count` is a constant.
inline fn pack_channels(row: [Pixel], count: Size) -> List<u8> {
  var bytes = List.filled(row.size * count, u8(0))
  for x, pixel in row {
    for channel in 0..count { bytes[count * x + channel] = u8.wrap(pixel >> (8 * channel)) }
  }

  bytes
}

simd fn interleave(high: [u8], low: [u8]) -> List<u8> {
  require high.size == low.size

  var bytes = List.filled(2 * high.size, u8(0))
  for i in 0..high.size {
    bytes[2 * i] = high[i]
    bytes[2 * i + 1] = low[i]
  }

  bytes
}

// `step` is how many bytes back the pixel to the left is.
simd fn filter(line: [u8], previous: [u8], step: Size, edit out: [u8]) {
  require step <= line.size, previous.size == line.size, out.size == line.size

  for i in 0..step { out[i] = line[i] -% previous[i] }
  for i in step..line.size {
    out[i] = line[i] -% picture.paeth(line[i - step], previous[i], previous[i - step])
  }
}
