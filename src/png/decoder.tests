import random
import /src/plain/pictures
import /src/zlib/adler

// A file with these lines in one stored block. `form` is the depth, color type and interlacing.
fn file(width: u32, height: u32, form: [u8; 3], lines: [u8], extra: [Chunk] = []) -> List<u8> {
  header = concat([width.be_bytes(), height.be_bytes(), [form[0], form[1], 0, 0, form[2]]])
  size = u16(lines.size)
  sum = adler.of(lines).value()
  stream = concat([[0x78, 1, 1], size.le_bytes(), (~size).le_bytes(), lines, sum.be_bytes()])

  var chunks: List<Chunk> = [chunk("IHDR", header)], out = copy picture.signature[..]
  chunks.extend(extra)
  chunks.extend([chunk("IDAT", stream[..3]), chunk("IDAT", stream[3..]), chunk("IEND", [])])
  for Chunk { kind, body } in chunks {
    out += concat([u32(body.size).be_bytes(), kind, body, picture.checksum(kind, body).be_bytes()])
  }

  out
}

fn chunk(kind: Str, body: [u8]) -> Chunk { Chunk { kind, body } }

fn reds(bytes: [u8]) -> List<List<u8>> {
  pictures.decode(bytes).pixels.map(pixel => u8.wrap(pixel)).rows
}

test "each filter is undone" {
  lines: List<u8> = [0, 10, 20, 1, 5, 255, 2, 1, 2, 3, 7, 1, 4, 1, 1]
  expect reds(file(2, 5, [8, 0, 0], lines)) == [[10, 20], [5, 4], [6, 6], [10, 9], [11, 11]]
}

test "small depths are scaled to a byte" {
  expect reds(file(3, 1, [1, 0, 0], [0, 0b1010_0000])) == [[255, 0, 255]]
  expect reds(file(3, 1, [2, 0, 0], [0, 0b0110_1100])) == [[85, 170, 255]]
}

test "interlaced passes are woven together" {
  lines: List<u8> = [0, 1, 0, 3, 0, 7, 9, 0, 2, 0, 8, 0, 4, 5, 6]
  expect reds(file(3, 3, [8, 0, 1], lines)) == [[1, 2, 3], [4, 5, 6], [7, 8, 9]]
}

test "all 16 bits are kept" {
  found = pictures.decode(file(1, 1, [16, 6, 0], [0, 1, 2, 3, 4, 5, 6, 7, 8]))
  expect found.pixels.rows == [[0x0705_0301]] and found.low_bytes?.at(0, 0) == 0x0806_0402
}

test "palettes and a clear color give alpha" {
  palette = [chunk("PLTE", [1, 2, 3, 4, 5, 6]), chunk("tRNS", [9])]
  expect pictures.decode(file(2, 1, [8, 3, 0], [0, 1, 0], palette)).pixels.rows
    == [[0xff06_0504, 0x0903_0201]]
  expect pictures.decode(file(1, 1, [8, 3, 0], [0, 2], palette)) fails :bad_palette

  keyed = pictures.decode(
    file(2, 1, [8, 2, 0], [0, 1, 2, 3, 1, 2, 4], [chunk("tRNS", [0, 1, 0, 2, 0, 3])])
  )
  expect keyed.has_alpha and keyed.pixels.rows == [[0x0003_0201, 0xff04_0201]]
}

test "a profile is kept, and a comment isn't" {
  extra = [chunk("iCCP", [1]), chunk("tEXt", [2])]
  expect pictures.decode(file(1, 1, [8, 2, 0], [0, 1, 2, 3], extra)).appearance == extra[..1]
  expect pictures.decode(file(1, 1, [8, 0, 0], [0, 1], extra)).appearance == []
}

test "bad files are refused with the reason" {
  var good = file(1, 1, [8, 0, 0], [0, 1])
  for size in 8..good.size { expect pictures.decode(good[..size]) fails :truncated }
  good[20] = 1
  expect pictures.decode(good) fails :bad_checksum
  expect pictures.decode([0xff, 0xd8, 0xff]) fails :not_png
  expect pictures.decode(file(0, 1, [8, 0, 0], [])) fails :bad_header
  expect pictures.decode(file(0x7fff_ffff, 0x7fff_ffff, [16, 6, 0], [])) fails :bad_header
  expect pictures.decode(file(1_000_000, 1_000_000, [8, 6, 0], [0])) fails :bad_pixels
  expect pictures.decode(file(1, 1, [8, 0, 0], [5, 1])) fails :bad_pixels
  expect pictures.decode(file(1, 1, [8, 0, 0], [0, 1], [chunk("CgBI", [])])) fails :unknown_chunk
}

test "no header makes it panic, whatever the amount of data" {
  form: [u8; 3] = [each(0, 1, 3, 4, 8, 16, 32), u8(each(0..8)), each(0, 1)]
  for size in 0..60 {
    found = pictures.decode(file(3, 2, form, List.filled(size, u8(4)))) catch _ { continue }
    expect found.pixels.width == 3 and found.pixels.height() == 2
  }
}

test "gray with or without alpha is spread over the colors" {
  expect pictures.decode(file(2, 1, [8, 0, 0], [0, 1, 2])).pixels.rows
    == [[0xff01_0101, 0xff02_0202]]
  expect pictures.decode(file(2, 1, [8, 4, 0], [0, 1, 2, 3, 4])).pixels.rows
    == [[0x0201_0101, 0x0403_0303]]
}

// Masks are read this way, and are often gray or indexed.
test "`decode_with` is given the lines that `decode` keeps, in every form" {
  palette = [chunk("PLTE", [1, 2, 3, 4, 5, 6]), chunk("tRNS", [9])]
  bytes = each(
    file(2, 2, [8, 0, 0], [0, 0, 255, 0, 100, 1]),
    file(3, 2, [1, 0, 0], [0, 0b1010_0000, 0, 0b0110_0000]),
    file(1, 2, [16, 4, 0], [0, 1, 2, 3, 4, 0, 5, 6, 7, 8]),
    file(2, 2, [8, 3, 0], [0, 1, 0, 0, 0, 1], palette),
    file(3, 3, [8, 0, 1], [0, 1, 0, 3, 0, 7, 9, 0, 2, 0, 8, 0, 4, 5, 6]),
    file(1, 2, [8, 2, 0], [0, 1, 2, 3, 0, 4, 5, 6]),
  )

  whole = decode(bytes)
  expect decode_with(bytes, (_, line) => copy line)
    == (whole.form, List.filled_by(whole.form.height, y => copy whole.lines.line(y)))
}

// The pass that each pixel of an interlaced picture is in, as PNG's standard draws it.
const pass_numbers: List<Text> = [
  "16462646", "77777777", "56565656", "77777777", "36463646", "77777777", "56565656", "77777777",
]

// The file's lines, with no filter. A pixel is a list of its samples.
fn plain_lines(rows: [List<List<Int>>], depth: Int, is_interlaced: Bool) -> List<u8> {
  var out = List<u8>()
  for pass in 1..=7 {
    for y, row in rows {
      var bits = List<Int>()
      for x, samples in row {
        number = if is_interlaced { Int(pass_numbers[y % 8][x % 8] - '0') } else { 1 }
        if number != pass { continue }
        for value in samples {
          for shift in reverse 0..depth { bits.push((value >> shift) & 1) }
        }
      }

      if bits.is_empty() { continue }
      out.push(0)
      for i, bit in bits {
        if i % 8 == 0 { out.push(0) }
        out[out.size - 1] |= u8(bit << (7 - i % 8))
      }
    }
  }

  out
}

// A pixel's bytes in a Picture. `clear` is the color that's transparent, or is empty.
fn plain_pixel(samples: [Int], depth: Int, clear: [Int]) -> List<u8> {
  most = (1 << depth) - 1
  var all = if samples.size <= 2 { List.filled(2, samples[0]) + samples } else { copy samples }
  if not clear.is_empty() {
    all.push(if samples == clear { 0 } else { most })
  }

  if depth < 16 { return all.map(value => u8(value * 255 / most)) }
  all.flat_map(value => copy u16(value).be_bytes()[..])
}

type Few = Int where 1 <= it <= 19

test "every sample is read, at any depth and interlaced or not" (
  width: Few,
  height: Few,
  seed: u8,
  is_interlaced: Bool,
  has_clear: Bool,
) {
  var rng = random.new(seed)
  for (code, channels) in [(0, 1), (4, 2), (2, 3), (6, 4)] {
    for depth in [1, 2, 4, 8, 16].filter(bits => bits >= 8 or channels == 1) {
      rows = List.filled_by(
        height,
        _ => List.filled_by(width, _ => List.filled_by(channels, _ => Int(rng.below(1 << depth)))),
      )
      clear = if has_clear and channels % 2 == 1 { rows[height - 1][width - 1][..] } else { [] }
      extra = List.filled(
        Int(not clear.is_empty()),
        chunk("tRNS", clear.flat_map(value => copy u16(value).be_bytes()[..])),
      )
      form = [u8(depth), u8(code), u8(is_interlaced)]
      found =
        decode(file(u32(width), u32(height), form, plain_lines(rows, depth, is_interlaced), extra))
      for y, row in rows {
        expect found.lines.line(y) == row.flat_map(samples => plain_pixel(samples, depth, clear))
      }
    }
  }
}
