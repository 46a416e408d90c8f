// Notices a picture whose EXIF says to show it turned or flipped.
import codec
import cursor
import /src/zlib/inflate
import ./picture { Chunk }

const orientation_tag = 0x0112

// A JPEG's EXIF has at most 64 KB, so this only stops a file that's made to exhaust memory.
const max_text_bytes = 1 << 26

// EXIF that can't be read says nothing.
pub fn is_turned(chunk: Chunk) -> Bool {
  exif = exif_in(chunk) else return false

  // Some writers leave in the label that it has in a JPEG.
  tiff = exif.strip_prefix("Exif\0\0") else exif[..]
  found = orientation(tiff) catch cursor.Error(_) { none }
  found is some(2..=8)
}

// ImageMagick and GIMP may keep it as text: an empty line, its name, its size, and lines of hex.
fn exif_in(chunk: Chunk) -> List<u8>? {
  if chunk.kind == "eXIf" { return chunk.body }

  (keyword, rest) = chunk.body.cut(0)
  if keyword != "Raw profile type exif" and keyword != "Raw profile type APP1" { return none }

  text = try text_in(chunk.kind, try rest)
  codec.from_hex((try after_fields(text, '\n', 3)).replace("\n", ""))
}

// `rest` is what follows the keyword. In iTXt, a language and a translation come before the text.
fn text_in(kind: Str, rest: [u8]) -> List<u8>? {
  match (kind, rest) {
    ("tEXt", _) => copy rest
    ("zTXt", [0, ..]) => unzipped(rest[1..])
    ("iTXt", [0, _, ..]) => copy try after_fields(rest[2..], 0, 2)
    ("iTXt", [1, 0, ..]) => unzipped(try after_fields(rest[2..], 0, 2))
    else => none
  }
}

fn after_fields(bytes: [u8], end: u8, count: Size) -> [u8]? {
  var rest = bytes
  for _ in 0..count { rest = try rest.cut(end).1 }
  rest
}

fn unzipped(stream: [u8]) -> List<u8>? {
  inflate.decompress(stream, max_text_bytes) catch _ { none }
}

// A header gives the byte order, and the place of the picture's own tags. Each of those has a type,
// a count of values, and four bytes that hold the values if they fit.
fn orientation(tiff: [u8]) -> Int? {
  var input = cursor.new(tiff)
  order: cursor.ByteOrder = match input.bytes(4) {
    ['I', 'I', 42, 0] => :little
    ['M', 'M', 0, 42] => :big
    else => return none
  }

  start = input.u32(order)
  input = cursor.new(try tiff.slice(start, tiff.size))
  for _ in 0..input.u16(order) {
    var entry = cursor.new(input.bytes(12))
    if entry.u16(order) != orientation_tag { continue }

    // The standard's type is 3, which has 16 bits. Some writers use 4, which has 32.
    return match (entry.u16(order), entry.u32(order)) {
      (3, 1) => Int(entry.u16(order))
      (4, 1) => Int(entry.u32(order))
      else => none
    }
  }

  none
}
