// Writes EXIF in the ways that cameras and editors do, as a check on src/png/exif.
import codec
import /src/png/picture { Chunk }
import /src/png/template
import /src/zlib/adler
import /src/zlib/deflate

pub type Few = Int where 0 <= it <= 3
pub type Orientation = Int where 0 <= it <= 10

pub data Exif {
  orientation: Orientation,
  is_big_endian: Bool = true,
  is_long: Bool = false,     // The standard has 16 bits, but some writers use 32.
  has_prefix: Bool = false,  // as in a JPEG
  gap: Few = 0,              // bytes between the header and the tags
  tags_before: Few = 0,
  tags_after: Few = 0,
}

pub fn Exif.is_turned(self) -> Bool { 2 <= @orientation <= 8 }

// Each other tag has a value that would be a turn, and the thumbnail is turned too.
pub fn Exif.bytes(self) -> List<u8> {
  entries = List.filled_by(@tags_before, i => @entry(0x100 + i, 3))
    + [@entry(0x112, @orientation)]
    + List.filled_by(@tags_after, i => @entry(0x128 + i, 2))
  concat([
    if @has_prefix { "Exif\0\0" } else { "" },
    if @is_big_endian { "MM" } else { "II" },
    @number(42, 2),
    @number(8 + @gap, 4),
    List.filled(@gap, u8(0)),
    @directory(entries, 8 + @gap + 6 + 12 * entries.size),
    @directory([@entry(0x112, 6)], 0),
  ])
}

fn Exif.directory(self, entries: [List<u8>], next: Int) -> List<u8> {
  @number(entries.size, 2) + entries.flatten() + @number(next, 4)
}

fn Exif.entry(self, tag: Int, value: Int) -> List<u8> {
  (kind, field) = if @is_long { (4, @number(value, 4)) } else { (3, @number(value, 2) + [0, 0]) }
  @number(tag, 2) + @number(kind, 2) + @number(1, 4) + field
}

fn Exif.number(self, value: Int, size: Size) -> List<u8> {
  little = List.filled_by(size, i => u8.wrap(value >> (8 * i)))
  if @is_big_endian { little.reversed() } else { little }
}

pub type Holder = own_chunk | text | zipped_text | utf8_text | zipped_utf8_text

pub data Placed { exif: Exif, holder: Holder, is_app1: Bool = false, is_after_pixels: Bool = false }

pub fn Placed.chunk(self) -> Chunk {
  bytes = @exif.bytes()
  name = if @is_app1 { "APP1" } else { "exif" }
  lines = bytes.chunks(36).map(part => "{codec.hex(part)}\n").join("")
  text = "\n{name}\n{"{bytes.size}".pad_start(8)}\n{lines}"
  zipped = concat([deflate.header, deflate.segment(text), deflate.trailer(adler.of(text))])
  keyword = "Raw profile type {name}\0"
  match @holder {
    :own_chunk => Chunk { kind: "eXIf", body: bytes }
    :text => Chunk { kind: "tEXt", body: concat([keyword, text]) }
    :zipped_text => Chunk { kind: "zTXt", body: concat([keyword, [0], zipped]) }
    :utf8_text => Chunk { kind: "iTXt", body: concat([keyword, [0, 0], "en\0EXIF\0", text]) }
    :zipped_utf8_text => Chunk { kind: "iTXt", body: concat([keyword, [1, 0, 0, 0], zipped]) }
  }
}

// A PNG file with these added, just after its header or just before its end.
pub fn added_to(file: [u8], all: [Placed]) -> List<u8> {
  var out = copy file
  for placed in all {
    Chunk { kind, body } = placed.chunk()
    at = if placed.is_after_pixels { out.size - 12 } else { 33 }
    out = concat([out[..at], template.chunk(kind, body), out[at..]])
  }

  out
}
