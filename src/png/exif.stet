// Notices a picture whose EXIF says to show it turned or flipped.
import cursor
import ./picture { Chunk }

const orientation_tag = 0x0112

// EXIF that can't be read says nothing.
pub fn is_turned(chunk: Chunk) -> Bool {
  if chunk.kind != "eXIf" { return false }

  // Some writers leave in the label that it has in a JPEG.
  tiff = chunk.body.strip_prefix("Exif\0\0") else chunk.body[..]
  found = orientation(tiff) catch cursor.Error(_) { none }
  found is some(2..=8)
}

// A header gives the byte order, and the place of the picture's own tags. Each of those has a type,
// a count of values, and four bytes that hold the values if they fit.
fn orientation(tiff: [u8]) -> Int? {
  var input = cursor.new(tiff)
  order: cursor.ByteOrder = match input.bytes(4) {
    ['I', 'I', 42, 0] => :little
    ['M', 'M', 0, 42] => :big
    else => return none
  }

  start = input.u32(order)
  input = cursor.new(try tiff.slice(start, tiff.size))
  for _ in 0..input.u16(order) {
    var entry = cursor.new(input.bytes(12))
    if entry.u16(order) != orientation_tag { continue }

    // The standard's type is 3, which has 16 bits. Some writers use 4, which has 32.
    return match (entry.u16(order), entry.u32(order)) {
      (3, 1) => Int(entry.u16(order))
      (4, 1) => Int(entry.u32(order))
      else => none
    }
  }

  none
}
