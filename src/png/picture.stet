// A picture as a PNG file holds it, and the parts of the format that reading and writing share.
import crc
import /src/color { Pixel }
import ./lines { Lines }

pub const signature: [u8; 8] = [0x89, 'P', 'N', 'G', '\r', '\n', 0x1a, '\n']

pub data Chunk { kind: Text, body: List<u8> }

// A pixel is a sample each of red, green, blue and perhaps alpha. A deep picture's samples have two
// bytes, of which the high one is first.
pub data Form { width: Size, height: Size, has_alpha: Bool = false, is_deep: Bool = false }

pub inline fn Form.sample_size(self) -> Size {
  if @is_deep { 2 } else { 1 }
}

pub inline fn Form.pixel_size(self) -> Size {
  @sample_size() * if @has_alpha { 4 } else { 3 }
}

pub inline fn Form.line_size(self) -> Size { @width * @pixel_size() }

// The high bytes of a pixel in a line.
pub inline fn Form.pixel(self, line: [u8], x: Int) -> Pixel {
  (at, sample) = (x * @pixel_size(), @sample_size())
  alpha = if @has_alpha { line[at + 3 * sample] } else { 255 }
  color.with_alpha(color.opaque(line[at], line[at + sample], line[at + 2 * sample]), alpha)
}

// The same for claims, which need a value for every `x`.
pub spec fn Form.pixel_in(self, line: [u8], x: Int) -> Pixel {
  rgb = color.opaque(@sample_in(line, x, 0), @sample_in(line, x, 1), @sample_in(line, x, 2))
  color.with_alpha(rgb, if @has_alpha { @sample_in(line, x, 3) } else { 255 })
}

// The high byte of one of a pixel's samples.
pub spec fn Form.sample_in(self, line: [u8], x: Int, channel: Int) -> u8 {
  line.get(x * @pixel_size() + channel * @sample_size()) else 0
}

pub data Picture {
  form: Form,
  lines: Lines,
  appearance: List<Chunk> = [],  // the color profile, and whatever else says how to show it
}

pub spec fn Picture.pixel_at(self, x: Int, y: Int) -> Pixel { @form.pixel_in(@lines.at(y), x) }

pub spec fn Picture.all_lines(self) -> List<List<u8>> {
  range_list(0, @form.height).map(y => @lines.at(y))
}

pub fn checksum(kind: [u8], body: [u8]) -> u32 { crc.crc32(crc.crc32(0, kind), body) }
