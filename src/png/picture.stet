// A picture as a PNG file holds it, and the parts of the format that reading and writing share.
import crc
import /src/color { Pixel }
import /src/grid { Grid }

pub const signature: [u8; 8] = [0x89, 'P', 'N', 'G', '\r', '\n', 0x1a, '\n']

pub data Chunk { kind: Text, body: List<u8> }

pub data Picture {
  pixels: Grid<Pixel>,
  low_bytes: Grid<Pixel>? = none,  // the rest of each sample, in a picture with 16 bits
  has_alpha: Bool = false,
  appearance: List<Chunk> = [],  // the color profile, and whatever else says how to show it
}

pub fn checksum(kind: [u8], body: [u8]) -> u32 { crc.crc32(crc.crc32(0, kind), body) }

// Whichever neighbor is nearest to `left + above - corner`.
pub inline fn paeth(left: u8, above: u8, corner: u8) -> u8 {
  across = i16(above) - i16(corner)
  down = i16(left) - i16(corner)
  from_corner = (across + down).abs()
  other = if down.abs() <= from_corner { above } else { corner }
  if across.abs() <= min(down.abs(), from_corner) { left } else { other }
}
