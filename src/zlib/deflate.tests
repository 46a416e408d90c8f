import random
import ./inflate

// One segment, in a code of its own. Other tests use it to write a stream by hand.
pub fn segment(bytes: [u8]) -> List<u8> {
  var out = List.filled(room_for(bytes.size), u8(0))
  out.truncate(Coder(bytes).put_segment(bytes, edit out))
  out
}

fn reads_back(parts: [List<u8>]) -> Bool {
  whole = parts.flat_map(part => copy part)
  stream = concat([header, parts.flat_map(part => segment(part)), trailer(adler.of(whole))])
  inflate.decompress(stream, whole.size) == whole
}

test "any segments read back" (parts: List<List<u8>>) { expect reads_back(parts) }

test "runs of every length read back" {
  for length in 0..540 {
    expect reads_back([[1, 2] + List.filled(length, u8(7)) + [3]])
  }
}

test "counts that would make too deep a tree read back" {
  var bytes = List<u8>(), count = 1, next = 2
  for byte in 0..20 {
    for _ in 0..count { bytes.extend([u8(byte), 99]) }
    (count, next) = (next, count + next)
  }

  expect huffman.code_sizes(count_symbols(bytes, [])).all(size => size <= 14)
  expect reads_back([bytes])
}

test "flat and skewed bytes shrink" {
  expect segment(List.filled(100_000, u8(0))).size < 300
  expect segment(List.filled_by(8000, i => u8(i % 3))).size < 2200
}

// Mostly small steps either way, as a filtered photo has, with one byte in `rarity` of any value.
fn noise(size: Size, spread: Int, rarity: Int, seed: Int) -> List<u8> {
  var rng = random.new(seed)
  List.filled_by(size, _ => {
    u8.wrap(
      if rng.below(rarity) == 0 { rng.below(256) } else { rng.below(spread) - rng.below(spread) }
    )
  })
}

test "noise of any strength reads back" (extra: u8, spread: u8, rarity: u16) {
  expect reads_back([noise(8200 + Int(extra), 2 + spread % 70, 1 + Int(rarity), extra)])
}

test "noise takes little more than its entropy" {
  // A triangle that's 17 wide has 3.88 bits a byte.
  expect segment(noise(40_000, 9, 100_000, 1)).size < 40_000 * 4 / 8
}

test "a code writes any bytes, and is replaced once they change" {
  quiet = noise(9000, 3, 100_000, 1)
  other = each(noise(9000, 30, 100_000, 2), noise(9000, 1, 1, 3), List.filled(9000, u8(128)))
  var coder = Coder(quiet), out = List.filled(room_for(other.size), u8(0))
  size = coder.put_segment(other, edit out)
  expect inflate.decompress(concat([header, out[..size], trailer(adler.of(other))]), 9000) == other

  coder.adapt(noise(9000, 3, 100_000, 4))
  expect coder == Coder(quiet)
  coder.adapt(other)
  expect coder == Coder(other)
}

test "noise that fills more than one stretch reads back" {
  expect reads_back([noise(150_000, 28, 1_000_000, 1)])
}
