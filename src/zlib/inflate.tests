import codec
import /src/plain/inflate as plain
import ./streams

// These streams are from the C library, zlib.
const stored = "7801010500faff636f72616c06340212"
const fixed = "789c2bca2f4e55284210a92900419906c7"

const dynamic: Text = "78daa590890d442108055b99123ea0a8fd37b6a32d6c628cc73bf9080687687252cd38f4"
  + "6007450ec6622549059d1c11c5fa88641647b45c053c0fe6c7a627b9d89b39c864aba6d4"
  + "2482ddb48c4d25219253ecc93a2cf77aeb5d7df4ab2f48a8046992e30929a7a8d21a68a3"
  + "9996fb9a1be1068917aa6f40631ad6c806ef57226f1d4b59ad6e49ab5ab85e7947709c45"
  + "f0fd35931fb3593bde"

fn squares() -> Text { List.filled_by(120, i => "{i * i % 97}").join(" ") }
fn unhex(digits: Str) -> List<u8> { codec.from_hex(digits) else panic("it isn't hex") }

test "each kind of block is read" {
  expect decompress(unhex(stored), 5) == "coral".bytes
  expect decompress(unhex(fixed), 18) == "rose rose rose red".bytes
  expect decompress(unhex(dynamic), squares().size) == squares().bytes
}

test "a stream over the limit is refused, and a limit takes no memory" {
  expect decompress(unhex(fixed), each(0, 17)) fails Damaged {}
  expect decompress(unhex(fixed), each(19, 1 << 50)).size == 18
}

test "a stream that's cut short is refused" {
  stream = unhex(dynamic)
  for size in 0..stream.size {
    expect decompress(stream[..size], squares().size) fails Damaged {}
  }
}

test "a changed byte is refused or changes nothing, unless the checksum can't tell" {
  (stream, text) = (unhex(dynamic), squares())
  var unnoticed = List<(Int, Int)>()
  for place in 0..stream.size {
    var changed = copy stream
    for byte in 0..256 {
      changed[place] = u8(byte)
      out = decompress(changed, text.size) catch _ { continue }
      if out != text.bytes { unnoticed.push((place, byte)) }
    }
  }

  // These give other bytes with the same Adler-32. The C library accepts just these too.
  expect unnoticed == [(47, 65), (48, 139), (51, 73), (66, 111), (117, 160), (139, 97)]
}

test "literals and matches with codes of every size are read" (seed: u16, matches: u8) {
  sample = streams.generate(seed, 3, 200, matches % 100)
  expect decompress(sample.stream, sample.bytes.size) == sample.bytes
}

test "a block that outgrows its room several times is read" {
  sample = streams.generate(1, 1, 20_000, 30)
  expect sample.bytes.size > 200_000
  expect decompress(sample.stream, sample.bytes.size) == sample.bytes
}

test "a damaged stream gets the plain reader's answer" (seed: u8, place: u16, byte: u8) {
  var stream = streams.generate(seed, 2, 30, 20).stream
  stream[place % stream.size] = byte
  expected: List<u8>? = plain.decompress(stream, 5000) catch _ { none }
  found: List<u8>? = decompress(stream, 5000) catch _ { none }
  expect found == expected
}

test "a stream is read in pieces, however long wrong bytes live on" {
  (matches, blocks) = each((1, 90), (20, 24), (90, 8))
  sample = streams.generate(matches, blocks, 1500, matches)
  pieces = in_pieces(sample.stream, sample.bytes.size, min_share: 1000)
  expect pieces.size > 3 and joined(pieces) == sample.bytes
  expect in_pieces(sample.stream, sample.bytes.size - 1, min_share: 1000) fails Damaged {}
}

test "pieces get the plain reader's answer, even from a damaged stream" (
  seed: u8,
  damage: (u16, u8)?,
) {
  var stream = streams.generate(seed, 10, 150, 90).stream + streams.generate(seed, 3, 9, 0).stream
  if damage is some((place, byte)) { stream[place % stream.size] = byte }
  expected: List<u8>? = plain.decompress(stream, 99_999) catch _ { none }
  found: List<u8>? = joined(in_pieces(stream, 99_999, min_share: 100)) catch _ { none }
  expect found == expected
}

test "a stored copy of a stream isn't taken for blocks of this one" {
  inner = streams.generate(1, 60, 500, 0).stream
  size = u16(inner.size)
  block = concat([[0], size.le_bytes(), (~size).le_bytes(), inner])
  stream = concat([[0x78, 1], block, block, [3, 0], adler.of(inner + inner).value().be_bytes()])
  expect joined(in_pieces(stream, 2 * inner.size, min_share: 1000)) == inner + inner
}
