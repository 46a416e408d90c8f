import ./inflate

fn reads_back(parts: [List<u8>]) -> Bool {
  whole = parts.flat_map(part => copy part)
  stream = concat([header, parts.flat_map(part => segment(part)), trailer(adler.of(whole))])
  inflate.decompress(stream, whole.size) == whole
}

test "any segments read back" (parts: List<List<u8>>) { expect reads_back(parts) }

test "runs of every length read back" {
  for length in 0..540 {
    expect reads_back([[1, 2] + List.filled(length, u8(7)) + [3]])
  }
}

test "counts that would make too deep a tree read back" {
  var bytes = List<u8>(), count = 1, next = 2
  for byte in 0..20 {
    for _ in 0..count { bytes.extend([u8(byte), 99]) }
    (count, next) = (next, count + next)
  }

  expect code_sizes(count_symbols(bytes, [])).all(size => size <= 14)
  expect reads_back([bytes])
}

test "flat and skewed bytes shrink" {
  expect segment(List.filled(100_000, u8(0))).size < 300
  expect segment(List.filled_by(8000, i => u8(i % 3))).size < 2200
}
