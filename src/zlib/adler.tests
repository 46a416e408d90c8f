fn plain_checksum(bytes: [u8]) -> u32 {
  var low = 1, high = 0
  for byte in bytes {
    low = (low + byte) % 65_521
    high = (high + low) % 65_521
  }

  u32(high * 65_536 + low)
}

expect of("Wikipedia").value() == 0x11e6_0398

test "joined checksums match a plain one" (first: List<u8>, second: List<u8>) {
  expect of(first).then(of(second)).value() == plain_checksum(first + second)
}

test "full blocks of the largest byte don't wrap" {
  bytes = List.filled(70_000, u8(255))
  expect of(bytes).then(of(bytes)).value() == plain_checksum(bytes + bytes)
}
