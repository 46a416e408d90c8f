import colors
import /src/zlib/adler
import /src/zlib/deflate

fn words(numbers: [Int]) -> List<u8> { numbers.flat_map(n => u32.wrap(n).be_bytes()[..].list()) }

fn xyz(x: Int, y: Int, z: Int) -> List<u8> { concat(["XYZ ", words([0, x, y, z])]) }

fn sampled(points: [u16]) -> List<u8> {
  concat(["curv", words([0, points.size]), points.flat_map(point => point.be_bytes()[..].list())])
}

fn formula(kind: Int, numbers: [Int]) -> List<u8> {
  concat(["para", words([0, kind << 16]), words(numbers)])
}

// These are from a real sRGB profile.
const srgb_formula: List<Int> = [0x2_6666, 0xf2a7, 0x0d59, 0x13d0, 0x0a5b]

const srgb_tags: List<(Text, List<u8>)> = [
  ("rXYZ", xyz(0x6fa0, 0x38f5, 0x0390)),
  ("bXYZ", xyz(0x249f, 0x0f84, 0xb6c4)),
  ("gXYZ", xyz(0x6297, 0xb787, 0x18d9)),
  ("rTRC", formula(3, srgb_formula)),
  ("gTRC", formula(3, srgb_formula)),
  ("bTRC", formula(3, srgb_formula)),
]

// sRGB's profile, with one tag replaced.
fn profile_with(name: Str, value: [u8]) -> List<u8> {
  var head = List.filled(128, u8(0)) + words([srgb_tags.size]), values = List<u8>()
  for (tag, usual) in srgb_tags {
    bytes = if tag == name { value } else { usual[..] }
    head += concat([tag, words([132 + 12 * srgb_tags.size + values.size, bytes.size])])
    values.extend(bytes)
  }

  head + values
}

fn packed(profile: [u8]) -> Chunk {
  stream = concat([deflate.header, deflate.segment(profile), deflate.trailer(adler.of(profile))])
  Chunk { kind: "iCCP", body: concat(["Photoshop ICC profile", [0, 0], stream]) }
}

fn icc_with(name: Str, value: [u8]) -> Chunk { packed(profile_with(name, value)) }

fn gamma(value: u32) -> Chunk { Chunk { kind: "gAMA", body: value.be_bytes()[..] } }

expect is_srgb([]) and is_srgb([gamma(45_455)]) and not is_srgb([gamma(100_000)])
expect is_srgb([gamma(100_000), icc_with("gXYZ", xyz(0x6299, 0xb785, 0x18da))])
expect not is_srgb([icc_with("gXYZ", xyz(0x348d, 0xa02c, 0x0f95))])  // Adobe RGB
expect not is_srgb([icc_with("gXYZ", xyz(0x4abf, 0xb137, 0x0ab9))])  // Display P3
expect not is_srgb([Chunk { kind: "iCCP", body: [1, 0, 0, 9] }])

test "a linear profile isn't sRGB, though it has the same primaries" {
  expect not is_srgb([icc_with("gTRC", sampled([0x100]))])
}
