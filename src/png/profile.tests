import colors
import /src/zlib/adler
import /src/zlib/deflate

fn words(numbers: [Int]) -> List<u8> { numbers.flat_map(n => u32.wrap(n).be_bytes()[..].list()) }

fn xyz(x: Int, y: Int, z: Int) -> List<u8> { concat(["XYZ ", words([0, x, y, z])]) }

fn sampled(points: [u16]) -> List<u8> {
  concat(["curv", words([0, points.size]), points.flat_map(point => point.be_bytes()[..].list())])
}

fn formula(kind: Int, numbers: [Int]) -> List<u8> {
  concat(["para", words([0, kind << 16]), words(numbers)])
}

// These are from a real sRGB profile.
const srgb_formula: List<Int> = [0x2_6666, 0xf2a7, 0x0d59, 0x13d0, 0x0a5b]

const srgb_tags: List<(Text, List<u8>)> = [
  ("rXYZ", xyz(0x6fa0, 0x38f5, 0x0390)),
  ("bXYZ", xyz(0x249f, 0x0f84, 0xb6c4)),
  ("gXYZ", xyz(0x6297, 0xb787, 0x18d9)),
  ("rTRC", formula(3, srgb_formula)),
  ("gTRC", formula(3, srgb_formula)),
  ("bTRC", formula(3, srgb_formula)),
]

// sRGB's profile, with one tag replaced.
fn profile_with(name: Str, value: [u8]) -> List<u8> {
  var head = List.filled(128, u8(0)) + words([srgb_tags.size]), values = List<u8>()
  for (tag, usual) in srgb_tags {
    bytes = if tag == name { value } else { usual[..] }
    head += concat([tag, words([132 + 12 * srgb_tags.size + values.size, bytes.size])])
    values.extend(bytes)
  }

  head + values
}

fn packed(profile: [u8]) -> Chunk {
  stream = concat([deflate.header, deflate.segment(profile), deflate.trailer(adler.of(profile))])
  Chunk { kind: "iCCP", body: concat(["Photoshop ICC profile", [0, 0], stream]) }
}

fn icc_with(name: Str, value: [u8]) -> Chunk { packed(profile_with(name, value)) }

fn gamma(value: u32) -> Chunk { Chunk { kind: "gAMA", body: value.be_bytes()[..] } }

expect is_srgb([]) and is_srgb([gamma(45_455)]) and not is_srgb([gamma(100_000)])
expect is_srgb([gamma(100_000), icc_with("gXYZ", xyz(0x6299, 0xb785, 0x18da))])
expect not is_srgb([icc_with("gXYZ", xyz(0x348d, 0xa02c, 0x0f95))])  // Adobe RGB
expect not is_srgb([icc_with("gXYZ", xyz(0x4abf, 0xb137, 0x0ab9))])  // Display P3
expect not is_srgb([Chunk { kind: "iCCP", body: [1, 0, 0, 9] }])

test "a linear profile isn't sRGB, though it has the same primaries" {
  expect not is_srgb([icc_with("gTRC", sampled([0x100]))])
}

fn table_of(size: Int, light: fn(F64) -> F64) -> List<u8> {
  sampled(List.filled_by(size, i => {
    u16((65_535.0 * light(F64(i) / F64(size - 1))).round().to_int_clamped(0, 65_535))
  }))
}

test "sRGB's curve is known in each form that profiles give it" {
  curve = each(
    formula(4, srgb_formula + [0, 0]),
    table_of(26, colors.srgb_to_linear),
    table_of(1024, colors.srgb_to_linear),
  )

  expect is_srgb([icc_with(each("rTRC", "gTRC", "bTRC"), curve)])
}

// In 256ths.
type Gamma = u16 where 128 <= it <= 768

test "no plain gamma is sRGB's curve, in any form or channel" (power: Gamma) {
  curve = each(
    sampled([]),
    sampled([power]),
    formula(0, [256 * Int(power)]),
    formula(3, [256 * Int(power), 0x1_0000, 0, 0, 0]),
    table_of(256, level => level.pow(F64(power) / 256.0)),
  )

  expect not is_srgb([icc_with(each("rTRC", "gTRC", "bTRC"), curve)])
}

test "each number of each primary has to be sRGB's" {
  (name, usual) = srgb_tags[each(0..3)]
  at = each(8, 12, 16)
  var value = copy usual
  value.store_be32(at, u32.wrap(Int(usual.load_be32(at)) + each(-1000, 1000)))
  expect not is_srgb([icc_with(name, value)])
}

test "each number of a cHRM chunk has to be sRGB's" {
  var numbers: List<Int> = [31_269, 32_899, 63_999, 33_001, 30_000, 60_000, 15_000, 5_999]
  expect is_srgb([Chunk { kind: "cHRM", body: words(numbers) }])
  numbers[each(0..8)] += each(-1000, 1000)
  expect not is_srgb([Chunk { kind: "cHRM", body: words(numbers) }])
}

test "each code of a cICP chunk has to be sRGB's" {
  var codes: List<u8> = [1, 13, 0, 1]
  expect is_srgb([Chunk { kind: "cICP", body: codes }])
  codes[each(0..4)] ^= 1
  expect not is_srgb([Chunk { kind: "cICP", body: codes }])
}

test "a damaged profile is read without a panic, and one that's cut short isn't sRGB" (
  place: u16,
  byte: u8,
) {
  var profile = profile_with("rTRC", table_of(26, colors.srgb_to_linear))
  expect not is_srgb([packed(profile[..place % profile.size])])
  profile[place % profile.size] = byte
  _ = is_srgb([packed(profile)])
}
