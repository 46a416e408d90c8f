import /src/zlib/adler
import /src/zlib/deflate

fn icc(green: u32) -> Chunk {
  profile = concat(["gXYZ", u32(8).be_bytes(), "XYZ ", [0, 0, 0, 0], green.be_bytes()])
  stream = concat([deflate.header, deflate.segment(profile), deflate.trailer(adler.of(profile))])
  Chunk { kind: "iCCP", body: concat(["Photoshop ICC profile", [0, 0], stream]) }
}

fn gamma(value: u32) -> Chunk { Chunk { kind: "gAMA", body: value.be_bytes()[..] } }

expect is_srgb([]) and is_srgb([gamma(45_455)]) and not is_srgb([gamma(100_000)])
expect is_srgb([gamma(100_000), icc(0x6299)])
expect not is_srgb([icc(0x348d)])  // Adobe RGB
expect not is_srgb([icc(0x4abf)])  // Display P3
expect not is_srgb([Chunk { kind: "iCCP", body: [1, 0, 0, 9] }])
