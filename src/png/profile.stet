// Notices a picture that says it isn't in sRGB. Of the three primaries, green is the one that sets
// Adobe RGB, Display P3 and ProPhoto RGB furthest apart from it.
import /src/zlib/inflate
import ./picture { Chunk }

// The largest real profiles have a few megabytes.
const max_profile_bytes = 1 << 26

// The first of these chunks that a picture has decides. With none, it's taken to be in sRGB.
pub fn is_srgb(appearance: [Chunk]) -> Bool {
  if find(appearance, "cICP") is some(codes) { return codes.body.starts_with([1, 13]) }
  if find(appearance, "iCCP") is some(icc) {
    return green_x(icc.body) is some(x) and 0.375 < x < 0.395
  }

  if find(appearance, "sRGB") is not none { return true }

  appearance.all(chunk => match chunk.kind {
    "gAMA" => chunk.body.be32(0) is some(45_000..=46_000)
    "cHRM" => chunk.body.be32(16) is some(29_500..=30_500)
    else => true
  })
}

fn find(chunks: [Chunk], kind: Str) -> read Chunk? {
  chunks.first_where(chunk => chunk.kind == kind)
}

// The X of an ICC profile's green primary, or none if it can't be read.
fn green_x(body: [u8]) -> F64? {
  (_name, rest) = body.cut(0)
  stream = try (try rest).strip_prefix([0])
  profile = inflate.decompress(stream, max_profile_bytes) catch _ { return none }
  offset = try profile.be32((try profile.find_bytes("gXYZ")) + 4)
  F64(try profile.be32(Int(offset) + 8)) / 65_536.0
}
