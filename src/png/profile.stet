// Notices a picture that says it isn't in sRGB.
import colors
import /src/zlib/inflate
import ./picture { Chunk }

// The largest real profiles have a few megabytes.
const max_profile_bytes = 1 << 26

// The x and y of white, red, green and blue, in 100,000ths.
const chromaticities = [31_270, 32_900, 64_000, 33_000, 30_000, 60_000, 15_000, 6_000]

// Each primary as an ICC profile has it, and the letter that begins its tags.
table Primary | letter: Str | x: F64 | y: F64 | z: F64 {
  red         | "r"         | 0.4361 | 0.2225 | 0.0139
  green       | "g"         | 0.3851 | 0.7169 | 0.0971
  blue        | "b"         | 0.1431 | 0.0606 | 0.7141
}

// The first of these chunks that a picture has decides. With none, it's taken to be in sRGB.
pub fn is_srgb(appearance: [Chunk]) -> Bool {
  if find(appearance, "cICP") is some(codes) { return codes.body == [1, 13, 0, 1] }
  if find(appearance, "iCCP") is some(icc) {
    profile = unpack(icc.body) else return false
    return Primary.all.all(primary => has_color(profile, primary) and has_curve(profile, primary))
  }

  if find(appearance, "sRGB") is not none { return true }

  appearance.all(chunk => match chunk.kind {
    "gAMA" => chunk.body.be32(0) is some(45_000..=46_000)
    "cHRM" => has_chromaticities(chunk.body)
    else => true
  })
}

fn find(chunks: [Chunk], kind: Str) -> read Chunk? {
  chunks.first_where(chunk => chunk.kind == kind)
}

fn has_chromaticities(body: [u8]) -> Bool {
  every i, wanted in chromaticities {
    body.be32(4 * i) is some(found) and (Int(found) - wanted).abs() <= 500
  }
}

fn unpack(body: [u8]) -> List<u8>? {
  (_name, rest) = body.cut(0)
  stream = try (try rest).strip_prefix([0])
  inflate.decompress(stream, max_profile_bytes) catch _ { none }
}

fn has_color(profile: [u8], primary: Primary) -> Bool {
  value = tag(profile, "{primary.letter}XYZ") else return false
  every i, wanted in [primary.x, primary.y, primary.z] {
    number(value, 8 + 4 * i) is some(found) and found.is_near(wanted, 0.01)
  }
}

fn has_curve(profile: [u8], primary: Primary) -> Bool {
  curve = tag(profile, "{primary.letter}TRC") else return false
  every step in 0..16 {
    level = F64(step) / 16.0
    light_at(curve, level) is some(light) and light.is_near(colors.srgb_to_linear(level), 0.003)
  }
}

// After a header of 128 bytes, a profile counts its tags, and gives each one's name, place and
// size.
fn tag(profile: [u8], name: Str) -> List<u8>? {
  entries = try profile.slice(132, 132 + 12 * Int(try profile.be32(128)))
  for entry in entries.chunks(12) {
    if not entry.starts_with(name) { continue }
    start = Int(entry.load_be32(4))
    return copy try profile.slice(start, start + entry.load_be32(8))
  }

  none
}

fn number(bytes: [u8], at: Int) -> F64? { F64(i32.wrap(try bytes.be32(at))) / 65_536.0 }

// `level` is under 1. It returns none for the forms that can't hold sRGB's curve, such as a gamma.
fn light_at(curve: [u8], level: F64) -> F64? {
  if curve.starts_with("curv") { return light_by_table(curve, level) }
  if curve.starts_with("para") { light_by_formula(curve, level) } else { none }
}

fn light_by_table(curve: [u8], level: F64) -> F64? {
  count = try curve.be32(8)
  if count < 2 { return none }

  place = level * F64(count - 1)
  at = 12 + 2 * (place.floor().to_int() else panic("it's less than the count"))
  (below, above) = (F64(try curve.be16(at)), F64(try curve.be16(at + 2)))
  (below + (above - below) * (place - place.floor())) / 65_535.0
}

// The letters are those of ICC's parametric curves of types 3 and 4.
fn light_by_formula(curve: [u8], level: F64) -> F64? {
  (e, f) = match try curve.be16(8) {
    3 => (0.0, 0.0)
    4 => (try number(curve, 32), try number(curve, 36))
    else => return none
  }

  (g, a, b) = (try number(curve, 12), try number(curve, 16), try number(curve, 20))
  (c, d) = (try number(curve, 24), try number(curve, 28))
  if level >= d { (a * level + b).pow(g) + e } else { c * level + f }
}
