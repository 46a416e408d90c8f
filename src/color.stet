// Colors in three forms: sRGB bytes as a file stores them, linear light for mixing, and CIELAB for
// judging how different two colors look.
import colors

// Eight bits each of red, green, blue and alpha, with red lowest.
pub type Pixel = u32

pub const color_bits: Pixel = 0x00ff_ffff
pub const alpha_bits: Pixel = 0xff00_0000

// Linear light, in which 1 is the brightest that a picture can hold.
pub data Rgb { red: F32, green: F32, blue: F32 }

// A row of sRGB bytes, with each channel in a list of its own.
pub data Levels { red: List<u8> = [], green: List<u8> = [], blue: List<u8> = [] }

// CIELAB, with D65 as its white.
pub data Lab { lightness: F64, a: F64, b: F64 }

pub const light_of_byte: List<F32> =
  List.filled_by(256, byte => F32(colors.srgb_to_linear(F64(byte) / 255.0)))

pub inline fn opaque(red: u8, green: u8, blue: u8) -> Pixel {
  u32(red) | (u32(green) << 8) | (u32(blue) << 16) | alpha_bits
}

pub inline fn with_alpha(pixel: Pixel, alpha: u8) -> Pixel {
  (pixel & color_bits) | (u32(alpha) << 24)
}

pub inline fn alpha_of(pixel: Pixel) -> u8 { u8(pixel >> 24) }

pub fn hex(pixel: Pixel) -> Text { "#{(pixel.swap_bytes() >> 8).hex(6).upper_ascii()}" }

// sRGB's curve is a straight line below this much light.
pub const knee: F32 = 0.0031308

const slope: F32 = 12.92 * 255.0

// Above the knee it's a polynomial in the fourth root, within 0.02 of a step of the true curve.
const powers: [F32; 5] = [-16.595734, 50.988174, 283.58286, -82.47508, 19.505587]

// Encodes linear light as an sRGB byte, and clips it as a camera would.
pub inline fn to_byte(light: F32) -> u8 {
  root = light.abs().sqrt().sqrt()
  curved =
    (((powers[4] * root + powers[3]) * root + powers[2]) * root + powers[1]) * root + powers[0]
  level = if light < knee { light * slope } else { curved }
  u8((level + 0.5).to_int_clamped(0, 255))
}

// What `to_byte` rounds, without the errors of an F32.
pub fn unrounded_level(light: F64) -> F64 {
  if light < F64(knee) { return light * F64(slope) }
  var level = 0.0
  for coefficient in reverse powers { level = level * light.sqrt().sqrt() + F64(coefficient) }
  level
}

pub inline fn Rgb.of_bytes(red: u8, green: u8, blue: u8) -> Rgb {
  Rgb { red: light_of_byte[red], green: light_of_byte[green], blue: light_of_byte[blue] }
}

pub inline fn Rgb.of(pixel: Pixel) -> Rgb {
  Rgb.of_bytes(u8.wrap(pixel), u8.wrap(pixel >> 8), u8.wrap(pixel >> 16))
}

pub inline fn Rgb.pixel(self) -> Pixel { opaque(to_byte(@red), to_byte(@green), to_byte(@blue)) }

pub inline fn Rgb.channels(self) -> [F32; 3] { [@red, @green, @blue] }

pub inline fn Rgb.map(self, f: fn(F32) -> F32) -> Rgb {
  Rgb { red: f(@red), green: f(@green), blue: f(@blue) }
}

pub inline fn Rgb.zip(self, other: Rgb, f: fn(F32, F32) -> F32) -> Rgb {
  Rgb { red: f(@red, other.red), green: f(@green, other.green), blue: f(@blue, other.blue) }
}

pub inline fn Rgb.dot(self, other: Rgb) -> F32 {
  @red * other.red + @green * other.green + @blue * other.blue
}

pub inline fn Rgb.luminance(self) -> F32 {
  @dot(Rgb { red: 0.2126729, green: 0.7151522, blue: 0.072175 })
}

pub fn Rgb.lab(self) -> Lab {
  x = lab_curve(@dot(Rgb { red: 0.4124564, green: 0.3575761, blue: 0.1804375 }) / 0.95047)
  y = lab_curve(@luminance())
  z = lab_curve(@dot(Rgb { red: 0.0193339, green: 0.119192, blue: 0.9503041 }) / 1.08883)
  Lab { lightness: 116.0 * y - 16.0, a: 500.0 * (x - y), b: 200.0 * (y - z) }
}

fn lab_curve(share: F64) -> F64 {
  if share > 216.0 / 24389.0 { share.cbrt() } else { (24389.0 / 27.0 * share + 16.0) / 116.0 }
}

// The CIEDE2000 difference, as Sharma, Wu and Dalal (2005) give it. About 1 is the least that a
// trained eye sees.
pub fn Lab.difference(self, other: Lab) -> F64 {
  stretch = 1.5 - 0.5 * vividness((@a.hypot(@b) + other.a.hypot(other.b)) / 2.0)
  (first_chroma, first_hue) = polar(@a * stretch, @b)
  (second_chroma, second_hue) = polar(other.a * stretch, other.b)

  // Hues are compared and averaged the short way around the circle.
  gap = second_hue - first_hue
  turn = if gap.abs() <= 180.0 { gap } else { gap - 360.0 * gap.sign() }
  hue = (first_hue + turn / 2.0).floor_mod(360.0)
  chroma = (first_chroma + second_chroma) / 2.0
  from_middle = ((@lightness + other.lightness) / 2.0 - 50.0).powi(2)

  lightness_step =
    (other.lightness - @lightness) / (1.0 + 0.015 * from_middle / (20.0 + from_middle).sqrt())
  chroma_step = (second_chroma - first_chroma) / (1.0 + 0.045 * chroma)
  hue_step = 2.0 * (first_chroma * second_chroma).sqrt() * sine(turn / 2.0)
    / (1.0 + 0.015 * chroma * hue_weight(hue))
  rotation = -2.0 * vividness(chroma) * sine(60.0 * (-((hue - 275.0) / 25.0).powi(2)).exp())

  squares = lightness_step.powi(2) + chroma_step.powi(2) + hue_step.powi(2)
  (squares + rotation * chroma_step * hue_step).sqrt()
}

// Returns the chroma, and the hue in degrees.
fn polar(a: F64, b: F64) -> (F64, F64) { (a.hypot(b), b.atan2(a).to_degrees().floor_mod(360.0)) }

fn vividness(chroma: F64) -> F64 { (chroma.powi(7) / (chroma.powi(7) + F64(25).powi(7))).sqrt() }

fn hue_weight(hue: F64) -> F64 {
  1.0
    - 0.17 * cosine(hue - 30.0)
    + 0.24 * cosine(2.0 * hue)
    + 0.32 * cosine(3.0 * hue + 6.0)
    - 0.2 * cosine(4.0 * hue - 63.0)
}

fn sine(degrees: F64) -> F64 { degrees.to_radians().sin() }
fn cosine(degrees: F64) -> F64 { degrees.to_radians().cos() }
