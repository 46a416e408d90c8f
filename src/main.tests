// These tests run the real main on a simulated machine.
import codec
import file_details
import unix
import server/scenarios { CommandResult, read_file_bytes, run_command, write_file }
import ./color { Pixel }
import ./finish { Finish }
import ./grid { Grid }
import ./plain/pictures { Whole }
import ./runs/drawing { gray, square, strip, white, wide }
import ./scene { Dot, crimson }

// A disc with a soft edge, and a hole in it.
fn coverage(x: Int, y: Int) -> u8 {
  match ((x - 20).pow(2) + (y - 18).pow(2)).isqrt() {
    2..=14 => 255
    15 => 100
    else => 0
  }
}

// The swatch on packaging of wild colors, which differ for each seed.
pub fn photo(seed: u32) -> List<u8> {
  drawn = square.draw((x, y) => {
    if coverage(x, y) > 0 { return scene.light(scene.red, x, y).pixel() }
    ((seed +% u32(x + 40 * y)) *% 0x9e37_79b1) | color.alpha_bits
  })

  drawn.encode()
}

pub fn with_inputs(rows: Str, steps: fn()) {
  scenarios.run(main, autostart: false, () => {
    write_file("photo.png", photo(0))
    write_file("mask.png", square.draw((x, y) => gray(coverage(x, y))).encode())
    write_file("shades.csv", "name,color,finish\n{rows}")
    steps()
  })
}

pub const usual = "photo.png mask.png shades.csv --out out"

pub fn saved_pixels(path: Str) -> Grid<Pixel> {
  pictures.decode(read_file_bytes(path) else panic("the file is missing")).pixels
}

test "the packaging stays the same, and has no effect on the swatch" (
  finish: Finish,
  target: u32,
  seed: u32,
) with scenarios {
  with_inputs("a,{color.hex(target)},{finish.name}\n", () => {
    write_file("other.png", photo(seed))
    expect run_command(usual).exit_code == 0
    expect run_command("other.png mask.png shades.csv -o again").exit_code == 0

    original = saved_pixels("photo.png")
    first = saved_pixels("out/01-a.png")
    second = saved_pixels("again/01-a.png")
    for y in 0..scene.side {
      for x in 0..scene.side {
        expect first.at(x, y)
          == if coverage(x, y) == 0 { original.at(x, y) } else { second.at(x, y) }
      }
    }
  })
}

// Onyx can't be met, since its flecks lighten it.
pub const range =
  "豆沙,#A5575B,丝绒\nRose,#A6585B,satin\nOnyx,#000000,shimmer\nPlum,#5A2040,gloss\n"

pub fn refused(message: Str) -> CommandResult {
  CommandResult { exit_code: 2, stderr: "shades: {message}\n" }
}

pub fn saved_sheet() -> Text {
  scenarios.read_file("out/contact-sheet.html") else panic("there's no sheet")
}

test "the layers are written only when they're asked for" with scenarios {
  with_inputs("a,#112233,matte\n", () => {
    expect run_command(usual).exit_code == 0
    expect read_file_bytes("out/layer-measured.png") is none

    expect run_command("{usual} --layers").exit_code == 0
    expect saved_pixels("out/layer-measured.png") == grid.filled_by(40, 40, (x, y) => {
      level: u8 = if coverage(x, y) == 255 and scene.highlight(x, y) == 0.0 { 255 } else { 0 }
      gray(level)
    })

    expect saved_pixels("out/layer-shading.png").map(pixel => u8.wrap(pixel) > 0)
      == grid.filled_by(40, 40, (x, y) => coverage(x, y) > 0)

    expect run_command("photo.png out/layer-measured.png shades.csv -o out --layers").exit_code == 2
  })
}

test "a flat photo in another color space gets those two cautions" with scenarios {
  with_inputs("a,#112233,gloss\n", () => {
    expect run_command(usual).stderr == ""

    linear = picture.Chunk { kind: "gAMA", body: u32(100_000).be_bytes()[..] }
    flat = Whole { ..square.flat(scene.red), appearance: [linear] }
    write_file("photo.png", flat.encode())
    for text in [run_command(usual).stderr, saved_sheet()] {
      expect text.contains("in sRGB") and text.contains("no highlights")
    }
  })
}

test "shades that are made together get the files that they would alone" with scenarios {
  rows =
    List.filled_by(40, i => "a,#{(0x20_3040 + 0x04_0302 * i).hex(6)},{Finish.all[i % 2].name}\n")
  with_inputs(rows.join(""), () => {
    expect run_command(usual).exit_code == 0
    for i in [0, 3, 5, 39] {
      write_file("one.csv", "name,color,finish\n{rows[i]}")
      expect run_command("photo.png mask.png one.csv -o alone").exit_code == 0
      expect saved_pixels("out/{(i + 1).zero_pad(2)}-a.png") == saved_pixels("alone/01-a.png")
    }
  })
}

test "a variant keeps the photo's profile, resolution and EXIF, but not its comments"
    with scenarios {
  with_inputs("a,#112233,matte\n", () => {
    kinds: List<Text> = ["iCCP", "sRGB", "gAMA", "cHRM", "cICP", "pHYs", "eXIf", "tEXt"]
    var tagged = pictures.decode(photo(0))
    tagged.appearance = kinds.map(kind => picture.Chunk { kind, body: kind.bytes })
    write_file("photo.png", tagged.encode())

    expect run_command(usual).exit_code == 0
    saved = pictures.decode(read_file_bytes("out/01-a.png") else panic("the file is missing"))
    expect saved.appearance == tagged.appearance[..7]
  })
}

pub const two_shades = "rose,#8E4045,matte\nnude,#D3A088,satin\n"
pub const rose_target = color.opaque(0x8e, 0x40, 0x45)
pub const nude_target = color.opaque(0xd3, 0xa0, 0x88)

pub const both_met = """
  01 rose  matte  #8E4045 -> #8E4045  ΔE 0.00
  02 nude  satin  #D3A088 -> #D3A088  ΔE 0.00
  2 shades: 0 off target, 0 too similar to another

  """

pub fn run_on(picture: Whole, drawn_mask: Whole) -> CommandResult {
  write_file("photo.png", picture.encode())
  write_file("mask.png", drawn_mask.encode())
  run_command(usual)
}

pub data Outcome { ended: CommandResult, pixels: Grid<Pixel> }

// Recolors the scene under the dots' mask and alpha. Those that `is_changed` picks have their own
// color in place of the scene's.
pub fn outcome(all: Grid<Dot>, is_deep: Bool, is_changed: pure fn(Dot) -> Bool) -> Outcome {
  pixels = scene.swatch(scene.red).pixels.zip(all, (pixel, dot) => {
    color.with_alpha(if is_changed(dot) { dot.pixel } else { pixel }, dot.alpha())
  })

  ended = run_on(
    Whole { pixels, has_alpha: true, low_bytes: if is_deep { pixels.map(p => ~p) } else { none } },
    Whole { pixels: all.map(dot => gray(dot.coverage)) },
  )

  expect ended.exit_code == 0
  Outcome { ended, pixels: saved_pixels("out/01-a.png") }
}

// EXIF that has just this orientation.
pub fn exif_of(orientation: u8) -> List<u8> {
  digits = "4d4d 002a 00000008 0001 0112 0003 00000001 {orientation.hex(4)} 0000 00000000"
  codec.from_hex(digits.replace(" ", "")) else panic("it's hex")
}

pub fn with_exif(image: Whole, body: [u8]) -> Whole {
  Whole { ..image, appearance: [picture.Chunk { kind: "eXIf", body }] }
}

test "EXIF that's upright, or can't be read, is kept" with scenarios {
  tagged = with_exif(strip.flat(crimson), each(exif_of(1), copy exif_of(3)[..9]))
  with_inputs(two_shades, () => {
    expect run_on(tagged, strip.flat(white)).exit_code == 0
    for path in ["out/01-rose.png", "out/02-nude.png"] {
      saved = pictures.decode(read_file_bytes(path) else panic("the file is missing"))
      expect saved.appearance == tagged.appearance
    }
  })
}

pub const blue = color.opaque(0x20, 0x40, 0x60)

// The photo is a strip, whose first 30 columns are the lipstick.
pub fn with_lipstick_beside_blue(steps: fn()) {
  with_inputs(two_shades, () => {
    write_file("photo.png", strip.draw((x, _) => if x < 30 { crimson } else { blue }).encode())
    write_file("mask.png", strip.draw((x, _) => if x < 30 { white } else { 0 }).encode())
    steps()
  })
}

// Every file in the folder, or below it.
pub fn files_in(folder: Str) -> List<Text> {
  var paths = List<Text>()
  scenarios.main_host().edit_disk((edit disk) => paths = disk.files.keys())
  paths.filter_map(path => path.cut_text("{folder}/").1.map(rest => "{rest}")).sorted()
}

// Where each card's links lead, with its preview's first.
pub fn saved_links() -> List<List<Text>> {
  page = saved_sheet()
  page.split_text("<figure ")[1..].map(card => {
    card.split_text(`<a href="`)[1..].map(rest => "{rest.cut('"').0}")
  })
}

pub const both_sizes = "--listing 7x7 --listing 3x2"

// A first run has made both shades in two sizes, and now the list has only the second.
pub fn with_rose_dropped(steps: fn()) {
  with_lipstick_beside_blue(() => {
    expect run_command("{usual} {both_sizes}").exit_code == 0
    write_file("shades.csv", "name,color,finish\nnude,#D3A088,satin\n")
    steps()
  })
}

pub fn is_folder(path: Str) -> Bool {
  scenarios.main_host().edit_disk(disk => disk.is_folder(path))
}

pub fn contents_of(folder: Str) -> List<(Text, List<u8>?)> {
  files_in(folder).map(path => (path, read_file_bytes("{folder}/{path}")))
}

pub fn make_link(target: Path, at: Path) { _ = on_disk(at, :link_to(target)) }
pub fn set_mode(path: Path, mode: Int) { _ = on_disk(path, :set_mode(mode)) }
pub fn is_link(path: Path) -> Bool { on_disk(path, :look)?.kind == :link }

// It's data and not a closure, since a closure wouldn't see the `with` below.
type DiskStep = link_to(Path) | set_mode(Int) | look

// Returns what's at `path` after the step.
fn on_disk(path: Path, step: DiskStep) -> unix.Metadata? {
  scenarios.main_host().edit_disk((edit disk) => {
    with Fs, Disk, FileInfo, FileControl = edit disk {
      take_step(path, step) catch e { panic("{e}") }
    }
  })
}

fn take_step(path: Path, step: DiskStep) -> unix.Metadata? {
  match step {
    :link_to(target) => file_details.make_symlink(target, path)
    :set_mode(mode) => file_details.chmod(path, mode)
    :look => {}
  }

  file_details.metadata(path, follow: false)
}

const cherry = color.opaque(0x4e, 0x14, 0x20)
const wine = color.opaque(0x8c, 0x1f, 0x28)
const glint = color.opaque(0xf0, 0xd0, 0xd0)
const dark_shades = "a,#4E1420,original\nb,#8C1F28,gloss\n"
const dark_pictures: List<(Text, Pixel)> = [("out/01-a.png", cherry), ("out/02-b.png", wine)]

fn distance(light: color.Rgb, target: Pixel) -> F64 {
  light.lab().difference(color.Rgb.of(target).lab())
}

// Crimson, with a highlight that ends at its middle.
fn glint_at_middle() -> Whole {
  wide.draw((x, y) => if 90 <= x < 100 and 40 <= y < 60 { glint } else { crimson })
}

// Runs on that photo, with this mask or this alpha on its right half.
fn run_with_right_half(level: u8, is_alpha: Bool) -> CommandResult {
  if not is_alpha {
    return run_on(glint_at_middle(), wide.draw((x, _) => if x < 100 { white } else { gray(level) }))
  }

  opaque = glint_at_middle().pixels
  cut_out =
    wide.draw((x, y) => color.with_alpha(opaque.at(x, y), if x < 100 { 255 } else { level }))
  run_on(Whole { ..cut_out, has_alpha: true }, wide.flat(white))
}

test "a half that's nearly solid comes out in its shade, and not gray" with scenarios {
  with_inputs(dark_shades, () => {
    expect run_with_right_half(249, each(false, true)).exit_code == 0
    for (path, target) in dark_pictures {
      lights = saved_pixels(path).map(color.Rgb.of)
      half = lights.rows.flat_map(row => copy row[100..])
      total = color.Rgb {
        red: half.sum(light => light.red),
        green: half.sum(light => light.green),
        blue: half.sum(light => light.blue),
      }

      for light in [lights.at(110, 50), lights.at(190, 10), total.map(sum => sum / 10_000.0)] {
        expect distance(light, target) <= 2.0
      }
    }
  })
}

// Whether a run that succeeded has a caution with this word, which the sheet has to agree on.
fn is_cautioned(ended: CommandResult, word: Str) -> Bool {
  expect ended.exit_code == 0
  is_logged = ended.stderr.contains(word)
  expect saved_sheet().split_text("</h1>")[1].split_text("<main>")[0].contains(word) == is_logged
  is_logged
}

test "a half that's nearly solid gets a caution, and no flag" with scenarios {
  is_alpha = each(false, true)
  with_inputs(dark_shades, () => {
    ended = run_with_right_half(249, is_alpha)
    expect is_cautioned(ended, "solid") and ended.stdout.contains(": 0 off target, 0 too similar")
    expect run_with_right_half(250, is_alpha).stderr == ""
  })
}

test "exactly a tenth of the weight may be in pixels that aren't solid" with scenarios {
  soft = each(25, 26)
  with_inputs(dark_shades, () => {
    drawn = wide.draw((x, _) => gray(if x < 135 { 255 } else if x < 135 + soft { 153 } else { 0 }))
    ended = run_on(glint_at_middle(), drawn)
    expect is_cautioned(ended, "solid") == (soft == 26) and ended.stderr.is_empty() == (soft == 25)
  })
}

fn times(pixel: Pixel, light: F32) -> Pixel {
  color.Rgb.of(pixel).map(channel => channel * light).pixel()
}

test "a coral whose red reaches 255 gets a caution, and no flag" with scenarios {
  exposure: F32 = each(1.0, 0.7)
  coral =
    wide.draw((x, _) => times(color.opaque(0xf0, 0x78, 0x64), exposure * (0.5 + F32(x) / 200.0)))
  with_inputs("c,#4E1420,satin\n", () => {
    ended = run_on(coral, wide.flat(white))
    expect is_cautioned(ended, "overexposed") == (exposure == 1.0)
    expect ended.stdout.contains(": 0 off target")
  })
}

test "exactly 1 in 20 solid pixels may be cut off, and white ones don't count" with scenarios {
  clipped = color.opaque(0xff, 0x24, 0x30)
  (bright, count, is_over) =
    each((clipped, 1000, false), (clipped, 1001, true), (white, 2000, false))
  with_inputs(dark_shades, () => {
    ended = run_on(
      wide.draw((x, y) => if 100 * x + y < count { bright } else { crimson }),
      wide.flat(white),
    )
    expect is_cautioned(ended, "overexposed") == is_over
  })
}

fn glint_at_left(pixel: pure fn(Int) -> Pixel) -> Whole {
  wide.draw((x, y) => if 40 <= x < 50 and 40 <= y < 50 { glint } else { pixel(x) })
}

test "a part that's a little more orange comes out in the shade, and not grayish" with scenarios {
  two_tones = glint_at_left(x => if x < 120 { crimson } else { color.opaque(0xb4, 0x3c, 0x24) })
  with_inputs(dark_shades, () => {
    ended = run_on(two_tones, wide.flat(white))
    expect ended.exit_code == 0 and ended.stderr == ""
    for (path, target) in dark_pictures {
      lights = saved_pixels(path).map(color.Rgb.of)
      expect distance(lights.at(10, 50), target) <= 3.0
      expect distance(lights.at(170, 50), target) <= 3.0
      expect lights.at(45, 45).green > 0.5
    }
  })
}

const brightest_shades = "a,#FF0000,original\nb,#FFFFFF,original\n"

// Crimson whose light rises evenly across it, to as far above 1 as it starts below.
fn lit_from(least: F32) -> Whole {
  glint_at_left(x => times(crimson, least + 2.0 * (1.0 - least) * F32(x) / 199.0))
}

test "the brightest targets keep a soft light's shading" with scenarios {
  with_inputs(brightest_shades, () => {
    expect run_on(lit_from(0.88), wide.flat(white)).exit_code == 0
    for path in ["out/01-a.png", "out/02-b.png"] {
      reds = saved_pixels(path).map(pixel => Int(u8.wrap(pixel)))
      expect reds.at(0, 80) <= 244 and reds.at(50, 80) >= reds.at(0, 80) + 4
    }
  })
}

test "they're flagged in a stronger light, and met exactly with no shading" with scenarios {
  with_inputs(brightest_shades, () => {
    missed = run_on(lit_from(0.7), wide.flat(white))
    expect missed.exit_code == 0 and missed.stdout.contains(": 2 off target")

    met = run_on(wide.flat(crimson), wide.flat(white))
    expect met.exit_code == 0 and met.stdout.contains(": 0 off target, 0 too similar")
    expect saved_pixels("out/01-a.png") == wide.flat(color.opaque(255, 0, 0)).pixels
    expect saved_pixels("out/02-b.png") == wide.flat(white).pixels
  })
}

test "a photo that deserves all four cautions gets them in order, and no flag" with scenarios {
  linear = picture.Chunk { kind: "gAMA", body: u32(100_000).be_bytes()[..] }
  clipped = Whole { ..wide.flat(color.opaque(0xff, 0x24, 0x30)), appearance: [linear] }
  with_inputs("a,#4E1420,matte\n", () => {
    ended = run_on(clipped, wide.draw((x, _) => if x < 100 { white } else { gray(249) }))
    expect ended.exit_code == 0
    expect ended.stdout.lines()[0] == "01 a  matte  #4E1420 -> #4E1420  ΔE 0.00"

    page = saved_sheet()
    (logged, shown) = (ended.stderr.lines(), page.split_text("<p class='warning'>"))
    expect logged.size == 4 and shown.size == 5
    for i, word in ["sRGB", "solid", "overexposed", "no highlights"] {
      expect logged[i].contains(word) and shown[i + 1].cut('<').0.contains(word)
    }
  })
}

test "white is flagged sooner than it would flatten a swatch that's mostly in shadow"
    with scenarios {
  shadowed = wide.draw((x, _) => if x < 120 { color.opaque(0x8c, 0x1c, 0x26) } else { crimson })
  with_inputs("a,#FFFFFF,original\n", () => {
    ended = run_on(shadowed, wide.flat(white))
    expect ended.exit_code == 0
    expect ended.stdout.contains("#FFFFFF -> #F2F2F2") and ended.stdout.contains("OFF TARGET")

    saved = saved_pixels("out/01-a.png")
    expect color.hex(saved.at(10, 50)) == "#E9E9E9" and saved.at(190, 50) == white
  })
}
