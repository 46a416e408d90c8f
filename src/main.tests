// These tests run the real main on a simulated machine.
import codec
import file_details
import unix
import server/scenarios { CommandResult, read_file_bytes, run_command, write_file }
import ./color { Pixel }
import ./grid { Grid }
import ./plain/pictures { Whole }
import ./runs/drawing { gray, square, strip, white, wide }
import ./scene { Dot, crimson }

// A disc with a soft edge, and a hole in it.
pub fn coverage(x: Int, y: Int) -> u8 {
  match ((x - 20).pow(2) + (y - 18).pow(2)).isqrt() {
    2..=14 => 255
    15 => 100
    else => 0
  }
}

// The swatch on packaging of wild colors, which differ for each seed.
pub fn photo(seed: u32) -> List<u8> {
  drawn = square.draw((x, y) => {
    if coverage(x, y) > 0 { return scene.light(scene.red, x, y).pixel() }
    ((seed +% u32(x + 40 * y)) *% 0x9e37_79b1) | color.alpha_bits
  })

  drawn.encode()
}

pub fn with_inputs(rows: Str, steps: fn()) {
  scenarios.run(main, autostart: false, () => {
    write_file("photo.png", photo(0))
    write_file("mask.png", square.draw((x, y) => gray(coverage(x, y))).encode())
    write_file("shades.csv", "name,color,finish\n{rows}")
    steps()
  })
}

pub const usual = "photo.png mask.png shades.csv --out out"

pub fn saved_pixels(path: Str) -> Grid<Pixel> {
  pictures.decode(read_file_bytes(path) else panic("the file is missing")).pixels
}

// Onyx can't be met, since its flecks lighten it.
pub const range =
  "豆沙,#A5575B,丝绒\nRose,#A6585B,satin\nOnyx,#000000,shimmer\nPlum,#5A2040,gloss\n"

pub fn refused(message: Str) -> CommandResult {
  CommandResult { exit_code: 2, stderr: "shades: {message}\n" }
}

pub fn saved_sheet() -> Text {
  scenarios.read_file("out/contact-sheet.html") else panic("there's no sheet")
}

pub const two_shades = "rose,#8E4045,matte\nnude,#D3A088,satin\n"
pub const rose_target = color.opaque(0x8e, 0x40, 0x45)
pub const nude_target = color.opaque(0xd3, 0xa0, 0x88)

pub const both_met = """
  01 rose  matte  #8E4045 -> #8E4045  ΔE 0.00
  02 nude  satin  #D3A088 -> #D3A088  ΔE 0.00
  2 shades: 0 off target, 0 too similar to another

  """

pub fn run_on(picture: Whole, drawn_mask: Whole) -> CommandResult {
  write_file("photo.png", picture.encode())
  write_file("mask.png", drawn_mask.encode())
  run_command(usual)
}

pub data Outcome { ended: CommandResult, pixels: Grid<Pixel> }

// Recolors the scene under the dots' mask and alpha. Those that `is_changed` picks have their own
// color in place of the scene's.
pub fn outcome(all: Grid<Dot>, is_deep: Bool, is_changed: pure fn(Dot) -> Bool) -> Outcome {
  pixels = scene.swatch(scene.red).pixels.zip(all, (pixel, dot) => {
    color.with_alpha(if is_changed(dot) { dot.pixel } else { pixel }, dot.alpha())
  })

  ended = run_on(
    Whole { pixels, has_alpha: true, low_bytes: if is_deep { pixels.map(p => ~p) } else { none } },
    Whole { pixels: all.map(dot => gray(dot.coverage)) },
  )

  expect ended.exit_code == 0
  Outcome { ended, pixels: saved_pixels("out/01-a.png") }
}

// EXIF that has just this orientation.
pub fn exif_of(orientation: u8) -> List<u8> {
  digits = "4d4d 002a 00000008 0001 0112 0003 00000001 {orientation.hex(4)} 0000 00000000"
  codec.from_hex(digits.replace(" ", "")) else panic("it's hex")
}

pub fn with_exif(image: Whole, body: [u8]) -> Whole {
  Whole { ..image, appearance: [picture.Chunk { kind: "eXIf", body }] }
}

pub const blue = color.opaque(0x20, 0x40, 0x60)

// The photo is a strip, whose first 30 columns are the lipstick.
pub fn with_lipstick_beside_blue(steps: fn()) {
  with_inputs(two_shades, () => {
    write_file("photo.png", strip.draw((x, _) => if x < 30 { crimson } else { blue }).encode())
    write_file("mask.png", strip.draw((x, _) => if x < 30 { white } else { 0 }).encode())
    steps()
  })
}

// Every file in the folder, or below it.
pub fn files_in(folder: Str) -> List<Text> {
  var paths = List<Text>()
  scenarios.main_host().edit_disk((edit disk) => paths = disk.files.keys())
  paths.filter_map(path => path.cut_text("{folder}/").1.map(rest => "{rest}")).sorted()
}

// Where each card's links lead, with its preview's first.
pub fn saved_links() -> List<List<Text>> {
  page = saved_sheet()
  page.split_text("<figure ")[1..].map(card => {
    card.split_text(`<a href="`)[1..].map(rest => "{rest.cut('"').0}")
  })
}

pub const both_sizes = "--listing 7x7 --listing 3x2"

// A first run has made both shades in two sizes, and now the list has only the second.
pub fn with_rose_dropped(steps: fn()) {
  with_lipstick_beside_blue(() => {
    expect run_command("{usual} {both_sizes}").exit_code == 0
    write_file("shades.csv", "name,color,finish\nnude,#D3A088,satin\n")
    steps()
  })
}

pub fn is_folder(path: Str) -> Bool {
  scenarios.main_host().edit_disk(disk => disk.is_folder(path))
}

pub fn contents_of(folder: Str) -> List<(Text, List<u8>?)> {
  files_in(folder).map(path => (path, read_file_bytes("{folder}/{path}")))
}

pub fn make_link(target: Path, at: Path) { _ = on_disk(at, :link_to(target)) }
pub fn set_mode(path: Path, mode: Int) { _ = on_disk(path, :set_mode(mode)) }
pub fn is_link(path: Path) -> Bool { on_disk(path, :look)?.kind == :link }

// It's data and not a closure, since a closure wouldn't see the `with` below.
type DiskStep = link_to(Path) | set_mode(Int) | look

// Returns what's at `path` after the step.
fn on_disk(path: Path, step: DiskStep) -> unix.Metadata? {
  scenarios.main_host().edit_disk((edit disk) => {
    with Fs, Disk, FileInfo, FileControl = edit disk {
      take_step(path, step) catch e { panic("{e}") }
    }
  })
}

fn take_step(path: Path, step: DiskStep) -> unix.Metadata? {
  match step {
    :link_to(target) => file_details.make_symlink(target, path)
    :set_mode(mode) => file_details.chmod(path, mode)
    :look => {}
  }

  file_details.metadata(path, follow: false)
}

pub const glint = color.opaque(0xf0, 0xd0, 0xd0)
pub const dark_shades = "a,#4E1420,original\nb,#8C1F28,gloss\n"

// Crimson, with a highlight that ends at its middle.
pub fn glint_at_middle() -> Whole {
  wide.draw((x, y) => if 90 <= x < 100 and 40 <= y < 60 { glint } else { crimson })
}

// Runs on that photo, with this mask or this alpha on its right half.
pub fn run_with_right_half(level: u8, is_alpha: Bool) -> CommandResult {
  if not is_alpha {
    return run_on(glint_at_middle(), wide.draw((x, _) => if x < 100 { white } else { gray(level) }))
  }

  opaque = glint_at_middle().pixels
  cut_out =
    wide.draw((x, y) => color.with_alpha(opaque.at(x, y), if x < 100 { 255 } else { level }))
  run_on(Whole { ..cut_out, has_alpha: true }, wide.flat(white))
}

pub fn times(pixel: Pixel, light: F32) -> Pixel {
  color.Rgb.of(pixel).map(channel => channel * light).pixel()
}
