// Runs the real main on a simulated machine, with inputs that several tests share. The tests
// themselves are in runs/, by subject.
import server/scenarios { CommandResult, run_command, write_file }
import ./color { Pixel }
import ./plain/grid { Grid }
import ./plain/pictures { Whole }
import ./runs/disk { saved_pixels }
import ./runs/drawing { blue, glint_at_middle, gray, square, strip, white, wide }
import ./scene { Dot, crimson }

pub const usual = "photo.png mask.png shades.csv --out out"

// Onyx can't be met, since its flecks lighten it.
pub const range =
  "豆沙,#A5575B,丝绒\nRose,#A6585B,satin\nOnyx,#000000,shimmer\nPlum,#5A2040,gloss\n"

pub const two_shades = "rose,#8E4045,matte\nnude,#D3A088,satin\n"
pub const dark_shades = "a,#4E1420,original\nb,#8C1F28,gloss\n"
pub const rose_target = color.opaque(0x8e, 0x40, 0x45)
pub const nude_target = color.opaque(0xd3, 0xa0, 0x88)

pub const both_met = """
  01 rose  matte  #8E4045 -> #8E4045  ΔE 0.00
  02 nude  satin  #D3A088 -> #D3A088  ΔE 0.00
  2 shades: 0 off target, 0 too similar to another

  """

// A disc with a soft edge, and a hole in it.
pub fn coverage(x: Int, y: Int) -> u8 {
  match ((x - 20).pow(2) + (y - 18).pow(2)).isqrt() {
    2..=14 => 255
    15 => 100
    else => 0
  }
}

// The swatch on packaging of wild colors, which differ for each seed.
pub fn photo(seed: u32) -> List<u8> {
  drawn = square.draw((x, y) => {
    if coverage(x, y) > 0 { return scene.light(scene.red, x, y).pixel() }
    ((seed +% u32(x + 40 * y)) *% 0x9e37_79b1) | color.alpha_bits
  })

  drawn.encode()
}

// The photo and the mask are of that disc, and the list has these rows.
pub fn with_inputs(rows: Str, steps: fn()) {
  scenarios.run(main, autostart: false, () => {
    write_file("photo.png", photo(0))
    write_file("mask.png", square.draw((x, y) => gray(coverage(x, y))).encode())
    write_file("shades.csv", "name,color,finish\n{rows}")
    steps()
  })
}

// The photo is a strip, whose first 30 columns are the lipstick.
pub fn with_lipstick_beside_blue(steps: fn()) {
  with_inputs(two_shades, () => {
    write_file("photo.png", strip.draw((x, _) => if x < 30 { crimson } else { blue }).encode())
    write_file("mask.png", strip.draw((x, _) => if x < 30 { white } else { 0 }).encode())
    steps()
  })
}

pub const both_sizes = "--listing 7x7 --listing 3x2"

// A first run has made both shades in two sizes, and now the list has only the second.
pub fn with_rose_dropped(steps: fn()) {
  with_lipstick_beside_blue(() => {
    expect run_command("{usual} {both_sizes}").exit_code == 0
    write_file("shades.csv", "name,color,finish\nnude,#D3A088,satin\n")
    steps()
  })
}

pub fn run_on(picture: Whole, drawn_mask: Whole) -> CommandResult {
  write_file("photo.png", picture.encode())
  write_file("mask.png", drawn_mask.encode())
  run_command(usual)
}

// Runs on `glint_at_middle`, with this mask or this alpha on its right half.
pub fn run_with_right_half(level: u8, is_alpha: Bool) -> CommandResult {
  if not is_alpha {
    return run_on(glint_at_middle(), wide.draw((x, _) => if x < 100 { white } else { gray(level) }))
  }

  opaque = glint_at_middle().pixels
  cut_out =
    wide.draw((x, y) => color.with_alpha(opaque.at(x, y), if x < 100 { 255 } else { level }))
  run_on(Whole { ..cut_out, has_alpha: true }, wide.flat(white))
}

pub data Outcome { ended: CommandResult, pixels: Grid<Pixel> }

// Recolors the scene under the dots' mask and alpha. Those that `is_changed` picks have their own
// color in place of the scene's.
pub fn outcome(all: Grid<Dot>, is_deep: Bool, is_changed: pure fn(Dot) -> Bool) -> Outcome {
  pixels = scene.swatch(scene.red).pixels.zip(all, (pixel, dot) => {
    color.with_alpha(if is_changed(dot) { dot.pixel } else { pixel }, dot.alpha())
  })

  ended = run_on(
    Whole { pixels, has_alpha: true, low_bytes: if is_deep { pixels.map(p => ~p) } else { none } },
    Whole { pixels: all.map(dot => gray(dot.coverage)) },
  )

  expect ended.exit_code == 0
  Outcome { ended, pixels: saved_pixels("out/01-a.png") }
}

pub fn refused(message: Str) -> CommandResult {
  CommandResult { exit_code: 2, stderr: "shades: {message}\n" }
}
