// The full pictures: what they keep of the photo, and how the swatch looks in them.
import server/scenarios { read_file_bytes, run_command, write_file }
import /src/color { Pixel }
import /src/finish { Finish }
import /src/main {
  coverage, dark_shades, photo, run_on, run_with_right_half, two_shades, usual, with_inputs,
}
import /src/plain/grid
import /src/plain/pictures { Whole }
import /src/png/picture
import /src/scene { crimson }
import ./disk { saved_pixels }
import ./drawing { exif_of, glint, gray, strip, times, white, wide, with_exif }

// The files.

test "the packaging stays the same, and has no effect on the swatch" (
  finish: Finish,
  target: u32,
  seed: u32,
) with scenarios {
  with_inputs("a,{color.hex(target)},{finish.name}\n", () => {
    write_file("other.png", photo(seed))
    expect run_command(usual).exit_code == 0
    expect run_command("other.png mask.png shades.csv -o again").exit_code == 0

    original = saved_pixels("photo.png")
    first = saved_pixels("out/01-a.png")
    second = saved_pixels("again/01-a.png")
    for y in 0..scene.side {
      for x in 0..scene.side {
        expect first.at(x, y)
          == if coverage(x, y) == 0 { original.at(x, y) } else { second.at(x, y) }
      }
    }
  })
}

test "shades that are made together get the files that they would alone" with scenarios {
  rows =
    List.filled_by(40, i => "a,#{(0x20_3040 + 0x04_0302 * i).hex(6)},{Finish.all[i % 2].name}\n")
  with_inputs(rows.join(""), () => {
    expect run_command(usual).exit_code == 0
    for i in [0, 3, 5, 39] {
      write_file("one.csv", "name,color,finish\n{rows[i]}")
      expect run_command("photo.png mask.png one.csv -o alone").exit_code == 0
      expect saved_pixels("out/{(i + 1).zero_pad(2)}-a.png") == saved_pixels("alone/01-a.png")
    }
  })
}

test "a variant keeps the photo's profile, resolution and EXIF, but not its comments"
    with scenarios {
  with_inputs("a,#112233,matte\n", () => {
    kinds: List<Text> = ["iCCP", "sRGB", "gAMA", "cHRM", "cICP", "pHYs", "eXIf", "tEXt"]
    var tagged = pictures.decode(photo(0))
    tagged.appearance = kinds.map(kind => picture.Chunk { kind, body: kind.bytes })
    write_file("photo.png", tagged.encode())

    expect run_command(usual).exit_code == 0
    saved = pictures.decode(read_file_bytes("out/01-a.png") else panic("the file is missing"))
    expect saved.appearance == tagged.appearance[..7]
  })
}

test "EXIF that's upright, or can't be read, is kept" with scenarios {
  tagged = with_exif(strip.flat(crimson), each(exif_of(1), copy exif_of(3)[..9]))
  with_inputs(two_shades, () => {
    expect run_on(tagged, strip.flat(white)).exit_code == 0
    for path in ["out/01-rose.png", "out/02-nude.png"] {
      saved = pictures.decode(read_file_bytes(path) else panic("the file is missing"))
      expect saved.appearance == tagged.appearance
    }
  })
}

test "the layers are written only when they're asked for" with scenarios {
  with_inputs("a,#112233,matte\n", () => {
    expect run_command(usual).exit_code == 0
    expect read_file_bytes("out/layer-measured.png") is none

    expect run_command("{usual} --layers").exit_code == 0
    expect saved_pixels("out/layer-measured.png") == grid.filled_by(40, 40, (x, y) => {
      level: u8 = if coverage(x, y) == 255 and scene.highlight(x, y) == 0.0 { 255 } else { 0 }
      gray(level)
    })

    expect saved_pixels("out/layer-shading.png").map(pixel => u8.wrap(pixel) > 0)
      == grid.filled_by(40, 40, (x, y) => coverage(x, y) > 0)

    expect run_command("photo.png out/layer-measured.png shades.csv -o out --layers").exit_code == 2
  })
}

// Parts that mustn't turn gray.

const cherry = color.opaque(0x4e, 0x14, 0x20)
const wine = color.opaque(0x8c, 0x1f, 0x28)
const dark_pictures: List<(Text, Pixel)> = [("out/01-a.png", cherry), ("out/02-b.png", wine)]

fn distance(light: color.Rgb, target: Pixel) -> F64 {
  light.lab().difference(color.Rgb.of(target).lab())
}

test "a half that's nearly solid comes out in its shade, and not gray" with scenarios {
  with_inputs(dark_shades, () => {
    expect run_with_right_half(249, each(false, true)).exit_code == 0
    for (path, target) in dark_pictures {
      lights = saved_pixels(path).map(color.Rgb.of)
      half = lights.rows.flat_map(row => copy row[100..])
      total = color.Rgb {
        red: half.sum(light => light.red),
        green: half.sum(light => light.green),
        blue: half.sum(light => light.blue),
      }

      for light in [lights.at(110, 50), lights.at(190, 10), total.map(sum => sum / 10_000.0)] {
        expect distance(light, target) <= 2.0
      }
    }
  })
}

fn glint_at_left(pixel: pure fn(Int) -> Pixel) -> Whole {
  wide.draw((x, y) => if 40 <= x < 50 and 40 <= y < 50 { glint } else { pixel(x) })
}

test "a part that's a little more orange comes out in the shade, and not grayish" with scenarios {
  two_tones = glint_at_left(x => if x < 120 { crimson } else { color.opaque(0xb4, 0x3c, 0x24) })
  with_inputs(dark_shades, () => {
    ended = run_on(two_tones, wide.flat(white))
    expect ended.exit_code == 0 and ended.stderr == ""
    for (path, target) in dark_pictures {
      lights = saved_pixels(path).map(color.Rgb.of)
      expect distance(lights.at(10, 50), target) <= 3.0
      expect distance(lights.at(170, 50), target) <= 3.0
      expect lights.at(45, 45).green > 0.5
    }
  })
}

// Shading that mustn't be flattened.

const brightest_shades = "a,#FF0000,original\nb,#FFFFFF,original\n"

// Crimson whose light rises evenly across it, to as far above 1 as it starts below.
fn lit_from(least: F32) -> Whole {
  glint_at_left(x => times(crimson, least + 2.0 * (1.0 - least) * F32(x) / 199.0))
}

test "the brightest targets keep a soft light's shading" with scenarios {
  with_inputs(brightest_shades, () => {
    expect run_on(lit_from(0.88), wide.flat(white)).exit_code == 0
    for path in ["out/01-a.png", "out/02-b.png"] {
      reds = saved_pixels(path).map(pixel => Int(u8.wrap(pixel)))
      expect reds.at(0, 80) <= 244 and reds.at(50, 80) >= reds.at(0, 80) + 4
    }
  })
}

test "the brightest targets are flagged in a stronger light, and met exactly with no shading"
    with scenarios {
  with_inputs(brightest_shades, () => {
    missed = run_on(lit_from(0.7), wide.flat(white))
    expect missed.exit_code == 0 and missed.stdout.contains(": 2 off target")

    met = run_on(wide.flat(crimson), wide.flat(white))
    expect met.exit_code == 0 and met.stdout.contains(": 0 off target, 0 too similar")
    expect saved_pixels("out/01-a.png") == wide.flat(color.opaque(255, 0, 0)).pixels
    expect saved_pixels("out/02-b.png") == wide.flat(white).pixels
  })
}

test "white is flagged sooner than it would flatten a swatch that's mostly in shadow"
    with scenarios {
  shadowed = wide.draw((x, _) => if x < 120 { color.opaque(0x8c, 0x1c, 0x26) } else { crimson })
  with_inputs("a,#FFFFFF,original\n", () => {
    ended = run_on(shadowed, wide.flat(white))
    expect ended.exit_code == 0
    expect ended.stdout.contains("#FFFFFF -> #F2F2F2") and ended.stdout.contains("OFF TARGET")

    saved = saved_pixels("out/01-a.png")
    expect color.hex(saved.at(10, 50)) == "#E9E9E9" and saved.at(190, 50) == white
  })
}
