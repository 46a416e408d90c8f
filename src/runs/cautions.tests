// Which photos get which cautions, on standard error and on the sheet.
import server/scenarios { CommandResult, run_command, write_file }
import /src/color
import /src/main { dark_shades, run_on, run_with_right_half, usual, with_inputs }
import /src/plain/pictures { Whole }
import /src/png/picture
import /src/scene { crimson }
import ./disk { saved_sheet }
import ./drawing { glint_at_middle, gray, square, times, white, wide }

test "a photo that deserves all four cautions gets them in order, and no flag" with scenarios {
  linear = picture.Chunk { kind: "gAMA", body: u32(100_000).be_bytes()[..] }
  clipped = Whole { ..wide.flat(color.opaque(0xff, 0x24, 0x30)), appearance: [linear] }
  with_inputs("a,#4E1420,matte\n", () => {
    ended = run_on(clipped, wide.draw((x, _) => if x < 100 { white } else { gray(249) }))
    expect ended.exit_code == 0
    expect ended.stdout.lines()[0] == "01 a  matte  #4E1420 -> #4E1420  ΔE 0.00"

    page = saved_sheet()
    (logged, shown) = (ended.stderr.lines(), page.split_text("<p class='warning'>"))
    expect logged.size == 4 and shown.size == 5
    for i, word in ["sRGB", "solid", "overexposed", "no highlights"] {
      expect logged[i].contains(word) and shown[i + 1].cut('<').0.contains(word)
    }
  })
}

test "a flat photo in another color space gets those two cautions" with scenarios {
  with_inputs("a,#112233,gloss\n", () => {
    expect run_command(usual).stderr == ""

    linear = picture.Chunk { kind: "gAMA", body: u32(100_000).be_bytes()[..] }
    flat = Whole { ..square.flat(scene.red), appearance: [linear] }
    write_file("photo.png", flat.encode())
    for text in [run_command(usual).stderr, saved_sheet()] {
      expect text.contains("in sRGB") and text.contains("no highlights")
    }
  })
}

// Whether a run that succeeded has a caution with this word, which the sheet has to agree on.
fn is_cautioned(ended: CommandResult, word: Str) -> Bool {
  expect ended.exit_code == 0
  is_logged = ended.stderr.contains(word)
  expect saved_sheet().split_text("</h1>")[1].split_text("<main>")[0].contains(word) == is_logged
  is_logged
}

test "a half that's nearly solid gets a caution, and no flag" with scenarios {
  is_alpha = each(false, true)
  with_inputs(dark_shades, () => {
    ended = run_with_right_half(249, is_alpha)
    expect is_cautioned(ended, "solid") and ended.stdout.contains(": 0 off target, 0 too similar")
    expect run_with_right_half(250, is_alpha).stderr == ""
  })
}

test "exactly a tenth of the weight may be in pixels that aren't solid" with scenarios {
  soft = each(25, 26)
  with_inputs(dark_shades, () => {
    drawn = wide.draw((x, _) => gray(if x < 135 { 255 } else if x < 135 + soft { 153 } else { 0 }))
    ended = run_on(glint_at_middle(), drawn)
    expect is_cautioned(ended, "solid") == (soft == 26) and ended.stderr.is_empty() == (soft == 25)
  })
}

test "a coral whose red reaches 255 gets a caution, and no flag" with scenarios {
  exposure: F32 = each(1.0, 0.7)
  coral =
    wide.draw((x, _) => times(color.opaque(0xf0, 0x78, 0x64), exposure * (0.5 + F32(x) / 200.0)))
  with_inputs("c,#4E1420,satin\n", () => {
    ended = run_on(coral, wide.flat(white))
    expect is_cautioned(ended, "overexposed") == (exposure == 1.0)
    expect ended.stdout.contains(": 0 off target")
  })
}

test "exactly 1 in 20 solid pixels may be cut off, and white ones don't count" with scenarios {
  clipped = color.opaque(0xff, 0x24, 0x30)
  (bright, count, is_over) =
    each((clipped, 1000, false), (clipped, 1001, true), (white, 2000, false))
  with_inputs(dark_shades, () => {
    ended = run_on(
      wide.draw((x, y) => if 100 * x + y < count { bright } else { crimson }),
      wide.flat(white),
    )
    expect is_cautioned(ended, "overexposed") == is_over
  })
}
