// The printed report and the contact sheet.
import codec
import server/scenarios { run_command }
import /src/color
import /src/finish { Finish }
import /src/main { range, usual, with_inputs }
import /src/plain/grid
import /src/plain/pictures
import ./disk { saved_links, saved_pixels, saved_sheet }
import ./drawing { gray }

test "each shade is reported with its flags" with scenarios {
  with_inputs(range, () => {
    printed = run_command(usual).stdout
    lines = printed.lines()
    expect lines[..2] == [
      "01 豆沙  velvet   #A5575B -> #A5575B  ΔE 0.01  TOO SIMILAR to 02 Rose (ΔE 0.51, another finish)",
      "02 Rose  satin    #A6585B -> #A6585B  ΔE 0.01  TOO SIMILAR to 01 豆沙 (ΔE 0.51, another finish)",
    ]
    expect lines[2].starts_with("03 Onyx") and lines[2].ends_with("OFF TARGET")
    expect lines[3..] == [
      "04 Plum  gloss    #5A2040 -> #5A2040  ΔE 0.01",
      "4 shades: 1 off target, 2 too similar to another",
    ]

    loose = run_command("{usual} --tolerance 10 --similar 0.1")
    expect loose.stdout.ends_with("4 shades: 0 off target, 0 too similar to another\n")
  })
}

test "the sheet has a card for each shade, with its flags" with scenarios {
  with_inputs("{range}<b>#1,#D08060,matte\n", () => {
    expect run_command(usual).exit_code == 0
    page = saved_sheet()
    cards = page.split_text("<figure ")
    expect cards[1..].map(card => card.starts_with(`class="flagged"`))
      == [true, true, true, false, false]
    expect cards[1].contains("01 豆沙") and cards[1].contains("TOO SIMILAR to 02 Rose")
    expect cards[2].contains("TOO SIMILAR to 01 豆沙")
    expect cards[3].contains("OFF TARGET")
    expect cards[4].contains(`<a href="./04-Plum.png"><img src="data:image/png;base64,iVBOR`)
    expect cards[5].contains("05 &lt;b&gt;#1") and not page.contains("<b>")
  })
}

test "a missed shade shows its target, its result and the default limits" with scenarios {
  with_inputs("Onyx,#000000,shimmer\n", () => {
    printed = run_command("{usual} --layers").stdout
    (saved, measured) = (saved_pixels("out/01-Onyx.png"), saved_pixels("out/layer-measured.png"))
    lights = saved
      .zip(measured, (pixel, mark) => (pixel, u8.wrap(mark))).rows
      .flatten()
      .filter(pair => pair.1 > 0)
      .map(pair => color.Rgb.of(pair.0).red)
    level = color.to_byte(lights.sum() / F32(lights.size))
    reached = color.hex(gray(level))
    expect level > 0 and printed.contains("#000000 -> {reached}")

    page = saved_sheet()
    expect page.contains("#000000 → {reached}")
    expect page.contains(`<rect width="50%" height="100%" fill="#000000"/>`)
    expect page.contains("<rect x=\"50%\" width=\"50%\" height=\"100%\" fill=\"{reached}\"/>")
    expect page.contains("above ΔE 1, and two are too similar below ΔE 2.\n")
  })
}

test "every shade of a crowd of lookalikes names all the others" with scenarios {
  with_inputs("Plum,#5A2040,gloss\n" + "a,#A5575B,matte\n".repeat(5), () => {
    printed = run_command(usual).stdout
    expect printed.ends_with("6 shades: 0 off target, 5 too similar to another\n")

    page = saved_sheet()
    for one in 1..=6 {
      for text in [printed.lines()[one - 1], page.split_text("<figure ")[one]] {
        for other in 2..=6 {
          expect text.contains("TOO SIMILAR to 0{other} a (ΔE 0.00)") == (one != 1 and one != other)
        }
      }
    }
  })
}

test "each line and card of a long list has its own shade's average and picture" with scenarios {
  targets = List.filled_by(30, i => "#{(0x70_4050 + 0x04_0201 * i).hex(6).upper_ascii()}")
  rows = List.filled_by(30, i => "a,{targets[i]},{Finish.all[i % 3].name}\n")
  with_inputs(rows.join(""), () => {
    printed = run_command(usual).stdout
    page = saved_sheet()
    (lines, cards) = (printed.lines(), page.split_text("<figure "))
    expect lines.size == 31 and cards.size == 31
    for i, target in targets {
      (number, card) = ((i + 1).zero_pad(2), cards[i + 1])
      expect lines[i].starts_with("{number} a") and lines[i].contains("{target} -> {target}")
      expect card.contains("./{number}-a.png") and card.contains("{target} → {target}")

      // A swatch this small isn't shrunk.
      (encoded, _) = card.split_text("base64,")[1].cut('"')
      small = pictures.decode(codec.from_base64(encoded) else panic("it isn't base64")).pixels
      saved = saved_pixels("out/{number}-a.png")
      expect small == grid.filled_by(33, 33, (x, y) => saved.at(x + 4, y + 2))
    }
  })
}

test "each card links to its own listings in the order given, even if it's flagged" with scenarios {
  with_inputs("豆沙,#A5575B,丝绒\nOnyx,#000000,shimmer\n", () => {
    expect run_command("{usual} --listing 9x9 --listing 30x4:0,0,30,30").stdout
      .contains("OFF TARGET")
    for i, name in ["01-豆沙.png", "02-Onyx.png"] {
      paths = saved_links()[i].map(link => link.percent_decode() else panic("it's a URL"))
      expect paths == ["./{name}", "./9x9/{name}", "./30x4/{name}"]
      expect saved_pixels("out/30x4/{name}").width == 30
    }

    expect saved_sheet().contains(`02-Onyx.png">30x4</a>`)
    expect run_command(usual).exit_code == 0
    expect saved_links().all(links => links.size == 1) and not saved_sheet().contains("Listings")
  })
}
