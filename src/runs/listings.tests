// What a listing shows, and what asking for one leaves as it was.
import server/scenarios { read_file_bytes, run_command, write_file }
import /src/color
import /src/finish { Finish }
import /src/listing { Listing }
import /src/main { both_met, outcome, photo, usual, with_inputs, with_lipstick_beside_blue }
import /src/plain/grid
import /src/plain/pictures { Whole }
import /src/plain/shrink as plain_shrink
import /src/scene { crimson }
import ./disk { files_in, saved_links, saved_pixels }
import ./drawing { blue, gray, strip, white }

fn saved_rows(path: Str) -> List<Text> {
  saved_pixels(path).rows.map(row => row.map(color.hex).join(" "))
}

fn row_of(runs: [(Int, Str)]) -> Text {
  runs.flat_map(((count, hex)) => List.filled(count, "{hex}")).join(" ")
}

test "a listing shows the whole photo, shrunk to fit and centered" with scenarios {
  with_lipstick_beside_blue(() => {
    ended = run_command("{usual} --listing 7x7 --listing 3x2 --listing 63x21")
    expect ended.exit_code == 0 and ended.stdout == both_met
    expect files_in("out") == [
      "01-rose.png", "02-nude.png", "3x2/01-rose.png", "3x2/02-nude.png", "63x21/01-rose.png",
      "63x21/02-nude.png", "7x7/01-rose.png", "7x7/02-nude.png", "contact-sheet.html",
    ]

    blank = row_of([(7, "#FFFFFF")])
    shrunk = row_of([(3, "#8E4045"), (1, "#694054"), (3, "#204060")])
    expect saved_rows("out/7x7/01-rose.png") == [blank, blank, shrunk, shrunk, blank, blank, blank]
    expect saved_rows("out/3x2/01-rose.png")
      == ["#8E4045 #694054 #204060", "#FFFFFF #FFFFFF #FFFFFF"]
    expect saved_rows("out/3x2/02-nude.png")[0] == "#D3A088 #9C7C76 #204060"

    full = saved_pixels("out/01-rose.png")
    expect saved_pixels("out/63x21/01-rose.png")
      == grid.filled_by(63, 21, (x, y) => full.rows.get(y)?.get(x - 1) else white)
  })
}

test "a listing may show a crop" with scenarios {
  with_lipstick_beside_blue(() => {
    crops = "--listing 2x2:28,0,3,3 --listing 09x009:0,0,60,10 --listing 4x4:29,0,31,20"
    expect run_command("{usual} {crops}").exit_code == 0
    expect saved_rows("out/2x2/01-rose.png") == ["#8E4045 #594058", "#8E4045 #594058"]
    for y, row in saved_pixels("out/9x9/01-rose.png").rows {
      expect row.all(pixel => (pixel == white) == (y is not 3 | 4))
    }
  })
}

test "a listing is averaged in linear light, over the background" with scenarios {
  is_deep = each(false, true)
  checkered = strip.draw((x, y) => if x < 30 { crimson } else { [white, gray(0)][(x + y) % 2] })
  hazy = strip.draw((x, _) => match x {
    0..=29 => crimson
    30..=39 => color.with_alpha(blue, 128)
    else => 0x00_ff00
  })

  with_lipstick_beside_blue(() => {
    for (drawn, options, path, rows) in [
      (checkered, "6x2", "6x2", [row_of([(3, "#8E4045"), (3, "#BCBCBC")]); 2]),
      (hazy, "6x2", "6x2", [row_of([(3, "#8E4045"), (1, "#BCBFC5"), (2, "#FFFFFF")]); 2]),
      (
        hazy,
        "3x2 --background #F0EBE6",
        "3x2",
        ["#8E4045 #A1888A #F0EBE6", row_of([(3, "#F0EBE6")])],
      ),
    ] {
      low_bytes = if is_deep { drawn.pixels.map(pixel => ~pixel) } else { none }
      write_file("photo.png", Whole { ..drawn, low_bytes }.encode())
      expect run_command("{usual} --listing {options}").exit_code == 0

      // That blue is truly 138.4997, and a mixed color may be off by 1.
      found = saved_rows("out/{path}/01-rose.png").map(row => row.replace("#A1888B", "#A1888A"))
      expect found == rows[..]
    }
  })
}

type Small = Int where 1 <= it <= 45

test "listings are of their own shade's picture, and change no picture, average or flag" (
  width: Small,
  height: Small,
  finish: Finish,
  seed: u16,
  is_deep: Bool,
  background: u32,
) with scenarios {
  all = scene.dots(seed)
  listings = [
    Listing { width, height },
    Listing {
      width: width + 1,
      height,
      crop: listing.Crop { left: 3, top: 9, width: 31, height: 22 },
    },
  ]

  options =
    listings.map(each => "--listing {each}").join(" ") + " --background {color.hex(background)}"
  with_inputs("a,#A5575B,{finish.name}\nb,#000000,{finish.name}\n", () => {
    without = outcome(all, is_deep, _ => false).ended
    expect run_command("photo.png mask.png shades.csv -o with {options}") == without
    expect run_command("photo.png mask.png shades.csv -o only {options} --only-listings") == without
    for name in ["01-a.png", "02-b.png"] {
      expect read_file_bytes("with/{name}") == read_file_bytes("out/{name}")
      for wanted in listings {
        made = saved_pixels("with/{wanted.size_name()}/{name}")
        plain_shrink.expect_listing(made, saved_pixels("out/{name}"), wanted, background)
        expect saved_pixels("only/{wanted.size_name()}/{name}") == made
      }
    }
  })
}

test "--only-listings leaves out the full pictures, and previews link to the first listing"
    with scenarios {
  with_lipstick_beside_blue(() => {
    both = run_command("photo.png mask.png shades.csv -o both --listing 7x7 --listing 3x2")
    expect run_command("{usual} --listing 7x7 --listing 3x2 --only-listings") == both

    listed: List<Text> = [
      "3x2/01-rose.png", "3x2/02-nude.png", "7x7/01-rose.png", "7x7/02-nude.png",
    ]
    expect files_in("out") == listed + ["contact-sheet.html"]
    for path in listed {
      expect saved_pixels("out/{path}") == saved_pixels("both/{path}")
    }

    expect saved_links()[0] == ["./7x7/01-rose.png", "./7x7/01-rose.png", "./3x2/01-rose.png"]
  })
}

test "--only-listings still writes the layers, and leaves a file with a full picture's name"
    with scenarios {
  with_inputs("a,#112233,matte\n", () => {
    write_file("out/01-a.png", photo(0))
    options = "--listing 7x7 --only-listings --layers"
    expect run_command("out/01-a.png mask.png shades.csv -o out {options}").exit_code == 0
    expect read_file_bytes("out/01-a.png") == photo(0)
    expect saved_pixels("out/layer-shading.png").width == scene.side
  })
}
