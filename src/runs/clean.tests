// What `--clean` removes, and what it leaves.
import server/scenarios { CommandResult, run_command, write_file }
import /src/main {
  both_met, both_sizes, nude_target, refused, usual, with_lipstick_beside_blue, with_rose_dropped,
}
import ./disk { contents_of, files_in, is_folder, is_link, make_link, saved_pixels, set_mode }

// What goes.

const cleaning = "{usual} --listing 7x7 --clean"
const nude_alone: List<Text> = ["01-nude.png", "7x7/01-nude.png", "contact-sheet.html"]

fn cleaned(how_many: Str, report: Str = nude_met) -> Text { "{report}Removed {how_many}\n" }

const nude_met = """
  01 nude  satin  #D3A088 -> #D3A088  ΔE 0.00
  1 shade: 0 off target, 0 too similar to another

  """

test "--clean removes a dropped shade's pictures, and a size that's no longer wanted"
    with scenarios {
  with_rose_dropped(() => {
    expect is_folder("out/3x2")
    ended = run_command(cleaning)
    expect ended.exit_code == 0 and ended.stdout == cleaned("6 old pictures")
    expect files_in("out") == nude_alone and not is_folder("out/3x2")

    expect run_command(cleaning).stdout == cleaned("0 old pictures")
    write_file("out/7x7/02-nude.png", "")
    expect run_command(cleaning).stdout == cleaned("1 old picture")
    expect files_in("out") == nude_alone

    fresh = run_command("photo.png mask.png shades.csv -o fresh --listing 7x7 --clean")
    expect fresh.stdout == cleaned("0 old pictures") and contents_of("fresh") == contents_of("out")
  })
}

const old_pictures: List<Text> = [
  "01-rose.png", "02-nude.png", "3x2/01-rose.png", "3x2/02-nude.png", "7x7/01-rose.png",
  "7x7/02-nude.png",
]

test "--only-listings makes leftovers of the full pictures, and layers are unless asked for"
    with scenarios {
  (more, count, layers_left) = each(("", 6, 0), (" --layers", 2, 4))
  with_lipstick_beside_blue(() => {
    expect run_command("{usual} {both_sizes} --layers").exit_code == 0
    expect run_command("{usual} {both_sizes} --only-listings --clean{more}").stdout
      == cleaned("{count} old pictures", both_met)

    left = files_in("out")
    expect left[..5] == old_pictures[2..] + ["contact-sheet.html"] and left.size == 5 + layers_left
  })
}

type ShadeName = rose | nude | plum
type ShadeNames = List<ShadeName> where 1 <= it.size <= 3

data Request {
  names: ShadeNames,
  is_square: Bool,
  is_wide: Bool,
  layers: Bool,
  only_listings: Bool,
}

fn run_request(request: Request, more: Str) -> CommandResult {
  rows = request.names.map(
    shade => "{shade.name},#{(0x70_4050 + 0x20_2020 * Int(shade)).hex(6)},matte\n"
  )
  write_file("shades.csv", "name,color,finish\n{rows.join("")}")

  var command = "photo.png mask.png shades.csv {more}"
  if request.is_square { command.add(" --listing 7x7") }
  if request.is_wide { command.add(" --listing 03x2") }
  if request.layers { command.add(" --layers") }
  if request.only_listings and (request.is_square or request.is_wide) {
    command.add(" --only-listings")
  }

  run_command(command)
}

test "after any earlier runs, --clean leaves just what a run into a new folder makes" (
  first: Request,
  second: Request,
  last: Request,
) with scenarios {
  with_lipstick_beside_blue(() => {
    for request in [first, second] { expect run_request(request, "-o out").exit_code == 0 }
    earlier = files_in("out")

    fresh = run_request(last, "-o fresh")
    ended = run_request(last, "-o out --clean")
    expect contents_of("out") == contents_of("fresh")
    expect is_folder("out/7x7") == last.is_square and is_folder("out/3x2") == last.is_wide

    gone = earlier.count(path => not files_in("out").has(path))
    expect ended
      == CommandResult { ..fresh, stdout: cleaned(gone.with_noun("old picture"), fresh.stdout) }
  })
}

test "a size that's asked for is cleared, however the disk spells its folder" with scenarios {
  with_rose_dropped(() => {
    scenarios.main_host().edit_disk((edit disk) => disk.ignores_case = true)
    write_file("out/9X9/02-nude.png", "an old listing")
    expect run_command("{cleaning} --listing 9x9").stdout == cleaned("7 old pictures")
    expect files_in("out/9X9") == ["01-nude.png"]
  })
}

// What stays.

test "without --clean the old pictures stay, and the summary is the last line" with scenarios {
  with_rose_dropped(() => {
    expect run_command("{usual} --listing 7x7").stdout == nude_met
    expect files_in("out") == (old_pictures + nude_alone).sorted()
  })
}

test "--clean leaves inputs in the output folder that aren't named like pictures" with scenarios {
  with_rose_dropped(() => {
    write_file("02-nude.png", "")
    expect run_command("photo.png mask.png shades.csv -o . --clean").stdout
      == cleaned("1 old picture")
    expect run_command(cleaning).stdout == cleaned("6 old pictures")
  })
}

test "--clean leaves other files, folders and links" with scenarios {
  others: List<Text> = [
    "notes.txt", "1-a.png", "03-.png", "03-a.PNG", "03-a.png.bak", "layer-mine.png",
    "keep/03-a.png", "07x7/03-a.png", "3001x1/03-a.png", "7x7/old/03-a.png", "04-a.png/05-a.png",
    "3x2/notes.txt",
  ]

  with_rose_dropped(() => {
    for path in others + ["100-豆沙.png"] { write_file("out/{path}", "mine") }
    make_link("keep", "out/9x9")
    make_link("notes.txt", "out/06-a.png")
    make_link("nowhere", "out/7x7/06-a.png")

    expect run_command(cleaning).stdout == cleaned("7 old pictures")
    expect files_in("out") == (others + nude_alone).sorted()
    expect is_link("out/9x9") and is_link("out/06-a.png") and is_link("out/7x7/06-a.png")
  })
}

test "a disk that ignores case keeps the picture of a shade that was respelled" with scenarios {
  (before, after) = each(("Rose", "rose"), ("Rose\u{301}", "Ros\u{e9}"))
  with_lipstick_beside_blue(() => {
    scenarios.main_host().edit_disk((edit disk) => disk.ignores_case = true)
    write_file("shades.csv", "name,color,finish\n{before},#8E4045,matte\nb,#000000,matte\n")
    expect run_command("{usual} --listing 7x7").exit_code == 0

    write_file("shades.csv", "name,color,finish\n{after},#D3A088,satin\n")
    expect run_command(cleaning).stdout.ends_with("\nRemoved 2 old pictures\n")
    expect files_in("out") == ["01-{before}.png", "7x7/01-{before}.png", "contact-sheet.html"]
    expect saved_pixels("out/01-{before}.png").at(0, 0) == nude_target
  })
}

// Runs that stop.

test "a run that's refused removes no leftover" with scenarios {
  with_rose_dropped(() => {
    earlier = contents_of("out")
    expect run_command("{cleaning} --listing 4x4:30,0,30,20")
      == refused("--listing 4x4: its crop holds no solid pixel of the lipstick")

    write_file("photo.png", "not a picture")
    write_file("mask.png", "not a picture")
    write_file("none.csv", "name,color,finish\n")
    for (command, named) in [
      ("photo.png mask.png none.csv --out out --clean", "none.csv"),
      ("--clean {usual} --listing 800x800", "photo.png"),
      ("{usual} --clean --only-listings", "--only-listings"),
      ("{usual} --clean --listing 800x0", "--listing"),
    ] {
      ended = run_command(command)
      expect ended.exit_code == 2 and ended.stdout == "" and ended.stderr.contains(named)
    }

    expect contents_of("out") == earlier
  })
}

test "a run that can't save a picture removes no leftover" with scenarios {
  obstacle = each("7x7/01-nude.png", "01-nude.png", "layer-texture.png")
  with_rose_dropped(() => {
    write_file("out/{obstacle}/in-the-way", "")
    ended = run_command("{cleaning} --layers")
    expect ended.exit_code == 3 and ended.stdout == ""
    expect old_pictures.all(path => files_in("out").has(path))
  })
}

test "a layer isn't saved through a link, to be removed as a leftover" with scenarios {
  with_rose_dropped(() => {
    make_link("02-nude.png", "out/layer-measured.png")
    expect run_command("{cleaning} --layers").exit_code == 3
    expect is_link("out/layer-measured.png")
      and saved_pixels("out/02-nude.png").at(0, 0) == nude_target
  })
}

test "a leftover that can't be removed is named, and leaves no sheet" with scenarios {
  with_rose_dropped(() => {
    set_mode("out/3x2", 0o555)
    ended = run_command(cleaning)
    expect ended.exit_code == 3
      and ended.stdout == ""
      and ended.stderr.contains("out/3x2/01-rose.png")
    expect nude_alone.filter(path => files_in("out").has(path)) == nude_alone[..2]
  })
}

test "a size's folder that can't be read is named, but no other is looked into" with scenarios {
  with_rose_dropped(() => {
    write_file("out/keep/03-a.png", "mine")
    set_mode("out/keep", 0)
    set_mode("out/3x2", 0)
    earlier = contents_of("out")
    ended = run_command(cleaning)
    expect ended.exit_code == 3 and ended.stderr.contains("out/3x2")
    expect contents_of("out") == earlier

    set_mode("out/3x2", 0o755)
    expect run_command(cleaning).stdout == cleaned("6 old pictures")
  })
}

// Linux refuses to remove a mount, or a folder in a locked one, before it asks whether it's empty.
test "a size's folder that can't be removed is named only if it's empty" with scenarios {
  (sizes, named) = each(("--listing 7x7", "out/3x2"), (both_sizes, "out/contact-sheet.html"))
  with_rose_dropped(() => {
    for path in ["01-rose.png", "02-nude.png", "contact-sheet.html"] {
      scenarios.remove_file("out/{path}")
    }

    set_mode("out", 0o555)
    ended = run_command("{usual} {sizes} --only-listings --clean")
    expect ended.exit_code == 3 and ended.stderr.contains("\"{named}\"")
  })
}

test "whichever change to the disk fails, leftovers go after the pictures and before the sheet"
    with scenarios {
  changes = each(0..24)
  with_rose_dropped(() => {
    scenarios.main_host().edit_disk((edit disk) => disk.failing_changes = [changes])
    ended = run_command(cleaning)
    left = files_in("out")
    if ended.exit_code == 0 {
      expect left == nude_alone and ended.stdout == cleaned("6 old pictures")
      return
    }

    // The last choice is past the end of the run, so every change has had its turn.
    expect ended.exit_code == 3 and changes < 23
    if not old_pictures.all(path => left.has(path)) {
      expect nude_alone.filter(path => left.has(path)) == nude_alone[..2]
    }
  })
}
