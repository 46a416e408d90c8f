// A bad option or input is refused by name, in a fixed order, and before anything is written.
import server/scenarios { CommandResult, read_file_bytes, run_command, write_file }
import /src/color
import /src/main {
  both_met, nude_target, photo, refused, rose_target, run_on, two_shades, usual, with_inputs,
  with_lipstick_beside_blue, with_rose_dropped,
}
import /src/plain/exif as plain_exif { Placed }
import /src/scene { crimson }
import ./disk { contents_of, files_in, is_folder, make_link, saved_pixels, saved_sheet }
import ./drawing { Frame, exif_of, gray, square, strip, white, with_exif }

// Options and lists.

test "a bad listing or background is named, ahead of any bad file" with scenarios {
  nine = List.filled_by(9, i => "--listing {i + 1}x1")
  with_inputs(two_shades, () => {
    write_file("photo.png", "not a picture")
    write_file("mask.png", "not a picture")
    for (options, named) in [
      ("--listing 800x3001", "--listing"),
      ("--listing 800", "--listing"),
      ("--listing 800x800:0,0,0,500", "--listing"),
      ("--listing 800x800 --listing 800x800:0,0,500,500", "--listing"),
      ("--listing 800x800 --listing 8x8 --listing 0800x800", "--listing"),
      (nine.join(" "), "--listing"),
      ("--listing 800x800 --background #FFFFF", "--background"),
      ("--background #FFFFFF", "--background"),
      ("--only-listings", "--only-listings"),
      (nine[1..].join(" "), "photo.png"),
      ("--listing 8x8 --background f0ebe6", "photo.png"),
      (
        "--listing 1x3000 --listing 3000x1:99999,0,1,1 --background #F0EBE6 --only-listings",
        "photo.png",
      ),
    ] {
      ended = run_command("{usual} {options}")
      expect ended.exit_code == 2 and ended.stdout == "" and ended.stderr.contains(named)
    }

    expect files_in("out").is_empty()
  })
}

// The photo is bad too, so it's named if the list and the options are accepted.
test "a list or an option is refused for its own fault" with scenarios {
  (list, options, named) = each(
    ("SKU,Finish,NAME,Color\nA1,丝绒,豆沙,a5575b\nA2,镜面,\"Red, hot\",#FF0010\n", "", "photo.png"),
    ("name,color,finish\nrose,#8E4045,matte\nnude,#D3A088,wet\n", "", "line 3: the finish"),
    (
      ",,,\nname,Color,color,finish\nrose,#8E4045,#8E4045,matte\n",
      "",
      "line 2 has more than one column called color",
    ),
    ("name,color,finish\nrose,#8E4045\n", "", "line 2: it doesn't have one cell for each column"),
    ("name,color,finish\n", " --tolerance=-1", "--tolerance"),
    ("name,color,finish\n{two_shades}", " --background #F0EBE6", "--background needs a --listing"),
  )

  with_inputs("", () => {
    write_file("shades.csv", list)
    write_file("photo.png", "not a picture")
    write_file("mask.png", "not a picture")
    ended = run_command("{usual}{options}")
    expect ended.exit_code == 2 and ended.stdout == "" and ended.stderr.contains(named)
  })
}

test "blank rows above the titles are skipped, and still count as lines" with scenarios {
  (list, named) = each(
    (",,\nname,color,finish\n{two_shades}", "photo.png"),
    (
      "\u{feff},,,\r\n\r\n , ,\"\",\r\nfinish,name,color,stock\r\nmatte,rose,#8E4045,12\r\n,,,\r\n",
      "photo.png",
    ),
    (",,\n,,\nname,color,finish\nrose,#8E404,matte\n", "shades.csv: line 4"),
    (",,\nname,color,finish\n,,\n", "shades.csv: it has no shades"),
    (",,\nAutumn range,,\nname,color,finish\nrose,#8E4045,matte\n", "shades.csv: line 2"),
    (",,\n,,\n", "shades.csv"),
  )

  with_inputs("", () => {
    write_file("shades.csv", list)
    write_file("photo.png", "not a picture")
    write_file("mask.png", "not a picture")
    ended = run_command(usual)
    expect ended.exit_code == 2 and ended.stdout == "" and ended.stderr.contains(named)
  })
}

// Photos, masks and crops.

test "a bad input is named, and nothing is written" with scenarios {
  with_inputs("a,#112233,matte\n", () => {
    expect run_command("x mask.png shades.csv -o out") == refused("x: no such file or folder")
    expect run_command("shades.csv mask.png shades.csv -o out")
      == refused("shades.csv: it isn't a PNG file, so export it as one")
    expect run_command("{usual} --tolerance=-1").exit_code == 2

    write_file("mask.png", square.flat(gray(0)).encode())
    expect run_command(usual)
      == refused("mask.png: no part of it is white, so there's nothing to recolor")
    write_file("mask.png", Frame { width: 1, height: 1 }.flat(0).encode())
    expect run_command(usual) == refused("mask.png: it's 1x1, but the photo is 40x40")
    write_file("shades.csv", "name,color,finish\n")
    expect run_command(usual) == refused("shades.csv: it has no shades")
    expect read_file_bytes("out/01-a.png") is none
  })
}

test "a bad list is named first, then a bad photo, then a bad mask" with scenarios {
  with_inputs("rose,#8E404,matte\n", () => {
    write_file("photo.png", "not a picture")
    write_file("mask.png", "not a picture")
    ended = run_command(usual)
    expect ended.exit_code == 2 and ended.stdout == ""
    expect ended.stderr.starts_with("shades: shades.csv: ")

    write_file("shades.csv", "name,color,finish\n{two_shades}")
    not_png = refused("photo.png: it isn't a PNG file, so export it as one")
    expect run_command(usual) == not_png
    expect run_command("photo.png absent.png shades.csv -o out") == not_png
    expect run_command("absent.png mask.png shades.csv -o out")
      == refused("absent.png: no such file or folder")
  })
}

const too_transparent =
  "mask.png: the photo is too transparent wherever this is white, so there's nothing to recolor"

test "a run is refused just when no pixel is solid" with scenarios {
  levels: [u8; 4] = [0, 249, 250, 255]
  (covered, alpha) = (each(levels), each(levels))
  with_inputs(two_shades, () => {
    // The other columns are opaque, but the mask is only gray there.
    ended = run_on(
      strip.draw((x, _) => color.with_alpha(crimson, if x == 7 { alpha } else { 255 })),
      strip.draw((x, _) => color.with_alpha(white, if x == 7 { covered } else { 249 })),
    )

    if covered < 250 {
      expect ended == refused("mask.png: no part of it is white, so there's nothing to recolor")
    } else if alpha < 250 {
      expect ended == refused(too_transparent)
    } else {
      expect ended.stdout == both_met
    }
  })
}

test "a photo that's too transparent is refused, and an earlier run's files stay" with scenarios {
  with_inputs(two_shades, () => {
    expect run_on(strip.flat(color.with_alpha(crimson, 250)), strip.flat(white)).stdout == both_met
    expect saved_pixels("out/01-rose.png") == strip.flat(color.with_alpha(rose_target, 250)).pixels
    expect saved_pixels("out/02-nude.png") == strip.flat(color.with_alpha(nude_target, 250)).pixels

    paths: List<Text> = ["out/01-rose.png", "out/02-nude.png", "out/contact-sheet.html"]
    earlier = paths.map(path => read_file_bytes(path))
    for alpha in [249, 1, 0] {
      expect run_on(strip.flat(color.with_alpha(crimson, u8(alpha))), strip.flat(white))
        == refused(too_transparent)
      expect paths.map(path => read_file_bytes(path)) == earlier
    }
  })
}

test "a bad crop is refused after a bad mask, and before anything is made" with scenarios {
  with_lipstick_beside_blue(() => {
    expect run_command("{usual} --listing 7x7 --listing 4x4:29,0,32,20")
      == refused("--listing 4x4: its crop goes past the edge of the photo, which is 60x20")
    expect run_command("{usual} --listing 04x4:30,0,30,20")
      == refused("--listing 4x4: its crop holds no solid pixel of the lipstick")

    write_file("photo.png", strip.flat(color.with_alpha(crimson, 249)).encode())
    expect run_command("{usual} --listing 4x4:29,0,32,20") == refused(too_transparent)
    expect not is_folder("out")
  })
}

// Turned files.

fn refused_as_turned(name: Str) -> CommandResult {
  refused("{name}: its EXIF says to turn or flip it, so apply that rotation and save it again")
}

test "a turned photo or mask is refused, ahead of sizes that differ" with scenarios {
  (flat, whole) = (strip.flat(crimson), strip.flat(white))
  tall = Frame { width: 20, height: 60 }.flat(white)
  with_inputs(two_shades, () => {
    expect run_on(with_exif(flat, exif_of(3)), whole) == refused_as_turned("photo.png")
    expect run_on(with_exif(flat, exif_of(6)), tall) == refused_as_turned("photo.png")
    expect run_on(flat, with_exif(whole, exif_of(3))) == refused_as_turned("mask.png")
    expect run_on(flat, with_exif(tall, exif_of(6))) == refused_as_turned("mask.png")
    expect not is_folder("out")
  })
}

type Tags = List<Placed> where it.size <= 2

test "the first file that's turned is refused, however its EXIF is written" (
  in_photo: Tags,
  in_mask: Tags,
) with scenarios {
  with_inputs(two_shades, () => {
    write_file("photo.png", plain_exif.added_to(strip.flat(crimson).encode(), in_photo))
    write_file("mask.png", plain_exif.added_to(strip.flat(white).encode(), in_mask))
    write_file("out/contact-sheet.html", "an earlier run's")
    ended = run_command(usual)
    if not (in_photo + in_mask).any(placed => placed.exif.is_turned()) {
      expect ended.exit_code == 0 and ended.stdout == both_met
      return
    }

    is_photo = in_photo.any(placed => placed.exif.is_turned())
    expect ended == refused_as_turned(if is_photo { "photo.png" } else { "mask.png" })
    expect saved_sheet() == "an earlier run's" and read_file_bytes("out/01-rose.png") is none
  })
}

test "a turned photo is named after a bad list, and before a bad mask" with scenarios {
  with_inputs(two_shades, () => {
    write_file("photo.png", with_exif(strip.flat(crimson), exif_of(3)).encode())
    write_file("mask.png", "not a picture")
    expect run_command(usual) == refused_as_turned("photo.png")
    expect run_command("photo.png absent.png shades.csv -o out") == refused_as_turned("photo.png")

    write_file("shades.csv", "name,color,finish\n")
    expect run_command(usual) == refused("shades.csv: it has no shades")
  })
}

// Inputs that a run would overwrite or remove.

test "an input isn't overwritten" with scenarios {
  with_inputs("a,#112233,matte\n", () => {
    write_file("01-a.png", photo(0))
    expect run_command("01-a.png mask.png shades.csv -o .")
      == refused("01-a.png: the output 01-a.png would overwrite it, so choose another --out")
    expect read_file_bytes("01-a.png") == photo(0)
  })
}

test "no input is overwritten by any kind of output, however it's spelled" with scenarios {
  at = each(0..3)
  name = each("02-b.png", "layer-texture.png", "contact-sheet.html")
  with_inputs("a,#112233,matte\nb,#445566,gloss\n", () => {
    var inputs: List<Text> = ["photo.png", "mask.png", "shades.csv"]
    bytes = read_file_bytes(inputs[at]) else panic("it was just written")
    write_file("out/{name}", bytes)
    inputs[at] = "./out/{name}"

    expect run_command("{inputs.join(" ")} -o out --layers")
      == refused("./out/{name}: the output {name} would overwrite it, so choose another --out")
    expect read_file_bytes("out/{name}") == bytes and read_file_bytes("out/01-a.png") is none
  })
}

test "no input is overwritten by a listing" with scenarios {
  (at, only) = (each(0..3), each("", " --only-listings"))
  with_lipstick_beside_blue(() => {
    var inputs: List<Text> = ["photo.png", "mask.png", "shades.csv"]
    bytes = read_file_bytes(inputs[at]) else panic("it was just written")
    write_file("out/3x2/02-nude.png", bytes)
    write_file("out/contact-sheet.html", "an earlier run's")
    inputs[at] = "./out/3x2/02-nude.png"

    expect run_command("{inputs.join(" ")} -o out --listing 7x7 --listing 03x2{only}") == refused(
      "{inputs[at]}: the output 3x2/02-nude.png would overwrite it, so choose another --out"
    )
    expect files_in("out") == ["3x2/02-nude.png", "contact-sheet.html"]
    expect read_file_bytes("out/3x2/02-nude.png") == bytes
  })
}

test "--clean is refused if it would remove an input" with scenarios {
  at = each(0..3)
  path = each("2027-01-08.png", "01-nude.png", "layer-measured.png", "7x7/02-a.png", "3x2/02-a.png")
  with_rose_dropped(() => {
    var inputs: List<Text> = ["photo.png", "mask.png", "shades.csv"]
    write_file("out/{path}", read_file_bytes(inputs[at]) else panic("it was just written"))
    inputs[at] = "./out/{path}"
    earlier = contents_of("out")

    expect run_command("{inputs.join(" ")} -o out --listing 7x7 --only-listings --clean")
      == refused("./out/{path}: --clean would remove it as {path}, so choose another --out")
    expect contents_of("out") == earlier
  })
}

test "--clean is refused if an input is a link to a leftover" with scenarios {
  with_rose_dropped(() => {
    make_link("out/3x2/02-nude.png", "small.png")
    earlier = contents_of("out")
    expect run_command("small.png small.png shades.csv -o out --clean")
      == refused("small.png: --clean would remove it as 3x2/02-nude.png, so choose another --out")
    expect contents_of("out") == earlier
  })
}
