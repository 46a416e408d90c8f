// A run that can't save exits with 3, and leaves no part of a picture and no old sheet.
import server/scenarios { read_file_bytes, run_command, write_file }
import /src/main { range, usual, with_inputs, with_lipstick_beside_blue }
import ./disk { contents_of, files_in, make_link }

test "a folder that can't be made is reported" with scenarios {
  with_inputs(range, () => {
    write_file("out", "a file")
    expect run_command(usual).exit_code == 3
  })
}

test "a run that fails partway leaves no sheet from the run before" with scenarios {
  with_inputs("a,#112233,matte\n", () => {
    expect run_command(usual).exit_code == 0
    write_file("shades.csv", "name,color,finish\na,#445566,matte\nb,#778899,matte\n")
    write_file("out/02-b.png/in-the-way", "")
    expect run_command(usual).exit_code == 3
    expect read_file_bytes("out/contact-sheet.html") is none
  })
}

test "a listing that can't be saved leaves no sheet from the run before" with scenarios {
  obstacle = each("out/3x2", "out/3x2/02-nude.png/in-the-way")
  with_lipstick_beside_blue(() => {
    expect run_command(usual).exit_code == 0
    write_file(obstacle, "")
    expect run_command("{usual} --listing 3x2").exit_code == 3
    expect read_file_bytes("out/contact-sheet.html") is none
  })
}

test "a link that leads out of a size's folder stops the run before anything is changed"
    with scenarios {
  with_lipstick_beside_blue(() => {
    expect run_command(usual).exit_code == 0
    write_file("out/7x7/notes.txt", "mine")
    make_link("../02-nude.png", "out/7x7/01-rose.png")
    earlier = contents_of("out")
    expect run_command("{usual} --listing 7x7").exit_code == 3 and contents_of("out") == earlier
  })
}

test "a full disk leaves each picture whole or missing, and no sheet" with scenarios {
  quarters = each(0..4)
  with_inputs("a,#112233,matte\n".repeat(8), () => {
    expect run_command("photo.png mask.png shades.csv -o whole").exit_code == 0
    whole = read_file_bytes("whole/01-a.png") else panic("it was just saved")

    scenarios.main_host()
      .edit_disk((edit disk) => disk.free_bytes = (2 * quarters + 1) * whole.size - 1)
    expect run_command(usual).exit_code == 3
    for number in 1..=8 {
      expect (read_file_bytes("out/0{number}-a.png") else whole) == whole
    }

    expect read_file_bytes("out/contact-sheet.html") is none
  })
}

test "a full disk leaves each listing whole or missing, and no sheet" with scenarios {
  quarters = each(0..4)
  with_inputs("a,#112233,matte\n".repeat(8), () => {
    expect run_command("photo.png mask.png shades.csv -o whole --listing 30x30").exit_code == 0
    whole = read_file_bytes("whole/30x30/01-a.png") else panic("it was just saved")
    full = read_file_bytes("whole/01-a.png") else panic("it was just saved")

    room = (2 * quarters + 1) * (whole.size + full.size) - 1
    scenarios.main_host().edit_disk((edit disk) => disk.free_bytes = room)
    expect run_command("{usual} --listing 30x30").exit_code == 3
    for path in files_in("out/30x30") { expect read_file_bytes("out/30x30/{path}") == whole }
    expect read_file_bytes("out/contact-sheet.html") is none
  })
}
