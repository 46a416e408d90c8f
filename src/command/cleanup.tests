test "a shade's picture has two or more digits, a dash, something more and .png" {
  folder = each("", "7x7/")
  for name in [
    "00-a.png", "100-豆沙.png", "03--.png", "03- .png", "03-.png.png", "2027-01-08.png",
  ] {
    expect is_picture_path("{folder}{name}")
  }

  for name in ["", ".png", "-a.png", "1-a.png", "1-23-a.png", "03.png", "03a.png", "03-.png"] {
    expect not is_picture_path("{folder}{name}")
  }

  for name in [
    "03-a.PNG", "03-a.png.bak", "03-apng", ".03-a.png", "+3-a.png", "0a-a.png", "０３-a.png",
  ] {
    expect not is_picture_path("{folder}{name}")
  }
}

test "a picture of the layers counts only in the output folder itself" {
  name = each("shading", "texture", "highlights", "measured")
  expect is_picture_path("layer-{name}.png") and not is_picture_path("7x7/layer-{name}.png")
}

expect not is_picture_path("layer-mine.png") and not is_picture_path("contact-sheet.html")

test "a size's folder has just the name that a listing would give it" {
  for name in ["1x1", "3000x3000"] { expect is_picture_path("{name}/03-a.png") }
  for name in ["", "keep", "07x7", "7x07", "0x7", "3001x1", "7X7", "7x7:0,0,1,1", "7x7/old"] {
    expect not is_picture_path("{name}/03-a.png")
  }

  expect not is_picture_path("04-a.png/05-a.png") and not is_picture_path("7x7/04-a/05-a.png")
}

test "any picture that a run can write is one that a later run can clear" (
  shade: Shade,
  wanted: Listing,
) {
  // The list refuses a blank name.
  named = Shade { ..shade, name: "{shade.name}{each("a", "/", "豆")}" }
  expect is_picture_path(named.file_name()) and is_picture_path(wanted.path_for(named))
}
