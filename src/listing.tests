fn crop_of(width: Size, height: Size) -> Crop { Crop { left: 0, top: 0, width, height } }

expect Listing.read("800x600") == Listing { width: 800, height: 600 }
expect Listing.read("0001x3000")?.size_name() == "1x3000"

expect Listing.read("750x1000:200,100,3000,3800")?.crop
  == Crop { left: 200, top: 100, width: 3000, height: 3800 }

test "a listing that's malformed or out of range isn't read" {
  for text in ["", "8", "8x", "x8", "8X8", "8x8x8", "+8x8", "8x 8", "8.0x8", "1_0x8", "８x8"] {
    expect Listing.read(text) is none
  }

  for text in ["0x8", "8x0", "3001x8", "8x3001", "8x18446744073709551624"] {
    expect Listing.read(text) is none
  }

  for crop in ["", "0,0,5", "0,0,5,5,5", "0,0,5,", "-1,0,5,5", "0,0,0,5", "0,0,5,0", "0,0,5,5:"] {
    expect Listing.read("8x8:{crop}") is none
  }
}

test "a crop of any length is read, and is past the photo's edge" {
  photo = Form { width: 60, height: 20 }
  huge = "18446744073709551617"
  text = each("{huge},0,1,1", "0,{huge},1,1", "0,0,{huge},1", "{huge},{huge},{huge},{huge}")
  expect Listing.read("8x8:{text}")?.crop?.is_within(photo) == false
}

test "a listing is read back from its text" (wanted: Listing) {
  expect Listing.read(wanted.text()) == wanted
}

test "a crop is shrunk to fit, and centered" {
  for (size, crop, expected) in [
    ("7x7", crop_of(60, 20), Placement { left: 0, top: 2, width: 7, height: 2 }),
    ("3x2", crop_of(60, 20), Placement { left: 0, top: 0, width: 3, height: 1 }),
    ("63x21", crop_of(60, 20), Placement { left: 1, top: 0, width: 60, height: 20 }),
    ("9x9", crop_of(60, 10), Placement { left: 0, top: 3, width: 9, height: 2 }),
    ("9x9", crop_of(10, 60), Placement { left: 3, top: 0, width: 2, height: 9 }),
    ("4x4", crop_of(6000, 1), Placement { left: 0, top: 1, width: 4, height: 1 }),
    ("750x1000", crop_of(3000, 3800), Placement { left: 0, top: 25, width: 750, height: 950 }),
  ] {
    expect Listing.read(size)?.place(crop) == expected
  }
}
