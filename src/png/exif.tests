import /src/plain/exif as plain { Exif, Holder, Placed }

fn turns(body: [u8]) -> Bool { is_turned(Chunk { kind: "eXIf", body }) }

test "every orientation from 2 to 8 is a turn, in either byte order, and no other" {
  exif = Exif { orientation: each(0..=10), is_big_endian: each(false, true) }
  expect turns(exif.bytes()) == [2, 3, 4, 5, 6, 7, 8].has(exif.orientation)
  expect not is_turned(Chunk { kind: "tEXt", body: exif.bytes() })
}

test "EXIF is found in each kind of chunk that may hold it" (exif: Exif, is_app1: Bool) {
  expect is_turned(Placed { exif, holder: each(Holder.all), is_app1 }.chunk()) == exif.is_turned()
}

test "EXIF that's cut short is read as far as it goes" (exif: Exif) {
  bytes = exif.bytes()
  needed = 6 * Int(exif.has_prefix) + 8 + exif.gap + 2 + 12 * (exif.tags_before + 1)
  for size in 0..=bytes.size {
    expect turns(bytes[..size]) == (exif.is_turned() and size >= needed)
  }
}

test "a damaged header, place, tag, type or count can't be read" {
  whole = Exif { orientation: 3 }.bytes()
  for at in 0..18 {
    if at is 8 | 9 { continue }  // Any count of tags but 0 reaches the first.
    for byte in 0..256 {
      var damaged = copy whole[..22]
      damaged[at] = u8(byte)
      expect turns(damaged) == (byte == whole[at])
    }
  }
}

test "text that's cut short or isn't hex can't be read" {
  holder = each(Holder.all.filter(any_holder => any_holder is not :own_chunk))
  Chunk { kind, body } = Placed { exif: Exif { orientation: 3 }, holder }.chunk()

  // These sizes end at each place in the fields that come before the orientation.
  for size in 0..60 { expect not is_turned(Chunk { kind, body: body[..size] }) }
  expect not is_turned(Chunk { kind, body: concat([body[..body.size - 2], "zz"]) })
}
