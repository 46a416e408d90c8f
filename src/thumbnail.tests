test "a small swatch is shown as it is, with a margin" {
  photo = grid.filled_by(60, 40, (x, y) => color.opaque(u8(x), u8(y), 0))
  small = of(photo, Bounds { left: 10, top: 0, right: 42, bottom: 39 })
  expect small == grid.filled_by(36, 40, (x, y) => photo.at(x + 8, y))
}

test "a large one is averaged in linear light, over white" {
  stripes = grid.filled_by(501, 3, (x, _) => if x % 2 == 0 { color.opaque(0, 0, 0) } else { 0 })
  small = of(stripes, Bounds { left: 0, top: 0, right: 501, bottom: 3 })
  expect small.width == 251 and small.height() == 2
  expect color.hex(small.at(7, 1)) == "#BCBCBC" and color.hex(small.at(250, 0)) == "#000000"
}
