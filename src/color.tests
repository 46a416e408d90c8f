expect hex(opaque(0xb2, 0x22, 0x0a)) == "#B2220A"
expect to_byte(-0.5) == 0 and to_byte(1.5) == 255 and to_byte(1e9) == 255

test "every byte survives a trip through linear light" {
  for byte in 0..256 {
    pixel = opaque(u8(byte), u8(255 - byte), 7)
    expect Rgb.of(pixel).pixel() == pixel
  }
}

test "the fast curve rounds as the true one does" {
  for step in 0..=5000 {
    light = (F64(step) / 5000.0).powi(2)
    expect F64(to_byte(F32(light))).is_near(255.0 * colors.linear_to_srgb(light), 0.52)
  }
}

fn lab(lightness: F64, a: F64, b: F64) -> Lab { Lab { lightness, a, b } }

test "sRGB's corners have their published CIELAB values" {
  for (pixel, expected) in [
    (opaque(255, 255, 255), lab(100.0, 0.0, 0.0)),
    (opaque(0, 0, 0), lab(0.0, 0.0, 0.0)),
    (opaque(255, 0, 0), lab(53.24, 80.09, 67.2)),
    (opaque(0, 255, 0), lab(87.73, -86.18, 83.18)),
    (opaque(0, 0, 255), lab(32.3, 79.19, -107.86)),
  ] {
    expect Rgb.of(pixel).lab().difference(expected) < 0.01
  }
}

test "differences match Sharma's published pairs, in either order" {
  for (first, second, expected) in [
    (lab(50.0, 2.6772, -79.7751), lab(50.0, 0.0, -82.7485), 2.0425),
    (lab(50.0, 0.0, 0.0), lab(50.0, -1.0, 2.0), 2.3669),
    (lab(50.0, 2.49, -0.001), lab(50.0, -2.49, 0.0009), 7.1792),
    (lab(50.0, 2.49, -0.001), lab(50.0, -2.49, 0.0011), 7.2195),
    (lab(50.0, 2.5, 0.0), lab(73.0, 25.0, -18.0), 27.1492),
    (lab(50.0, 2.5, 0.0), lab(56.0, -27.0, -3.0), 31.903),
    (lab(60.2574, -34.0099, 36.2677), lab(60.4626, -34.1751, 39.4387), 1.2644),
    (lab(22.7233, 20.0904, -46.694), lab(23.0331, 14.973, -42.5619), 2.0373),
    (lab(2.0776, 0.0795, -1.135), lab(0.9033, -0.0636, -0.5514), 0.9082),
  ] {
    expect first.difference(second).is_near(expected, 0.0001)
    expect second.difference(first).is_near(expected, 0.0001)
  }
}
