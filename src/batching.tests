test "each shade is in just one batch, of its own finish" (finishes: List<Finish>, cores: u8) {
  wanted = List.filled_by(finishes.size, i => Shade {
    number: i + 1,
    name: "a",
    target: 0,
    finish: finishes[i],
  })

  all = batches(wanted, 1 + cores % 8)
  expect all.flat_map(batch => copy batch.shades).sorted_by(shade => shade.number) == wanted
  expect all.all(batch => 1 <= batch.shades.size <= max_batch)
  expect all.all(batch => batch.shades.all(shade => shade.finish == batch.finish))
}

test "large listings are made fewer at a time" {
  wanted = List.filled_by(60, i => Shade { number: i + 1, name: "a", target: 0, finish: :matte })
  for (megabytes, most) in [(0, 10), (4, 10), (27, 2), (216, 1), (1000, 1)] {
    sizes = batches(wanted, 4, megabytes << 20).map(batch => batch.shades.size)
    expect sizes.max() == most and sizes.sum() == 60
  }
}
