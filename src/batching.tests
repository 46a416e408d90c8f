test "each shade is in just one batch, of its own finish" (finishes: List<Finish>, cores: u8) {
  wanted = List.filled_by(finishes.size, i => Shade {
    number: i + 1,
    name: "a",
    target: 0,
    finish: finishes[i],
  })

  all = batches(wanted, 1 + cores % 8)
  expect all.flat_map(batch => copy batch.shades).sorted_by(shade => shade.number) == wanted
  expect all.all(batch => 1 <= batch.shades.size <= max_batch)
  expect all.all(batch => batch.shades.all(shade => shade.finish == batch.finish))
}
