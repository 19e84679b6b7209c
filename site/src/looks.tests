import ./fabrics { Accent, Dye }

test "the catalog has every block at every turn" {
  expect Set.of(catalog.samples.map(sample => (sample.block, sample.turn))).size == 18 * 4
}

test "no two fabrics are the same color" {
  colors = Dye.all.map(dye => "{dye.color}") + Accent.all.map(accent => "{accent.color}")
  expect Set.of(colors).size == 12 and not colors.has("{fabrics.muslin}")
}
