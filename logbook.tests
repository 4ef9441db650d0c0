fn box_of(species: Str, grams: Size) -> CatchBox {
  CatchBox { species, grams, uncertainty_grams: 20 }
}

test "each species has its own total" {
  logbook = Logbook.new([box_of("HAD", 18_001), box_of("COD", 25_000), box_of("HAD", 18_001)])
  expect logbook.totals.keys() == ["HAD", "COD"]
  expect logbook.total("HAD") == 36_002 and logbook.total("COD") == 25_000
  expect logbook.total("POK") == 0 and logbook.total("cod") == 0
}

type Species = cod | haddock | saithe

test "the totals are the sums of the boxes" (landed: List<(Species, u32)>) {
  boxes = landed.map(((species, grams)) => box_of(species.name, grams))
  logbook = Logbook.new(boxes)
  expect logbook.boxes == boxes
  for species in Species.all {
    expected = landed.filter(each => each.0 == species).sum(each => Int(each.1))
    expect logbook.total(species.name) == expected
  }
}
