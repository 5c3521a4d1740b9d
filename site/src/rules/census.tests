fn specks_of(count: Int, material: Material, fate: Fate) -> List<Speck> {
  List.filled(count, Speck { material, fate, position: Vector {} })
}

test "a census sorts rocks by fate, moonlet and material" {
  specks = specks_of(7, :iron, :moonlet(4))
    + specks_of(5, :ice, :ring)
    + specks_of(11, :clay, :moonlet(9))
    + specks_of(2, :clay, :fallen)
    + specks_of(6, :ice, :moonlet(4))
    + specks_of(3, :sulfur, :escaped)

  census = Census.of(specks)
  expect census.ring == Mix { ice: 5 }
  expect census.moonlets.values() == [Mix { iron: 7, ice: 6 }, Mix { clay: 11 }]
  expect census.in_moonlets() == 24
  expect moonlet_members(specks).map(it => (it[0], it[it.size - 1], it.size))
    == [(0, 30, 13), (12, 22, 11)]
  expect (census.fallen, census.escaped) == (Mix { clay: 2 }, Mix { sulfur: 3 })
}

test "each row of a census says how many of its rocks came from each moon" {
  first = specks_of(7, :iron, :moonlet(4)) + specks_of(5, :ice, :ring) + specks_of(2, :ice, :fallen)
  second =
    specks_of(6, :iron, :moonlet(4)) + specks_of(1, :clay, :ring) + specks_of(3, :ice, :escaped)

  census = Census.of(first + second.map(speck => Speck { ..speck, origin: :second }))
  rows = [census.ring, census.moonlets.values()[0], census.fallen, census.escaped]
  expect rows.map(mix => (mix.from(:first), mix.from(:second))) == [(5, 1), (7, 6), (2, 0), (0, 3)]
}

expect Census.of([]) == Census {}
