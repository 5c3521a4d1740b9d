import ./material { Mix }

test "each measure reads its own figure" {
  var census = Census {
    ring: Mix { ice: 100, sulfur: 50, clay: 27, iron: 23 },
    fallen: Mix { ice: 3, clay: 4 },
    escaped: Mix { ice: 30 },
  }

  census.moonlets[1] = Mix { ice: 5, iron: 15, from_second: 12 }
  census.moonlets[8] = Mix { ice: 63, iron: 40, from_second: 3 }
  expect Measure.ring_rocks.read(census) == 200
  expect Measure.ring_share(:clay).read(census) == 13
  expect Measure.ring_rarest_share.read(census) == 11
  expect Measure.moonlets.read(census) == 2
  expect Measure.moonlet_share(:iron).read(census) == 75
  expect Measure.moonlet_share(:ice).read(census) == 61
  expect Measure.largest_moonlet.read(census) == 103
  expect Measure.moonlet_blend.read(census) == 8
  expect [Measure.fallen, :escaped, :lost].map(measure => measure.read(census)) == [7, 30, 37]
}

test "a goal includes its own number" {
  census = Census { fallen: Mix { ice: 10 } }
  expect [9, 10, 11].map(n => Wish(:fallen, :at_least(n)).is_met(census)) == [true, true, false]
  expect [9, 10, 11].map(n => Wish(:fallen, :at_most(n)).is_met(census)) == [false, true, true]
  expect [9, 10, 11].map(n => Wish(:fallen, :exactly(n)).is_met(census)) == [false, true, false]
}

test "an empty sky measures 0 in every way" (measure: Measure) {
  expect measure.read(Census {}) == 0
}
