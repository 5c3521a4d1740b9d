import ./helpers { census_of }

test "a caption says what's in the sky" {
  (icy, dark) = (Mix { ice: 90, iron: 5 }, Mix { ice: 10, iron: 30 })
  expect caption(census_of(icy, [dark])) == "An icy ring with one dark moonlet"
  expect caption(census_of(Mix { clay: 230 }, [])) == "A rich red ring"
  expect caption(census_of(Mix { sulfur: 79 }, [dark, icy]))
    == "A thin golden ring with two moonlets"
  expect caption(census_of(Mix { ice: 30, clay: 30, iron: 30 }, [])) == "A speckled ring"
  expect caption(census_of(Mix { ice: 1 }, [])) == "A trace of icy ring"
  expect caption(census_of(Mix {}, [dark, Mix { iron: 12 }])) == "Two dark moonlets and no ring"
  expect caption(census_of(Mix {}, [])) == "An empty sky"
}

test "every census has a caption" (ring: (u8, u8), sizes: List<u8>) {
  moonlets = sizes.map(size => Mix { clay: Int(size) + 10 })
  expect not caption(census_of(Mix { ice: ring.0, iron: ring.1 }, moonlets)).is_empty()
}

expect time(49) == "Day 3 of 7, 01:00"
expect mix(Mix { ice: 4, iron: 1 }) == "4 ice, 1 iron"
expect wish(Wish(:lost, :at_most(10))) == "At most 10 rocks fallen or escaped"
