import ../helpers { census_of, flown }
import ./flight { Flight, Interlude }
import ./material { Mix }

test "each order is filled by its example" {
  set_time_limit(4m)
  order = each(commissions)
  var flight = Flight.finished(order.example())
  expect (order.second_example() is not none) == order.needs_second_moon()
  if order.second_example() is some(second) {
    flight = flown(Interlude(flight).with_second(second) else panic("it wasn't sent"))
  }

  expect order.is_filled_by(flight.census())
}

expect Set.of(Order.all.map(order => order.planet)).size == 13

test "an icy ring with one dark moonlet means just that" {
  (icy, dark) = (Mix { ice: 64, iron: 16 }, Mix { ice: 20, iron: 20 })
  expect Order.ice_and_ink.is_filled_by(census_of(icy, [dark]))
  expect not Order.ice_and_ink.is_filled_by(census_of(Mix { ice: 79 }, [dark]))
  expect not Order.ice_and_ink.is_filled_by(census_of(Mix { ice: 159, iron: 40 }, [dark]))
  expect not Order.ice_and_ink.is_filled_by(census_of(icy, []))
  expect not Order.ice_and_ink.is_filled_by(census_of(icy, [dark, Mix { iron: 10 }]))
  expect not Order.ice_and_ink.is_filled_by(census_of(icy, [Mix { ice: 21, iron: 20 }]))
}

test "the Marble takes 200 rocks from each moon in the same moonlet, whatever others there are" {
  (ring, marble) = (Mix { ice: 40 }, Mix { ice: 400, from_second: 200 })
  expect Order.marble.is_filled_by(census_of(ring, [marble]))
  expect Order.marble.is_filled_by(census_of(ring, [Mix { ice: 10 }, marble]))
  expect not Order.marble.is_filled_by(census_of(Mix { ice: 39 }, [marble]))
  for moonlets in [
    [Mix { ice: 500, from_second: 199 }, Mix { ice: 10, from_second: 10 }],
    [Mix { ice: 500, from_second: 301 }, Mix { ice: 10 }],
    [Mix { ice: 300 }, Mix { ice: 301, from_second: 301 }],
  ] {
    expect not Order.marble.is_filled_by(census_of(ring, moonlets))
  }
}

test "the next order is the first open one after this, going round to the start" {
  expect Order.first_ring.next_open([:first_ring, :keepsake]) == :beads
  expect Order.salt_and_pepper.next_open([:first_ring]) == :silver_and_gold
  expect Order.marble.next_open([:first_ring]) == :keepsake
  expect Order.beads.next_open(commissions) is none
}
