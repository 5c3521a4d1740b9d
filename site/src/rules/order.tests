import ./flight { Flight }
import ./material { Mix }

test "each order is filled by its example" {
  order = each(commissions)
  expect order.is_filled_by(Flight.finished(order.example()).census())
}

fn with_moonlets(ring: Mix, moonlets: [Mix]) -> Census {
  Census { ring, moonlets: Map.of(moonlets, mix => (mix.total(), mix)) }
}

test "an icy ring with one dark moonlet means just that" {
  (icy, dark) = (Mix { ice: 64, iron: 16 }, Mix { ice: 20, iron: 20 })
  expect Order.ice_and_ink.is_filled_by(with_moonlets(icy, [dark]))
  expect not Order.ice_and_ink.is_filled_by(with_moonlets(Mix { ice: 79 }, [dark]))
  expect not Order.ice_and_ink.is_filled_by(with_moonlets(Mix { ice: 159, iron: 40 }, [dark]))
  expect not Order.ice_and_ink.is_filled_by(with_moonlets(icy, []))
  expect not Order.ice_and_ink.is_filled_by(with_moonlets(icy, [dark, Mix { iron: 10 }]))
  expect not Order.ice_and_ink.is_filled_by(with_moonlets(icy, [Mix { ice: 21, iron: 20 }]))
}

test "the next order is the first open one after this, going round to the start" {
  expect Order.first_ring.next_open([:first_ring, :keepsake]) == :beads
  expect Order.salt_and_pepper.next_open([:first_ring]) == :keepsake
  expect Order.beads.next_open(commissions) is none
}
