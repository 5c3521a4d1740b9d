// What the customers have ordered. An order is judged only by the census at the end of its last
// week.
import json { Json }
import ./census { Census }
import ./launch { Launch }
import ./material { Material }
import ./planet { Planet }
import ./wish { Wish }

pub table Order   | title: Str            | planet: Planet {
  first_ring      | "A First Ring"        | :tansy
  keepsake        | "The Keepsake"        | :mallow
  beads           | "A String of Beads"   | :juniper
  ice_and_ink     | "Ice and Ink"         | :halcyon
  meteors         | "Shooting Stars"      | :thistle
  gold_band       | "The Gold Band"       | :vesper
  stranger        | "Passing Stranger"    | :sorrel
  rainbow         | "A Bit of Everything" | :cinder
  salt_and_pepper | "Salt and Pepper"     | :marlin
  silver_and_gold | "Silver and Gold"     | :damson
  shepherd        | "The Shepherd"        | :clover
  marble          | "The Marble"          | :garnet
  free_play       | "Free Play"           | :quince
}

pub Order is Json

pub table Order.request(self) -> Str {
  :first_ring      => "All the other giants have one. Nothing fancy, please, just a good full ring."
  :keepsake        => "We'd like a ring, but we're fond of the moon. Could you take just a little off it?"
  :beads           => "Our astronomers have five telescopes, and they won't share. A moonlet each, please."
  :ice_and_ink     => "An icy ring, with one dark moonlet to set it off."
  :meteors         => "It's our jubilee. Give us a meteor shower, and a ring to remember it by."
  :gold_band       => "It's for a wedding, so it has to be gold."
  :stranger        => "We've no room for a moon. Let it drop off some clean ice and be on its way."
  :rainbow         => "The committee couldn't agree on a color, so we'll have all four."
  :salt_and_pepper => "One white moonlet and one dark, with a ring to serve them on."
  :silver_and_gold => "One of us wants silver and the other gold. Make it big enough for both."
  :shepherd        => "Our ring will need looking after. Could you add a large moon to watch over it?"
  :marble          => "Two moons swirled into one, please, and a little ring to roll it round."
  :free_play       => "Nobody has ordered anything. Throw whatever you like at Quince."
}

pub table Order.wishes(self) -> List<Wish> {
  :first_ring      => [Wish(:ring_rocks, :at_least(230))]
  :keepsake        => [
    Wish(:ring_rocks, :at_least(40)),
    Wish(:largest_moonlet, :at_least(250)),
    Wish(:lost, :at_most(10)),
  ]
  :beads           => [Wish(:moonlets, :at_least(5))]
  :ice_and_ink     => [
    Wish(:ring_rocks, :at_least(80)),
    Wish(:ring_share(:ice), :at_least(80)),
    Wish(:moonlets, :exactly(1)),
    Wish(:moonlet_share(:iron), :at_least(50)),
  ]
  :meteors         => [
    Wish(:fallen, :at_least(150)),
    Wish(:ring_rocks, :at_least(100)),
    Wish(:escaped, :at_most(10)),
  ]
  :gold_band       => [Wish(:ring_rocks, :at_least(80)), Wish(:ring_share(:sulfur), :at_least(85))]
  :stranger        => [
    Wish(:ring_rocks, :at_least(60)),
    Wish(:ring_share(:ice), :at_least(95)),
    Wish(:escaped, :at_least(250)),
    Wish(:moonlets, :exactly(0)),
  ]
  :rainbow         => [Wish(:ring_rocks, :at_least(200)), Wish(:ring_rarest_share, :at_least(10))]
  :salt_and_pepper => [
    Wish(:ring_rocks, :at_least(120)),
    Wish(:moonlet_share(:ice), :at_least(80)),
    Wish(:moonlet_share(:iron), :at_least(50)),
  ]
  :silver_and_gold => [
    Wish(:ring_rocks, :at_least(400)),
    Wish(:ring_share(:ice), :at_least(25)),
    Wish(:ring_share(:sulfur), :at_least(25)),
  ]
  :shepherd        => [Wish(:ring_rocks, :at_least(300)), Wish(:largest_moonlet, :at_least(350))]
  :marble          => [Wish(:ring_rocks, :at_least(40)), Wish(:moonlet_blend, :at_least(200))]
  :free_play       => []
}

pub table Order.hint(self) -> Str {
  :first_ring      => "Tides are far stronger close in. Send a light moon in low and slow."
  :keepsake        => "Keep your distance, so that the tide can only peel the outside."
  :beads           => "Rubble gathers again far from the planet. Pass wide, and let a fast forward spin do the tearing."
  :ice_and_ink     => "Iron holds together where ice can't. Pass near enough to strip the stone, and fling the spare ice away."
  :meteors         => "Graze the clouds. A backward spin keeps the far side from flying off."
  :gold_band       => "Too close, and the pit breaks and spoils the gold. Too far, and little comes off."
  :stranger        => "Go as fast as you can. A forward spin slows the near side enough to leave it behind."
  :rainbow         => "The iron is at the very center, so the whole moon has to come apart."
  :salt_and_pepper => "Go slowly, so that the ice on the far side stays to make a moonlet of its own."
  :silver_and_gold => "No one moon has enough. Break up an icy one, and then a golden one, both low and slow."
  :shepherd        => "Make the ring first. Then send a dense moon wide of it, with a backward spin to keep it whole."
  :marble          => "Keep both moons nearly whole with a backward spin, and put them in orbits that cross."
  :free_play       => "Try the same pass with a forward spin and then a backward one."
}

// A launch that fills the order, for a player who's stuck. If it takes two, this is the first.
pub table Order.example(self) -> Launch {
  :first_ring      => Launch { moon: :pearl, height: 25, speed: 70, spin: 0 }
  :keepsake        => Launch { moon: :pearl, height: 100, speed: 70, spin: 0 }
  :beads           => Launch { moon: :bonbon, height: 80, speed: 70, spin: 15 }
  :ice_and_ink     => Launch { moon: :lychee, height: 55, speed: 80, spin: 15 }
  :meteors         => Launch { moon: :lychee, height: 5, speed: 70, spin: -15 }
  :gold_band       => Launch { moon: :apricot, height: 55, speed: 70, spin: 0 }
  :stranger        => Launch { moon: :lychee, height: 50, speed: 140, spin: 15 }
  :rainbow         => Launch { moon: :gobstopper, height: 25, speed: 70, spin: 15 }
  :salt_and_pepper => Launch { moon: :lychee, height: 45, speed: 70, spin: 5 }
  :silver_and_gold => Launch { moon: :pearl, height: 25, speed: 70, spin: 0 }
  :shepherd        => Launch { moon: :pearl, height: 25, speed: 70, spin: 0 }
  :marble          => Launch { moon: :pearl, height: 94, speed: 70, spin: -13 }
  :free_play       => Launch { moon: :gobstopper, height: 35, speed: 80, spin: 0 }
}

pub table Order.second_example(self) -> Launch? {
  :silver_and_gold => Launch { moon: :apricot, height: 25, speed: 70, spin: 0 }
  :shepherd        => Launch { moon: :apricot, height: 100, speed: 70, spin: -10 }
  :marble          => Launch { moon: :lychee, height: 73, speed: 78, spin: 13 }
  else             => none
}

pub fn Order.needs_second_moon(self) -> Bool { self is :silver_and_gold | :shepherd | :marble }
pub fn Order.allows_second_moon(self) -> Bool { self == :free_play or @needs_second_moon() }

// Whether a week with so many moons is one that the order judges, and takes a portrait of.
pub fn Order.has_result(self, is_second_moon: Bool) -> Bool {
  claim result == match self {
    :free_play => true
    :silver_and_gold | :shepherd | :marble => is_second_moon
    else => not is_second_moon
  }

  if is_second_moon { @allows_second_moon() } else { not @needs_second_moon() }
}

// The orders that there are to fill.
pub const commissions: List<Order> = Order.all.filter(order => order != :free_play)

pub fn Order.is_filled_by(self, census: Census) -> Bool {
  claim result == (self != :free_play and every wish in @wishes() { wish.is_met(census) })
  claim result == @terms_are_met(census)

  // Nobody is satisfied by a moon that was left whole, or by an empty sky.
  claim if census.ring.total() == 0 and census.moonlets.size <= 1 { not result }

  not @wishes().is_empty() and @wishes().all(wish => wish.is_met(census))
}

// What each order asks for, as README.md lists it. This is said afresh, with no wishes or rounded
// percentages, so that a slip in those can't change it too.
spec fn Order.terms_are_met(self, census: Census) -> Bool {
  (ring, moonlets) = (census.ring, census.moonlets.values())
  (fallen, escaped) = (census.fallen.total(), census.escaped.total())
  match self {
    :first_ring => ring.total() >= 230
    :keepsake =>
      ring.total() >= 40 and moonlets.any(it => it.total() >= 250) and fallen + escaped <= 10
    :beads => moonlets.size >= 5
    :ice_and_ink => ring.total() >= 80
      and ring.has_share(:ice, 80)
      and moonlets.size == 1
      and moonlets.any(it => it.has_share(:iron, 50))
    :meteors => fallen >= 150 and ring.total() >= 100 and escaped <= 10
    :gold_band => ring.total() >= 80 and ring.has_share(:sulfur, 85)
    :stranger =>
      ring.total() >= 60 and ring.has_share(:ice, 95) and escaped >= 250 and moonlets.is_empty()
    :rainbow => ring.total() >= 200 and every material: Material { ring.has_share(material, 10) }
    :salt_and_pepper => ring.total() >= 120
      and moonlets.any(it => it.has_share(:ice, 80))
      and moonlets.any(it => it.has_share(:iron, 50))
    :silver_and_gold =>
      ring.total() >= 400 and ring.has_share(:ice, 25) and ring.has_share(:sulfur, 25)
    :shepherd => ring.total() >= 300 and moonlets.any(it => it.total() >= 350)
    :marble =>
      ring.total() >= 40 and moonlets.any(it => it.from(:first) >= 200 and it.from(:second) >= 200)
    :free_play => false
  }
}

// The first order that's still open, looking onward from this one and then from the start.
pub fn Order.next_open(self, filled: [Order]) -> Order? {
  claim if result is some(next) { next != self and next != :free_play and not filled.has(next) }
  claim if result is none {
    every order: Order { order == self or order == :free_play or filled.has(order) }
  }

  open = commissions.filter(order => order != self and not filled.has(order))
  open.first_where(order => Int(order) > Int(self)) else open.first()
}
