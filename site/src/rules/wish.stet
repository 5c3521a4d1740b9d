// One thing that an order asks for: a figure from the census, and a goal for it.
import ./census { Census }
import ./material { Material }

// Shares are percentages. A moonlet's share is that of the moonlet that has the highest. So is
// `moonlet_blend`, which is how many rocks a moonlet has from the moon that gave it fewer.
pub type Measure =
  | ring_rocks
  | ring_share(Material)
  | ring_rarest_share
  | moonlets
  | moonlet_share(Material)
  | largest_moonlet
  | moonlet_blend
  | fallen
  | escaped
  | lost

pub type Goal = at_least(Int) | at_most(Int) | exactly(Int)

pub data Wish { measure: Measure, goal: Goal }

pub fn Wish.new(measure: Measure, goal: Goal) -> Wish { Wish { measure, goal } }

pub fn Measure.read(self, census: Census) -> Int {
  claim @is_figure(census, result)

  match self {
    :ring_rocks => census.ring.total()
    :ring_share(material) => census.ring.percent(material)
    :ring_rarest_share => Material.all.map(material => census.ring.percent(material)).min() else 0
    :moonlets => census.moonlets.size
    :moonlet_share(material) =>
      census.moonlets.values().map(mix => mix.percent(material)).max() else 0
    :largest_moonlet => census.moonlets.values().map(mix => mix.total()).max() else 0
    :moonlet_blend =>
      census.moonlets.values().map(mix => min(mix.from(:first), mix.from(:second))).max() else 0
    :fallen => census.fallen.total()
    :escaped => census.escaped.total()
    :lost => census.fallen.total() + census.escaped.total()
  }
}

spec fn Measure.is_figure(self, census: Census, figure: Int) -> Bool {
  moonlets = census.moonlets.values()
  match self {
    :ring_rocks => figure == census.ring.total()
    :ring_share(material) => figure == census.ring.percent(material)
    :ring_rarest_share => every material: Material { figure <= census.ring.percent(material) }
      and any material: Material { figure == census.ring.percent(material) }
    :moonlets => figure == moonlets.size
    :moonlet_share(material) => moonlets.all(it => it.percent(material) <= figure)
      and (figure == 0 or moonlets.any(it => it.percent(material) == figure))
    :largest_moonlet => moonlets.all(it => it.total() <= figure)
      and (figure == 0 or moonlets.any(it => it.total() == figure))
    :moonlet_blend => moonlets.all(it => it.from(:first) <= figure or it.from(:second) <= figure)
      and (figure == 0
        or moonlets.any(it => it.from(:first) >= figure and it.from(:second) >= figure))
    :fallen => figure == census.fallen.total()
    :escaped => figure == census.escaped.total()
    :lost => figure == census.fallen.total() + census.escaped.total()
  }
}

pub fn Wish.is_met(self, census: Census) -> Bool {
  figure = @measure.read(census)
  match @goal {
    :at_least(least) => figure >= least
    :at_most(most) => figure <= most
    :exactly(wanted) => figure == wanted
  }
}
