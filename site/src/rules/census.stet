// Counts every rock exactly once, as ring, moonlet, fallen or escaped.
import json { Json }
import ./logbook { Fate }
import ./material { Material, Mix, Origin }
import ./vector { Vector }

// A rock as it's counted and drawn.
pub data Speck { material: Material, fate: Fate, position: Vector, origin: Origin = :first }
pub Speck is Json

// Each moonlet's rocks, by their indexes in the sky.
pub fn moonlet_members(specks: [Speck]) -> List<List<Int>> {
  var members = Map<Int, List<Int>>()
  for index, speck in specks {
    if speck.fate is :moonlet(clump) { members.get_or_insert(clump, []).push(index) }
  }

  members.values()
}

// The moonlets are keyed by their clump's number.
pub data Census {
  ring: Mix = Mix {},
  moonlets: Map<Int, Mix> = Map(),
  fallen: Mix = Mix {},
  escaped: Mix = Mix {},
}

pub fn Census.of(specks: [Speck]) -> Census {
  claim result.sorts(specks)
  claim result.traces(specks)

  // Only a moonlet that has rocks is listed, so an empty one can't pad their number.
  claim every clump, _ in result.moonlets { specks.any(speck => speck.fate == :moonlet(clump)) }

  // No rock is lost, counted twice or turned into another material.
  claim result.all_rocks() == specks.size
  claim every material: Material {
    result.all_of(material) == specks.count(speck => speck.material == material)
  }

  var census = Census {}
  for at, speck in specks {
    invariant census.sorts(specks[..at]) and census.all_rocks() == at
    invariant census.traces(specks[..at])
    invariant every material: Material {
      census.all_of(material) == specks[..at].count(earlier => earlier.material == material)
    }

    census.add(speck)
  }

  census
}

fn Census.add(edit self, speck: Speck) {
  claim every material: Material {
    @all_of(material) == old @all_of(material) + (if material == speck.material { 1 } else { 0 })
  }

  match speck.fate {
    :ring => @ring.add(speck.material, speck.origin)
    :moonlet(clump) => @moonlets.get_or_insert(clump, Mix {}).add(speck.material, speck.origin)
    :fallen => @fallen.add(speck.material, speck.origin)
    :escaped => @escaped.add(speck.material, speck.origin)
  }
}

// Each rock is counted under its own fate and its own material.
pub spec fn Census.sorts(self, specks: [Speck]) -> Bool {
  every material: Material {
    @ring.of(material) == tally(specks, :ring, material)
      and @fallen.of(material) == tally(specks, :fallen, material)
      and @escaped.of(material) == tally(specks, :escaped, material)
      and every clump: Int {
        (@moonlets.get(clump) else Mix {}).of(material) == tally(specks, :moonlet(clump), material)
      }
  }
}

// Each rock is also counted under its own fate and the moon that it came from.
pub spec fn Census.traces(self, specks: [Speck]) -> Bool {
  every origin: Origin {
    @ring.from(origin) == tally_from(specks, :ring, origin)
      and @fallen.from(origin) == tally_from(specks, :fallen, origin)
      and @escaped.from(origin) == tally_from(specks, :escaped, origin)
      and every clump: Int {
        (@moonlets.get(clump) else Mix {}).from(origin)
          == tally_from(specks, :moonlet(clump), origin)
      }
  }
}

spec fn tally_from(specks: [Speck], fate: Fate, origin: Origin) -> Int {
  specks.count(speck => speck.fate == fate and speck.origin == origin)
}

pub spec fn Census.all_rocks(self) -> Int {
  @all_of(:ice) + @all_of(:sulfur) + @all_of(:clay) + @all_of(:iron)
}

spec fn tally(specks: [Speck], fate: Fate, material: Material) -> Int {
  specks.count(speck => speck.fate == fate and speck.material == material)
}

pub spec fn Census.all_of(self, material: Material) -> Int {
  @ring.of(material)
    + @moonlets.values().sum(mix => mix.of(material))
    + @fallen.of(material)
    + @escaped.of(material)
}

// How many rocks are in all the moonlets together.
pub fn Census.in_moonlets(self) -> Int {
  // So the four figures of a tally add up to all the rocks.
  claim @ring.total() + result + @fallen.total() + @escaped.total() == @all_rocks()

  proof totals_add_up(@moonlets.values())
  @moonlets.values().sum(mix => mix.total())
}

proof fn totals_add_up(mixes: [Mix]) {
  claim mixes.sum(mix => mix.total())
    == mixes.sum(mix => mix.of(:ice))
      + mixes.sum(mix => mix.of(:sulfur))
      + mixes.sum(mix => mix.of(:clay))
      + mixes.sum(mix => mix.of(:iron))

  if mixes.size > 0 { totals_add_up(mixes[..mixes.size - 1]) }
}

// The largest comes first.
pub fn Census.moonlets_by_size(self) -> List<Mix> {
  claim is_permutation(result, @moonlets.values())
  claim every i in 1..result.size { result[i - 1].total() >= result[i].total() }

  @moonlets.values().sorted_by(mix => -mix.total())
}
