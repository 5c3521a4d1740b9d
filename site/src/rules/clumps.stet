// Which rocks are together at one moment. This only looks, and never moves a rock.
import graph
import ./rock { Rock }

// Two rocks are linked if their centers are within this many times the distance at which they'd
// touch. The slack keeps a rock in its clump while it jostles on the surface.
const reach = 1.5

// Where a rock was seen. A clump is a chain of linked rocks, numbered by its first one, and a rock
// that's by itself is a clump of one.
pub type Sighting = in_clump(Int) | fallen | escaped

pub fn look(rocks: [Rock]) -> List<Sighting> {
  claim result.size == rocks.size
  claim every i, rock in rocks { (result[i] == :fallen) == (rock.place == :fallen) }
  claim every i, rock in rocks { (result[i] == :escaped) == (rock.place == :escaped) }
  claim every i, sighting in result {
    if sighting is :in_clump(first) { first <= i }
  }

  // Linked rocks are in one clump.
  claim every a, rock in rocks {
    every b in 0..a {
      if are_linked(rock, rocks[b]) { result[a] == result[b] }
    }
  }

  // However the rocks are sorted into two sides with no link between them, no clump is on both.
  claim every sides: List<Bool> {
    if cuts_no_link(sides, rocks) {
      every a in 0..rocks.size {
        every b in 0..a {
          if result[a] is :in_clump(_) and result[a] == result[b] { sides[a] == sides[b] }
        }
      }
    }
  }

  numbers = clump_numbers(rocks)
  List.filled_by(rocks.size, i => match rocks[i].place {
    :aloft => Sighting.in_clump(numbers[i])
    :fallen => Sighting.fallen
    :escaped => Sighting.escaped
  })
}

// A clump whose own rocks haven't changed is still together, whatever has become of the others.
pub proof fn a_clump_outlasts_the_others(before: [Rock], after: [Rock], rock: Int) {
  require after.size == before.size and 0 <= rock < before.size and before[rock].place == :aloft
  require look(before) returns _ and look(after) returns _

  spec was = look(before)
  spec now = look(after)

  require every i in 0..before.size { was[i] != was[rock] or identical(after[i], before[i]) }

  claim every i in 0..before.size { was[i] != was[rock] or now[i] == now[rock] }

  spec sides = range_list(0, before.size).map(i => was[i] == was[rock] and now[i] == now[rock])
  prove cuts_no_link(sides, before)
}

spec fn cuts_no_link(sides: [Bool], rocks: [Rock]) -> Bool {
  sides.size == rocks.size and every a, rock in rocks {
    every b in 0..a {
      if are_linked(rock, rocks[b]) { sides[a] == sides[b] }
    }
  }
}

// Each of the first `count` rocks is in the same set as the earlier rocks that it's linked to.
spec fn joins_links(clumps: graph.UnionFind, rocks: [Rock], count: Int) -> Bool {
  require 0 <= count <= rocks.size

  every a in 0..count {
    every b in 0..a {
      if are_linked(rocks[a], rocks[b]) { clumps.smallest_in_set(a) == clumps.smallest_in_set(b) }
    }
  }
}

spec fn joins_only_links(clumps: graph.UnionFind, rocks: [Rock]) -> Bool {
  every sides: List<Bool> {
    if cuts_no_link(sides, rocks) {
      every a in 0..rocks.size {
        every b in 0..rocks.size {
          if clumps.smallest_in_set(a) == clumps.smallest_in_set(b) { sides[a] == sides[b] }
        }
      }
    }
  }
}

fn clump_numbers(rocks: [Rock]) -> List<Size> {
  var clumps = graph.UnionFind.new()
  for a, rock in rocks {
    invariant joins_links(clumps, rocks, a) and joins_only_links(clumps, rocks)

    for b in 0..a {
      invariant joins_links(clumps, rocks, a) and joins_only_links(clumps, rocks)
      invariant every done in 0..b {
        if are_linked(rock, rocks[done]) {
          clumps.smallest_in_set(a) == clumps.smallest_in_set(done)
        }
      }

      if are_linked(rock, rocks[b]) { _ = clumps.union(a, b) }
    }
  }

  clumps.labels(rocks.size)
}

fn are_linked(first: Rock, second: Rock) -> Bool {
  between = second.position - first.position
  limit = reach * (first.radius + second.radius)
  between.dot(between) < limit * limit and first.place == :aloft and second.place == :aloft
}
