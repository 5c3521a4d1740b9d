// Which rocks are together at one moment. This only looks, and never moves a rock.
import graph
import ./physics { Rock }

// Two rocks are linked if their centers are within this many times the distance at which they'd
// touch. The slack keeps a rock in its clump while it jostles on the surface.
const reach = 1.5

// Where a rock was seen. A clump is a chain of linked rocks, numbered by its first one, and a rock
// that's by itself is a clump of one.
pub type Sighting = in_clump(Int) | fallen | escaped

pub fn look(rocks: [Rock]) -> List<Sighting> {
  claim result.size == rocks.size
  claim every i, rock in rocks { (result[i] == :fallen) == (rock.place == :fallen) }
  claim every i, rock in rocks { (result[i] == :escaped) == (rock.place == :escaped) }

  numbers = clump_numbers(rocks)
  List.filled_by(rocks.size, i => match rocks[i].place {
    :aloft => Sighting.in_clump(numbers[i])
    :fallen => Sighting.fallen
    :escaped => Sighting.escaped
  })
}

fn clump_numbers(rocks: [Rock]) -> List<Size> {
  var clumps = graph.UnionFind.new()
  for a, rock in rocks {
    for b in 0..a {
      if are_linked(rock, rocks[b]) { _ = clumps.union(a, b) }
    }
  }

  List.filled_by(rocks.size, i => clumps.find(i))
}

fn are_linked(first: Rock, second: Rock) -> Bool {
  between = second.position - first.position
  limit = reach * (first.radius + second.radius)
  between.dot(between) < limit * limit and first.place == :aloft and second.place == :aloft
}
