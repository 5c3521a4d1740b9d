// The edge of the sky, and which rocks leave by it. This never moves a rock.
//
// The claims write out 9.0 and 10 on purpose. If they used the two constants, a slip in one would
// change the rule and its check together.
import ./clumps { Sighting }
import ./rock { Rock }

// The edge's distance from the planet's center, which is 400,000 km above the clouds.
pub const edge = 9.0

// A clump of this many rocks escapes as one, or not at all.
pub const smallest_kept_whole = 10

pub fn let_go(edit rocks: List<Rock>) {
  claim rocks.size == old rocks.size
  claim every i, rock in old rocks {
    identical(rocks[i], rock)
      or (rock.place == :aloft and identical(rocks[i], Rock { ..rock, place: :escaped }))
  }

  // A clump of 10 or more goes as soon as all of it is over the edge. Any other rock goes as soon
  // as it's there itself.
  spec seen = clumps.look(old rocks)
  claim every a, rock in old rocks {
    if rock.place == :aloft {
      (rocks[a].place == :escaped)
        == if seen.count(it => it == seen[a]) >= 10 {
          every b, other in old rocks { seen[b] != seen[a] or other.position.length() > 9.0 }
        } else {
          rock.position.length() > 9.0
        }
    }
  }

  // The edge never takes part of such a clump and leaves the rest.
  claim every a in 0..rocks.size {
    every b in 0..rocks.size {
      if seen[a] == seen[b] and seen.count(it => it == seen[a]) >= 10 {
        rocks[a].place == rocks[b].place
      }
    }
  }

  claim is_every_far_rock_held(rocks)

  // At most ticks no rock is that far out, and there's no need to look for clumps.
  if not rocks.any(rock => rock.place == :aloft and is_over_the_edge(rock)) { return }
  held = held_rocks(rocks)
  for i, edit rock in rocks {
    if rock.place == :aloft and is_over_the_edge(rock) and not held[i] { rock.place = :escaped }
  }

  prove every a, rock in rocks {
    if clumps.look(rocks) returns now and rock.place == :aloft and is_over_the_edge(rock) {
      is_held(a, rocks, now)
    }
  } by {
    if clumps.look(rocks) returns _ and rock.place == :aloft and is_over_the_edge(rock) {
      stays_held(a, old rocks, rocks)
    }
  }
}

fn is_over_the_edge(rock: Rock) -> Bool { rock.position.length() > edge }

fn held_rocks(rocks: [Rock]) -> List<Bool> {
  claim result.size == rocks.size
  claim every a in 0..rocks.size { result[a] == is_held(a, rocks, clumps.look(rocks)) }

  seen = clumps.look(rocks)
  var sizes = Map<Sighting, Int>(), partly_inside = Set<Sighting>()
  for i, rock in rocks {
    invariant every clump: Sighting {
      (sizes.get(clump) else 0) == seen[..i].count(it => it == clump)
        and partly_inside.has(clump)
          == any b in 0..i { seen[b] == clump and not is_over_the_edge(rocks[b]) }
    }

    sizes.get_or_insert(seen[i], 0) += 1
    if not is_over_the_edge(rock) { partly_inside.add(seen[i]) }
  }

  seen.map(clump => partly_inside.has(clump) and (sizes.get(clump) else 0) >= smallest_kept_whole)
}

// A rock is held if it's in a clump of 10 or more, some of which isn't over the edge.
spec fn is_held(a: Int, rocks: [Rock], seen: [Sighting]) -> Bool {
  require 0 <= a < rocks.size and seen.size == rocks.size

  seen.count(it => it == seen[a]) >= 10
    and any b, other in rocks { seen[b] == seen[a] and not (other.position.length() > 9.0) }
}

// No rock is still aloft over the edge, unless its clump holds it there.
pub spec fn is_every_far_rock_held(rocks: [Rock]) -> Bool {
  if clumps.look(rocks) returns seen {
    every a, rock in rocks {
      if rock.place == :aloft and rock.position.length() > 9.0 { is_held(a, rocks, seen) }
    }
  }
}

// The escape of other rocks doesn't loosen one that's held.
proof fn stays_held(a: Int, before: [Rock], after: [Rock]) {
  require after.size == before.size and 0 <= a < before.size and before[a].place == :aloft
  require clumps.look(before) returns _ and clumps.look(after) returns _

  spec was = clumps.look(before)
  spec now = clumps.look(after)

  require is_held(a, before, was)
  require every b, rock in before { not is_held(b, before, was) or identical(after[b], rock) }

  claim is_held(a, after, now)

  clumps.a_clump_outlasts_the_others(before, after, a)
}
