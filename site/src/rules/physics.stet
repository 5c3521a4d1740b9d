// The forces on the rocks: the planet's gravity, their own gravity, their collisions, and a thin
// haze. Nothing here knows of moons, moonlets or a limit at which they break. A tide is just the
// planet's pull differing from one rock to the next.
//
// After each tick, a step also has escape.stet let go of the rocks that have left the sky. That
// looks at clumps, but only to decide which rocks go, and it moves none.
//
// The planet's radius and mass are both 1, as is the constant of gravity.
import ./escape
import ./rock { Place, Rock, mass_scale }
import ./vector { Vector }

// Collisions are over so quickly that they're worked out in several ticks for each step.
pub const tick_time = 0.02
const ticks_per_step = 4
pub const step_time = tick_time * F64(ticks_per_step)

// The moon is flat, which would make small clumps far stronger than large ones. Blurring gravity
// over this distance acts as the missing thickness.
const blur = 0.05

// Touching rocks push apart like a damped spring. Both numbers are rates, whatever the masses.
const stiffness = 25.0 * 25.0
const damping = 17.5

// The quick search takes rocks that begin a step farther apart than this not to touch during it.
const nearby = 0.08

// How often to search for rocks that may collide. Once a step is quicker, but could be late for a
// pair that closes at over 15 km/s. A search at each tick misses no touch, at any speed.
pub type Search = each_step | each_tick

// A real ring is rounded off by thousands of orbits of collisions. The haze does that in a week, by
// slowing motion toward and away from the planet. It never slows motion round it.
const haze = 0.03

// The acceleration that the planet and its haze give to anything at this position and velocity.
pub fn planet_pull(position: Vector, velocity: Vector) -> Vector {
  distance = position.length()
  outward_speed = velocity.dot(position) / distance
  position * (-(1.0 / (distance * distance) + haze * outward_speed) / distance)
}

// The rocks as they are `step_time` later.
export fn after_step(take rocks: List<Rock>, search: Search = :each_step) -> List<Rock> {
  claim result.size == old rocks.size
  claim every i, rock in old rocks { result[i].material == rock.material }
  claim every i, rock in old rocks { identical(result[i].radius, rock.radius) }
  claim every i, rock in old rocks { rock.place == :aloft or identical(result[i], rock) }
  claim every i, rock in old rocks { rock.place != :aloft or height_allows_its_place(result[i]) }
  claim escape.is_every_far_rock_held(result)

  Survey { pulls, neighbors } = take survey(rocks)
  accelerate(edit rocks, pulls, step_time)
  for tick in 0..ticks_per_step {
    invariant every i, rock in old rocks {
      rock.place != :aloft
        or (tick == 0 and rocks[i].place == :aloft)
        or height_allows_its_place(rocks[i])
    }

    invariant tick == 0 or escape.is_every_far_rock_held(rocks)

    pushed = match search {
      :each_step => pushes(rocks, neighbors)
      :each_tick => pushes(rocks, neighbors_now(rocks))
    }

    accelerate(edit rocks, pushed, tick_time)
    for edit rock in rocks { fly(edit rock) }
    escape.let_go(edit rocks)
  }

  rocks
}

// A rock has fallen just when it's below the clouds, and can only have escaped if it's over the
// edge. As in escape.stet's claims, 9.0 is written out so as not to rely on `edge`.
spec fn height_allows_its_place(rock: Rock) -> Bool {
  (rock.place == :fallen) == (rock.position.length() < 1.0)
    and (rock.place != :escaped or rock.position.length() > 9.0)
}

// How each rock is accelerated by the others' gravity, and which pairs are close enough to collide.
data Survey { pulls: List<Vector>, neighbors: List<(Int, Int)> }

// Nearly all of a flight's time is spent here, so the inner loop is written on plain numbers.
fn survey(rocks: [Rock]) -> Survey {
  claim result.pulls.size == rocks.size

  // Every rock is pulled by all the others, by one law, wherever in the sky they are.
  claim every i in 0..rocks.size {
    identical(result.pulls[i], pull_of_first(rocks.size, rocks, i))
  }

  xs = rocks.map(rock => rock.position.x)
  ys = rocks.map(rock => rock.position.y)
  masses = rocks.map(rock => if rock.place == :aloft { rock.mass() } else { 0.0 })
  var pulls_x = List.filled(rocks.size, 0.0), pulls_y = List.filled(rocks.size, 0.0)
  var neighbors = List<(Int, Int)>()
  for a in 0..rocks.size {
    invariant every i in 0..rocks.size {
      identical(
        Vector { x: pulls_x[i], y: pulls_y[i] },
        if i < a { pull_of_first(a, rocks, i) } else { Vector {} },
      )
    }

    (x, y, mass) = (xs[a], ys[a], masses[a])
    prove if mass == 0.0 {
      every count in 0..=a { identical(pull_of_first(count, rocks, a), Vector {}) }
    }

    if mass == 0.0 { continue }
    var pull_x = 0.0, pull_y = 0.0
    for b in 0..a {
      invariant identical(Vector { x: pull_x, y: pull_y }, pull_of_first(b, rocks, a))

      (dx, dy) = (xs[b] - x, ys[b] - y)
      squared = dx * dx + dy * dy
      if squared < nearby * nearby and masses[b] > 0.0 { neighbors.push((a, b)) }
      blurred = squared + blur * blur
      strength = 1.0 / (blurred * blurred.sqrt())
      pull_x += dx * strength * masses[b]
      pull_y += dy * strength * masses[b]
      pulls_x[b] -= dx * strength * mass
      pulls_y[b] -= dy * strength * mass
    }

    pulls_x[a] = pull_x
    pulls_y[a] = pull_y
  }

  Survey {
    pulls: List.filled_by(rocks.size, i => Vector { x: pulls_x[i], y: pulls_y[i] }),
    neighbors,
  }
}

// How the first `count` rocks accelerate rock `pulled`. Each pair's attraction is worked out from
// its later rock, as in `survey`, so that the two round alike.
spec fn pull_of_first(count: Int, rocks: [Rock], pulled: Int) -> Vector {
  require 0 <= count <= rocks.size and 0 <= pulled < rocks.size

  if count == 0 { return Vector {} }
  other = count - 1
  so_far = pull_of_first(other, rocks, pulled)
  if other == pulled or pulling_mass(rocks[max(other, pulled)]) == 0.0 { return so_far }
  if other < pulled {
    return so_far + attraction(rocks[pulled], rocks[other]) * pulling_mass(rocks[other])
  }

  so_far - attraction(rocks[other], rocks[pulled]) * pulling_mass(rocks[other])
}

// This doesn't call `Rock.mass`, or a mass that changed with a rock's position would go unnoticed.
spec fn pulling_mass(rock: Rock) -> F64 {
  if rock.place != :aloft { return 0.0 }
  mass_scale * rock.material.density * rock.radius * rock.radius
}

// The inverse square law, blurred. It depends only on where one rock is from the other.
spec fn attraction(rock: Rock, toward: Rock) -> Vector {
  between = toward.position - rock.position
  blurred = between.dot(between) + blur * blur
  between * (1.0 / (blurred * blurred.sqrt()))
}

// Every pair that's close enough to be touching now, found by a sweep from left to right.
fn neighbors_now(rocks: [Rock]) -> List<(Int, Int)> {
  widest = 2.0 * (rocks.map(rock => rock.radius).max() else 0.0)
  var aloft = List<(F64, F64, Int)>(), found = List<(Int, Int)>()
  for i, rock in rocks {
    if rock.place == :aloft { aloft.push((rock.position.x, rock.position.y, i)) }
  }

  aloft.sort_by(((x, _, _)) => x)
  for at, (x, y, a) in aloft {
    for (other_x, other_y, b) in aloft[at + 1..] {
      if other_x - x > widest { break }
      if (other_y - y).abs() <= widest { found.push((max(a, b), min(a, b))) }
    }
  }

  // This is `survey`'s order, so that the pushes round alike.
  found.sort()
  found
}

// How each rock is accelerated by those that it touches.
fn pushes(rocks: [Rock], neighbors: [(Int, Int)]) -> List<Vector> {
  var found = List.filled(rocks.size, Vector {})
  for (a, b) in neighbors {
    parting = rebound(rocks[a], rocks[b]) else continue
    share = rocks[b].mass() / (rocks[a].mass() + rocks[b].mass())
    found[a] -= parting * share
    found[b] += parting * (1.0 - share)
  }

  found
}

// How fast `second` is accelerated away from `first`, if they touch. Rocks never stick.
fn rebound(first: Rock, second: Rock) -> Vector? {
  between = second.position - first.position
  distance = between.length()
  overlap = first.radius + second.radius - distance
  if overlap <= 0.0 or distance == 0.0 { return none }
  if first.place != :aloft or second.place != :aloft { return none }

  parting_speed = (second.velocity - first.velocity).dot(between) / distance
  between * (max(0.0, stiffness * overlap - damping * parting_speed) / distance)
}

fn accelerate(edit rocks: List<Rock>, accelerations: [Vector], time: F64) {
  claim rocks.size == old rocks.size
  claim every i, rock in old rocks {
    identical(rocks[i], Rock { ..rock, velocity: rocks[i].velocity })
  }

  claim every i, rock in old rocks { rock.place == :aloft or identical(rocks[i], rock) }

  for i in 0..rocks.size {
    if rocks[i].place == :aloft { rocks[i].velocity += accelerations[i] * time }
  }
}

// Moves the rock on by one tick, under the planet's pull.
fn fly(edit rock: Rock) {
  claim if old rock.place == :aloft {
    rock.place == if rock.position.length() < 1.0 { Place.fallen } else { Place.aloft }
  } else {
    identical(rock, old rock)
  }

  if rock.place != :aloft { return }
  rock.velocity += planet_pull(rock.position, rock.velocity) * tick_time
  rock.position += rock.velocity * tick_time
  if rock.position.length() < 1.0 { rock.place = :fallen }
}
