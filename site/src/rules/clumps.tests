import ../helpers { launch_of, rock_at }
import ./flight { Flight, hours_in_flight }

test "a chain of rocks is one clump, but a fallen rock links nothing" {
  rocks = [
    rock_at(0.05, 0.0),
    rock_at(0.0, 0.0),
    rock_at(0.025, 0.0),
    rock_at(0.075, 0.0, place: :fallen),
    rock_at(0.1, 0.0),
    rock_at(0.135, 0.0),
  ]

  expect look(rocks)
    == [:in_clump(0), :in_clump(0), :in_clump(0), :fallen, :in_clump(4), :in_clump(5)]
}

test "clumps match a plain flood fill" (spots: List<(u8, u8)>) {
  rocks = spots.map(((x, y)) => rock_at(F64(x % 8) * 0.02, F64(y % 8) * 0.02))
  seen = look(rocks)
  for first in 0..rocks.size {
    var reached: List<Int> = [first], next = 0
    while next < reached.size {
      for i, rock in rocks {
        is_near = (rock.position - rocks[reached[next]].position).length() < 0.03
        if is_near and not reached.has(i) { reached.push(i) }
      }

      next += 1
    }

    expect seen[first] == :in_clump(reached.min() else first)
  }
}

// Each clump is flooded from its first rock, through gaps of under half of two rocks' radii.
fn plain_look(rocks: [Rock]) -> List<Sighting> {
  var seen = rocks.map(rock => match rock.place {
    :aloft => Sighting.in_clump(-1)
    :fallen => Sighting.fallen
    :escaped => Sighting.escaped
  })

  for first in 0..rocks.size {
    if seen[first] != :in_clump(-1) { continue }
    seen[first] = :in_clump(first)
    var pending: List<Int> = [first]
    while pending.pop() is some(next) {
      for i, rock in rocks {
        if seen[i] != :in_clump(-1) { continue }
        touching = rock.radius + rocks[next].radius
        if (rock.position - rocks[next].position).length() - touching < touching / 2.0 {
          seen[i] = :in_clump(first)
          pending.push(i)
        }
      }
    }
  }

  seen
}

test "every hourly look at a real flight matches a plain flood fill" {
  set_time_limit(2m)
  code = each("gobstopper_18_105_8", "bonbon_87_77_12")
  var flight = Flight(launch_of(code))
  for hour in 0..=hours_in_flight {
    while flight.hour() < hour { flight.step() }

    expect look(flight.rocks) == plain_look(flight.rocks)
  }
}
