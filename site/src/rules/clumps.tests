import ./physics { Place }
import ./vector { Vector }

fn rock_at(x: F64, y: F64, place: Place) -> Rock {
  Rock { material: :ice, radius: 0.01, position: Vector { x, y }, velocity: Vector {}, place }
}

test "a chain of rocks is one clump, but a fallen rock links nothing" {
  rocks = [
    rock_at(0.05, 0.0, :aloft),
    rock_at(0.0, 0.0, :aloft),
    rock_at(0.025, 0.0, :aloft),
    rock_at(0.075, 0.0, :fallen),
    rock_at(0.1, 0.0, :aloft),
    rock_at(0.135, 0.0, :aloft),
  ]

  expect look(rocks)
    == [:in_clump(0), :in_clump(0), :in_clump(0), :fallen, :in_clump(4), :in_clump(5)]
}

test "clumps match a plain flood fill" (spots: List<(u8, u8)>) {
  rocks = spots.map(((x, y)) => rock_at(F64(x % 8) * 0.02, F64(y % 8) * 0.02, :aloft))
  seen = look(rocks)
  for first in 0..rocks.size {
    var reached: List<Int> = [first], next = 0
    while next < reached.size {
      for i, rock in rocks {
        is_near = (rock.position - rocks[reached[next]].position).length() < 0.03
        if is_near and not reached.has(i) { reached.push(i) }
      }

      next += 1
    }

    expect seen[first] == :in_clump(reached.min() else first)
  }
}
