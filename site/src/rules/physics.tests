import ../helpers { rock_at }
import ./material { Material }

fn after(steps: Int, take rocks: List<Rock>) -> List<Rock> {
  for _ in 0..steps { rocks = after_step(rocks) }

  rocks
}

test "a rock in a circular orbit comes back after the time that Kepler's law gives" {
  // At a radius of 4, the speed is 1/2 and the period is 16π, which is 628 steps.
  start = rock_at(4.0, 0.0, velocity: Vector { y: 0.5 })
  expect (after(314, [start])[0].position - Vector { x: -4.0 }).length() < 0.03
  expect (after(628, [start])[0].position - start.position).length() < 0.03
}

test "the haze rounds an orbit off at the radius that its angular momentum allows" {
  settled = after(6000, [rock_at(5.0, 0.0, velocity: Vector { y: 0.3 })])[0]
  expect settled.position.length().is_near(1.5 * 1.5, 0.01)
}

test "a dropped rock falls, a fast one escapes, and each stays where it ended" {
  ended = after(200, [rock_at(3.0, 0.0), rock_at(-3.0, 0.0, velocity: Vector { y: 2.0 })])
  expect ended.map(rock => rock.place) == [:fallen, :escaped]
  expect 0.97 < ended[0].position.length() < 1.0
  expect 9.0 < ended[1].position.length() < 9.05
  expect after(50, ended) == ended
}

test "rocks that collide bounce apart more slowly, and keep their momentum" {
  rocks = [
    rock_at(8.0, -0.05, velocity: Vector { y: 0.1 }, material: :iron, radius: 0.015),
    rock_at(8.0, 0.05, velocity: Vector { y: -0.1 }, radius: 0.015),
  ]

  [iron, ice] = after(10, rocks) else panic("a rock went missing")
  expect 0.04 < ice.velocity.y - iron.velocity.y < 0.1
  expect (3.2 * iron.velocity.y + ice.velocity.y).is_near(0.22, 0.001)
}

test "the rocks' pull on each other matches a plain sum" (spots: List<(u8, u8, Material, Place)>) {
  rocks = spots.map(((x, y, material, place)) => {
    rock_at(F64(x) / 500.0, F64(y) / 500.0, material: material, radius: 0.015, place: place)
  })

  pulls = survey(rocks).pulls
  for i, rock in rocks {
    if rock.place != :aloft { continue }
    var expected = Vector {}
    for other in rocks.filter(other => other.place == :aloft) {
      between = other.position - rock.position
      expected += between * (other.mass() / between.length().hypot(blur).powi(3))
    }

    expect (pulls[i] - expected).length() < 1e-12
  }
}
