import ./physics

fn center(rocks: [Rock]) -> Vector {
  var total = Vector {}
  for rock in rocks { total += rock.position * rock.mass() }

  total / rocks.sum(rock => rock.mass())
}

fn spread(rocks: [Rock]) -> F64 {
  middle = center(rocks)
  rocks.map(rock => (rock.position - middle).length()).max() else 0.0
}

test "every launch is aimed at the height and speed that were chosen" (launch: Launch) {
  pass = way_in(launch.velocity()).last() else panic("there's no path")
  expect ((pass.length() - 1.0) * 50.0).is_near(F64(launch.height), 0.05)
  expect (launch.velocity().length() * 200.0).is_near(F64(launch.speed), 1e-9)
}

test "the real moon passes where it was aimed" {
  var rocks = Launch { moon: :lychee, height: 60, speed: 90, spin: 0 }.rocks()
  var closest = 6.0
  for _ in 0..14 * steps_per_hour {
    rocks = physics.after_step(rocks)
    closest = min(closest, center(rocks).length())
  }

  expect closest.is_near(2.2, 0.02)
}

test "a forward spin turns the way that the moon goes round, at the rate that was chosen" {
  launch = Launch { moon: :pearl, height: 30, speed: 80, spin: 10 }
  rock = launch.rocks()[300]
  offset = rock.position - start
  rate = offset.cross(rock.velocity - launch.velocity()) / offset.dot(offset)
  expect start.cross(launch.velocity()) > 0.0

  // One turn a day is a turn in 86,400 seconds, and a unit of time is 2,500.
  expect rate.is_near(tau * 2500.0 / 86_400.0, 1e-9)
}

// Only the planet breaks a moon, and not its spin or the way that it was packed.
test "far from the planet, a moon holds together at its fastest spin" {
  launch = Launch { moon: each(Moon.all), height: 30, speed: 80, spin: each(-15, 15) }
  nudge = Vector { y: -(1.0 / 8.0).sqrt() } - launch.velocity()
  var rocks = launch.rocks().map(rock => Rock {
    ..rock,
    position: rock.position - Vector { x: 2.0 },
    velocity: rock.velocity + nudge,
  })

  for _ in 0..24 * steps_per_hour { rocks = physics.after_step(rocks) }

  expect spread(rocks) < 0.42
}

test "a launch reads back from its code" (launch: Launch) {
  expect Launch.from_code(launch.code()) == launch
}

expect Launch.from_code(each("", "pearl", "pearl_4_80_0", "plum_30_80_0", "pearl_30_80_0_1"))
  is none

expect Launch.from_code("pearl_30_80_0_{each("", "h", "25h", "-1h", "1.5h", "3h_3h")}") is none
expect Launch.from_code("pearl_30_80_0")?.delay == 0
expect Launch.from_code("pearl_30_80_0_24h")?.delay == 24
