// The rules of the delay and the wait. What the page says of them is in game.tests.
import ../helpers { launch_of, rows, sky_left_by }
import ./vector { Vector }

test "a delay runs the sky on by just so many hours, at once or an hour at a time" {
  set_time_limit(3m)
  first = sky_left_by("pearl_25_70_0")
  var rocks = copy first.rocks, sky = first.delayed(0)
  for hour in 1..=24 {
    for _ in 0..18 { rocks = physics.after_step(rocks) }

    sky = sky.delayed(hour)
    expect sky.rocks == rocks
  }

  expect rows(sky.census()).map(mix => mix.total()) == [301, 34, 15, 5, 5]
  expect first.delayed(24) == sky
}

test "a second moon waits whole hours for its start to clear, while the old rocks carry on" {
  set_time_limit(3m)
  (code, hours) = each(("lychee_44_86_-12", 1), ("bonbon_78_81_4", 2), ("pearl_25_70_0", 0))
  first = sky_left_by(code)
  var rocks = copy first.rocks
  for _ in 0..hours * 18 { rocks = physics.after_step(rocks) }

  for launch in [launch_of("pearl_5_70_-15"), launch_of("apricot_100_140_15")] {
    second = first.with_second(launch) else panic("it wasn't sent")
    expect second.hours_waited == hours and second.hour() == 0
    expect second.rocks == rocks + launch.rocks()
  }
}

const any_launch = Launch { moon: :pearl, height: 30, speed: 80, spin: 0 }

// A sky that no launch would give, with a rock in a circular orbit through each point.
// They're too small to pull each other off their times, even over two days.
fn made_up_sky(points: [Vector]) -> Interlude {
  var rocks = any_launch.rocks().map(rock => Rock { ..rock, place: :escaped })
  for i, position in points {
    velocity = position.perpendicular() / position.length().pow(1.5)
    rocks[i] = Rock { ..rocks[i], radius: 0.001, position, velocity, place: :aloft }
  }

  Interlude { launch: any_launch, hours: 0, rocks, logbook: Logbook(clumps.look(rocks)) }
}

fn wait_after(points: [Vector], delay: Delay = 0) -> Int? {
  sky = made_up_sky(points).delayed(delay)
  sky.with_second(Launch { ..any_launch, delay }).map(flight => flight.hours_waited)
}

test "a second moon waits for an aloft rock within 25,000 km, and for no other" {
  // The rocks that have escaped are all lying at the start.
  expect wait_after([]) == 0
  expect wait_after([start + Vector { x: 0.5 }]) == 1
  expect wait_after([start + Vector { x: 0.5001 }]) == 0
}

// One rock of this train comes to the start each hour, since an hour is 1.44 units of time.
fn train(hours: Size) -> List<Vector> {
  List.filled_by(hours, hour => start.turned(-F64(hour) * 1.44 / 6.0.pow(1.5)))
}

test "a second moon waits 24 hours from the end of its delay, and no longer" {
  delay = each(0, 1, 24)
  expect wait_after(train(delay + 24), delay: delay) == 24
  expect wait_after(train(delay + 25), delay: delay) is none
}

test "a delayed moon waits for the rocks that are in its way then, and not for earlier ones" {
  passing_at_five = train(6)[5..]
  expect [0, 3, 4, 5, 6].map(delay => wait_after(passing_at_five, delay: delay)) == [0, 0, 0, 1, 0]
}

// Whether each rock has shared its clump with nine others at each of the last 25 looks.
fn plain_moonlet_rule(looks: [List<Sighting>]) -> List<Bool> {
  day = looks[looks.size - 25..]
  rocks = List.filled_by(720, i => i)
  rocks.map(
    i => day[24][i] is :in_clump(_)
      and rocks.count(other => day.all(look => look[other] == look[i])) >= 10
  )
}

test "the moonlet rule runs on through the delay, the wait and the launch" {
  set_time_limit(3m)

  // The start is clear after 2 hours, and after 5.
  (delay, hours) = each((0, 2), (1, 2), (5, 5))
  whole_moon = List.filled(360, Sighting.in_clump(360))
  var first = Flight(launch_of("bonbon_78_81_4")), looks = List<List<Sighting>>()
  while not first.is_over() {
    first.step()
    if first.steps % 18 == 0 { looks.push(clumps.look(first.rocks) + whole_moon) }
  }

  var rocks = copy first.rocks
  for _ in 0..hours {
    for _ in 0..18 { rocks = physics.after_step(rocks) }

    looks.push(clumps.look(rocks) + whole_moon)
  }

  launch = launch_of("pearl_45_75_10_{delay}h")
  var second = Interlude(first).delayed(delay).with_second(launch) else panic("it wasn't sent")
  expect second.rocks == rocks + launch.rocks() and second.hours_waited == hours - delay
  expect clumps.look(second.rocks) == looks.last()
  for _ in 0..26 {
    expect second.specks().map(speck => speck.fate is :moonlet(_)) == plain_moonlet_rule(looks)
    for _ in 0..18 { second.step() }

    looks.push(clumps.look(second.rocks))
  }
}
