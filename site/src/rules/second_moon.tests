import ../helpers { counts, flown, launch_of, rows, second_start }
import ./clumps { Sighting }
import ./flight { Flight }
import ./material { Material }
import ./physics

test "a second moon joins the tally whole, and each moon's rocks are told apart" {
  set_time_limit(3m)
  first = Flight.finished(launch_of("lychee_55_80_15"))
  expect counts(first) == [115, 163, 1, 81]

  second = first.with_second(launch_of("pearl_100_140_0")) else panic("it wasn't sent")
  expect second.hours_waited() == 0 and second.rocks[..360] == first.rocks
  expect counts(second) == [115, 360, 163, 1, 81]
  expect Material.all.map(material => rows(second.census()).sum(mix => mix.of(material)))
    == [540, 0, 90, 90]

  escaped = flown(second).census().escaped
  expect (escaped.total(), escaped.from(:first), escaped.from(:second)) == (441, 81, 360)
}

test "in an empty sky, a second moon does just what it does alone" {
  set_time_limit(3m)
  second = flown(second_start("pearl_100_140_0", "lychee_55_80_15"))
  expect second.rocks[360..] == Flight.finished(launch_of("lychee_55_80_15")).rocks
  expect counts(second) == [115, 163, 1, 441]
  expect rows(second.census()).map(mix => mix.from(:second)) == [115, 163, 1, 81]
}

test "a second moon waits whole hours for its start to clear, while the old rocks carry on" {
  set_time_limit(3m)
  (code, hours) = each(("lychee_44_86_-12", 1), ("bonbon_78_81_4", 2), ("pearl_25_70_0", 0))
  first = Flight.finished(launch_of(code))
  var rocks = copy first.rocks
  for _ in 0..hours * 18 { rocks = physics.after_step(rocks) }

  for launch in [launch_of("pearl_5_70_-15"), launch_of("apricot_100_140_15")] {
    second = first.with_second(launch) else panic("it wasn't sent")
    expect second.hours_waited() == hours and second.hour() == 0
    expect second.rocks == rocks + launch.rocks()
  }
}

test "a second moon that has waited, or been delayed, still flies for 168 hours" {
  set_time_limit(3m)
  var flight = second_start("bonbon_78_81_4", each("pearl_100_140_0", "pearl_100_140_0_24h"))
  var steps = 0
  while not flight.is_over() {
    flight.step()
    steps += 1
  }

  expect steps == 168 * 18
}

// Whether each rock has shared its clump with nine others at each of the last 25 looks.
fn plain_moonlet_rule(looks: [List<Sighting>]) -> List<Bool> {
  day = looks[looks.size - 25..]
  rocks = List.filled_by(720, i => i)
  rocks.map(
    i => day[24][i] is :in_clump(_)
      and rocks.count(other => day.all(look => look[other] == look[i])) >= 10
  )
}

test "the moonlet rule runs on through the delay, the wait and the launch" {
  set_time_limit(3m)

  // The start is clear after 2 hours, and after 5.
  (delay, hours) = each((0, 2), (1, 2), (5, 5))
  whole_moon = List.filled(360, Sighting.in_clump(360))
  var first = Flight(launch_of("bonbon_78_81_4")), looks = List<List<Sighting>>()
  while not first.is_over() {
    first.step()
    if first.steps % 18 == 0 { looks.push(clumps.look(first.rocks) + whole_moon) }
  }

  var rocks = copy first.rocks
  for _ in 0..hours {
    for _ in 0..18 { rocks = physics.after_step(rocks) }

    looks.push(clumps.look(rocks) + whole_moon)
  }

  launch = launch_of("pearl_45_75_10_{delay}h")
  var second = first.delayed(delay).with_second(launch) else panic("it wasn't sent")
  expect second.rocks == rocks + launch.rocks() and second.hours_waited() == hours - delay
  expect clumps.look(second.rocks) == looks.last()
  for _ in 0..26 {
    expect second.specks().map(speck => speck.fate is :moonlet(_)) == plain_moonlet_rule(looks)
    for _ in 0..18 { second.step() }

    looks.push(clumps.look(second.rocks))
  }
}

test "a delay runs the sky on by just so many hours, at once or an hour at a time" {
  set_time_limit(3m)
  first = Flight.finished(launch_of("pearl_25_70_0"))
  var rocks = copy first.rocks, sky = first.delayed(0)
  for hour in 1..=24 {
    for _ in 0..18 { rocks = physics.after_step(rocks) }

    sky = sky.delayed(hour)
    expect sky.rocks == rocks
  }

  expect counts(sky) == [301, 34, 15, 5, 5] and first.delayed(24) == sky
}

test "in an empty sky, a delayed moon does just what it does alone" {
  set_time_limit(3m)
  second = flown(second_start("pearl_100_140_0", "lychee_55_80_15_24h"))
  expect second.rocks[360..] == Flight.finished(launch_of("lychee_55_80_15")).rocks
  expect counts(second) == [115, 163, 1, 441]
}
