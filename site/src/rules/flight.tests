import ../helpers { counts, flown, launch_of, rows, second_start }
import ./escape
import ./logbook { Fate }
import ./material { Mix }

fn angular_momentum(rocks: [Rock]) -> F64 {
  rocks.sum(rock => rock.mass() * rock.position.cross(rock.velocity))
}

fn fly_until(hour: Int, edit flight: Flight) {
  while flight.hour() < hour { flight.step() }
}

// Gravity, collisions and the haze can't change this, but almost any other shove would.
test "a week of breaking up, falling and escaping conserves angular momentum" {
  launch = Launch { moon: :gobstopper, height: 18, speed: 105, spin: 8 }
  flight = Flight.finished(launch)
  census = flight.census()
  expect census.fallen.total() > 20 and census.escaped.total() > 20 and census.ring.total() > 100
  expect (angular_momentum(flight.rocks) / angular_momentum(launch.rocks())).is_near(1.0, 1e-9)
}

test "a close pass breaks the moon that a distant pass leaves whole" {
  near = Flight.finished(Launch { moon: :lychee, height: 22, speed: 90, spin: 0 }).census()
  far = Flight.finished(Launch { moon: :lychee, height: 100, speed: 90, spin: -8 }).census()
  expect near.in_moonlets() < 120 and near.ring.total() > 120
  expect far.moonlets.values() == [Mix { ice: 270, iron: 90 }]
}

test "a backward spin protects a moon, and a forward one helps to tear it" {
  launch = Launch { moon: :pearl, height: 85, speed: 95, spin: 0 }
  expect Flight.finished(Launch { ..launch, spin: -12 }).census().in_moonlets() > 340
  expect Flight.finished(Launch { ..launch, spin: 12 }).census().in_moonlets() < 240
}

test "the moon arrives whole, and some loose rocks gather again beyond the ring" {
  var flight = Flight(Launch { moon: :pearl, height: 50, speed: 72, spin: 10 })
  fly_until(4, edit flight)
  expect flight.census().moonlets.values() == [Mix { ice: 270, clay: 90 }]

  var were_loose = Set<Int>()
  for hour in 5..=hours_in_flight {
    fly_until(hour, edit flight)
    for i, speck in flight.specks() {
      if speck.fate == :ring { were_loose.add(i) }
    }
  }

  specks = flight.specks()
  expect were_loose.count(i => specks[i].fate is :moonlet(_)) >= 20

  ring = specks.filter(speck => speck.fate == :ring)
  ring_radius = ring.sum(speck => speck.position.length()) / F64(ring.size)
  for speck in specks {
    if speck.fate is :moonlet(_) { expect speck.position.length() > ring_radius }
  }
}

test "no rocks pass through each other, even in the most violent flight" {
  set_time_limit(2m)
  var flight = Flight(Launch { moon: :apricot, height: 12, speed: 70, spin: -15 })
  for hour in 1..=48 {
    fly_until(hour, edit flight)
    aloft = flight.rocks.filter(rock => rock.place == :aloft)
    seen = clumps.look(aloft)
    for i, rock in aloft {
      expect 1.0 <= rock.position.length()
      expect rock.position.length() <= escape.edge or seen.count(it => it == seen[i]) >= 10
      expect aloft[..i].all(other => (other.position - rock.position).length() > 0.005)
    }
  }
}

test "moonlets of 10 and 17 that meet in a flight's last hours are counted as one of 27" {
  var flight = Flight(Launch { moon: :bonbon, height: 87, speed: 77, spin: 12 })
  fly_until(hours_in_flight - 3, edit flight)
  earlier = flight.specks()
  fly_until(hours_in_flight, edit flight)

  var origins = Map<Fate, List<Fate>>()
  for i, speck in flight.specks() {
    if speck.fate is :moonlet(_) { origins.get_or_insert(speck.fate, []).push(earlier[i].fate) }
  }

  merged = origins.values().first_where(it => it.size == 27) else panic("no moonlet has 27 rocks")
  expect merged.all(fate => fate is :moonlet(_))
  var parts = Map<Fate, Int>()
  for fate in merged { parts.get_or_insert(fate, 0) += 1 }
  expect parts.values().sorted() == [10, 17]
}

test "a second moon joins the tally whole, and each moon's rocks are told apart" {
  set_time_limit(3m)
  first = Flight.finished(launch_of("lychee_55_80_15"))
  expect counts(first) == [115, 163, 1, 81]

  second = Interlude(first).with_second(launch_of("pearl_100_140_0")) else panic("it wasn't sent")
  expect second.hours_waited == 0 and second.rocks[..360] == first.rocks
  expect counts(second) == [115, 360, 163, 1, 81]
  expect Material.all.map(material => rows(second.census()).sum(mix => mix.of(material)))
    == [540, 0, 90, 90]

  escaped = flown(second).census().escaped
  expect (escaped.total(), escaped.from(:first), escaped.from(:second)) == (441, 81, 360)
}

test "in an empty sky, a second moon does just what it does alone" {
  set_time_limit(3m)
  second = flown(second_start("pearl_100_140_0", "lychee_55_80_15"))
  expect second.rocks[360..] == Flight.finished(launch_of("lychee_55_80_15")).rocks
  expect counts(second) == [115, 163, 1, 441]
  expect rows(second.census()).map(mix => mix.from(:second)) == [115, 163, 1, 81]
}

test "in an empty sky, a delayed moon does just what it does alone" {
  set_time_limit(3m)
  second = flown(second_start("pearl_100_140_0", "lychee_55_80_15_24h"))
  expect second.rocks[360..] == Flight.finished(launch_of("lychee_55_80_15")).rocks
  expect counts(second) == [115, 163, 1, 441]
}

test "a second moon that has waited, or been delayed, still flies for 168 hours" {
  set_time_limit(3m)
  var flight = second_start("bonbon_78_81_4", each("pearl_100_140_0", "pearl_100_140_0_24h"))
  var steps = 0
  while not flight.is_over() {
    flight.step()
    steps += 1
  }

  expect steps == 168 * 18
}

// Rubble is chaotic, so the least change to any step would show in this sum. Links rely on it not
// changing.
fn fingerprint(flight: Flight) -> F64 {
  flown(flight).rocks.sum(rock => rock.position.x + rock.position.y)
}

// All but one of these lose strays.
test "one-moon flights that keep their large clumps off the edge end as recorded, to the digit" {
  set_time_limit(2m)
  expect fingerprint(Flight(launch_of("apricot_51_112_1"))) == -265.13178476001787
  expect fingerprint(Flight(launch_of("bonbon_13_81_0"))) == 94.8227941017939
  expect fingerprint(Flight(launch_of("lychee_5_70_-15"))) == 53.7303818169952
  expect fingerprint(Flight(launch_of("pearl_25_70_0"))) == -127.04660587294492
}

test "one-moon flights that take a large clump to the edge end as recorded, to the digit" {
  set_time_limit(2m)
  expect fingerprint(Flight(launch_of("lychee_55_80_15"))) == 1118.3035145906942
  expect fingerprint(Flight(launch_of("gobstopper_18_105_8"))) == 878.4931521634095
}

// Both lose strays.
test "two-moon flights that keep their large clumps off the edge end as recorded, to the digit" {
  set_time_limit(4m)
  expect fingerprint(second_start("pearl_94_70_-13", "lychee_73_78_13")) == 1418.5164905688127
  expect fingerprint(second_start("lychee_74_99_-3", "pearl_44_85_-3_24h")) == -1890.7425200588639
}

// The second of these waits 2 hours.
test "two-moon flights that take a large clump to the edge end as recorded, to the digit" {
  set_time_limit(4m)
  expect fingerprint(second_start("pearl_25_70_0", "apricot_25_70_0")) == -236.46479385145972
  expect fingerprint(second_start("bonbon_78_81_4", "pearl_45_75_10")) == 507.02397332544297
}
