import ../helpers { counts, flown, launch_of, second_start }
import ./flight { Flight }
import ./moon { Moon }
import ./order { Order }

fn km_above_clouds(flight: Flight) -> F64 {
  farthest = flight.rocks.map(rock => rock.position.length()).max() else panic("there's no rock")
  (farthest - 1.0) * 50_000.0
}

test "a whole moon that swings out over the edge comes back whole" {
  set_time_limit(2m)
  var flight = Flight(launch_of("{each(Moon.all).name}_100_111_0")), highest = 0.0
  while not flight.is_over() {
    flight.step()
    highest = max(highest, km_above_clouds(flight))
  }

  expect counts(flight) == [0, 360, 0, 0] and highest > 410_000.0
}

test "a whole moon that goes all the way over the edge escapes at one moment" {
  set_time_limit(2m)
  var flight = Flight(launch_of(each("apricot_100_113_0", "apricot_100_140_0")))
  while not flight.is_over() {
    flight.step()
    expect flight.rocks.count(rock => rock.place == :escaped) is 0 | 360
    if flight.steps % 18 == 0 { expect flight.census().escaped.total() is 0 | 360 }
  }

  expect counts(flight) == [0, 0, 360]
}

test "the edge doesn't strip the ice from a moonlet, and so fill Ice and Ink" {
  set_time_limit(2m)
  census = Flight.finished(launch_of("lychee_45_126_1")).census()
  [moonlet] = census.moonlets.values() else panic("there isn't just one moonlet")
  expect moonlet.total() > 200 and 2 * moonlet.iron < moonlet.total()
  expect not Order.ice_and_ink.is_filled_by(census)
}

test "a second moon comes back whole too" {
  set_time_limit(3m)
  expect counts(flown(second_start("pearl_100_70_0", "apricot_100_111_0"))) == [47, 360, 312, 1, 0]
}

test "a flight that loses only strays, or nothing, ends as it always has" {
  set_time_limit(2m)
  expect counts(Flight.finished(launch_of("pearl_25_70_0"))) == [302, 34, 14, 5, 5]
  expect counts(Flight.finished(launch_of("bonbon_80_70_15")))
    == [138, 111, 48, 19, 18, 13, 13, 0, 0]
}
