import ../helpers { counts, flown, launch_of, rock_at, second_start }
import ./flight { Flight }
import ./moon { Moon }
import ./order { Order }

// A row of touching rocks that points away from the planet, with so many on each side of the edge.
fn row(inside: Size, outside: Size, y: F64 = 0.0) -> List<Rock> {
  List.filled_by(inside + outside, i => rock_at(9.01 + 0.02 * F64(i - inside), y))
}

fn escapes(take rocks: List<Rock>) -> Int {
  let_go(edit rocks)
  rocks.count(rock => rock.place == :escaped)
}

test "a clump of 10 goes whole or not at all, and one of 9 goes a rock at a time" {
  expect [row(1, 9), row(9, 1), row(1, 200), row(0, 10)].map(it => escapes(it)) == [0, 0, 0, 10]
  expect [row(1, 8), row(8, 1), row(0, 9), row(0, 1)].map(it => escapes(it)) == [8, 1, 9, 1]
}

test "a clump holds only its own rocks, and not a stray or a clump that's close beside it" {
  expect escapes(row(5, 5) + row(0, 1, y: 0.029)) == 0
  expect escapes(row(5, 5) + row(0, 1, y: 0.031)) == 1
  expect escapes(row(5, 5) + row(0, 10, y: 0.031)) == 10
}

test "a rock that has escaped neither comes back nor makes up a clump's ten" {
  var rocks = row(5, 5)
  rocks[9].place = :escaped
  expect escapes(rocks) == 5
}

test "a clump that has hung over the edge loses its outer rocks as soon as it breaks there" {
  var rocks = row(10, 4)
  expect escapes(rocks) == 0
  rocks[10].position.y = 0.5
  expect escapes(rocks) == 4
}

fn km_above_clouds(flight: Flight) -> F64 {
  farthest = flight.rocks.map(rock => rock.position.length()).max() else panic("there's no rock")
  (farthest - 1.0) * 50_000.0
}

test "a whole moon that swings out over the edge comes back whole" {
  set_time_limit(2m)
  var flight = Flight(launch_of("{each(Moon.all).name}_100_111_0")), highest = 0.0
  while not flight.is_over() {
    flight.step()
    highest = max(highest, km_above_clouds(flight))
  }

  expect counts(flight) == [0, 360, 0, 0] and highest > 410_000.0
}

test "a whole moon that goes all the way over the edge escapes at one moment" {
  set_time_limit(2m)
  var flight = Flight(launch_of(each("apricot_100_113_0", "apricot_100_140_0")))
  while not flight.is_over() {
    flight.step()
    expect flight.rocks.count(rock => rock.place == :escaped) is 0 | 360
    if flight.steps % 18 == 0 { expect flight.census().escaped.total() is 0 | 360 }
  }

  expect counts(flight) == [0, 0, 360]
}

test "the edge doesn't strip the ice from a moonlet, and so fill Ice and Ink" {
  set_time_limit(2m)
  census = Flight.finished(launch_of("lychee_45_126_1")).census()
  [moonlet] = census.moonlets.values() else panic("there isn't just one moonlet")
  expect moonlet.total() > 200 and 2 * moonlet.iron < moonlet.total()
  expect not Order.ice_and_ink.is_filled_by(census)
}

test "a second moon comes back whole too" {
  set_time_limit(3m)
  expect counts(flown(second_start("pearl_100_70_0", "apricot_100_111_0"))) == [47, 360, 312, 1, 0]
}

test "the edge takes only the strays from a flight whose clumps stay inside it" {
  set_time_limit(2m)
  expect counts(Flight.finished(launch_of("pearl_25_70_0"))) == [302, 34, 14, 5, 5]
  expect counts(Flight.finished(launch_of("bonbon_80_70_15")))
    == [138, 111, 48, 19, 18, 13, 13, 0, 0]
}
