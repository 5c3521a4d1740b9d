// Sets whole steps of the physics beside a slow, plain model of the four forces. The model has its
// own numbers and its own arithmetic, so that a slip in physics.stet can't change both.
//
// If a test here fails, the physics has gained, lost or changed a force. Don't copy the change into
// the model unless README.md is to name it too.
import ../helpers { launch_of, second_start }
import ./flight { Flight }
import ./launch { Launch }
import ./material { Material }
import ./physics
import ./rock { Place, Rock }
import ./vector { Vector }

table density(material: Material) -> F64 {
  :ice    => 1.0
  :sulfur => 1.3
  :clay   => 1.7
  :iron   => 3.2
}

fn mass(rock: Rock) -> F64 { 0.045 * density(rock.material) * rock.radius * rock.radius }
fn size(arrow: Vector) -> F64 { (arrow.x * arrow.x + arrow.y * arrow.y).sqrt() }

// How much of `velocity` is in the direction of `way`, whose size is 1.
fn along(way: Vector, velocity: Vector) -> F64 { way.x * velocity.x + way.y * velocity.y }

// Each of the four forces is given as the acceleration of `rock`.
fn planet_gravity(rock: Rock) -> Vector { -rock.position / size(rock.position).powi(3) }

fn haze(rock: Rock) -> Vector {
  up = rock.position / size(rock.position)
  up * (-0.03 * along(up, rock.velocity))
}

fn rock_gravity(rock: Rock, sky: [Rock]) -> Vector {
  var total = Vector {}
  for other in sky {
    if other.place != :aloft { continue }
    toward = other.position - rock.position
    total += toward * (mass(other) / size(toward).hypot(0.05).powi(3))
  }

  total
}

// This tries every other rock, however far off it was when the step began.
fn collisions(rock: Rock, sky: [Rock]) -> Vector {
  var total = Vector {}
  for other in sky {
    away = rock.position - other.position
    overlap = rock.radius + other.radius - size(away)
    if overlap <= 0.0 or size(away) == 0.0 or other.place != :aloft { continue }
    way = away / size(away)
    push = 625.0 * overlap - 17.5 * along(way, rock.velocity - other.velocity)
    if push > 0.0 {
      total += way * (push * mass(other) / (mass(rock) + mass(other)))
    }
  }

  total
}

fn sped_up(rock: Rock, change: Vector) -> Rock {
  if rock.place == :aloft { Rock { ..rock, velocity: rock.velocity + change } } else { rock }
}

fn km_above_clouds(rock: Rock) -> F64 { (size(rock.position) - 1.0) * 50_000.0 }

fn moved(rock: Rock, time: F64) -> Rock {
  if rock.place != :aloft { return rock }
  velocity = rock.velocity + (planet_gravity(rock) + haze(rock)) * time
  flown = Rock { ..rock, position: rock.position + velocity * time, velocity }
  if km_above_clouds(flown) < 0.0 { Rock { ..flown, place: :fallen } } else { flown }
}

// The rocks that a chain of near neighbors joins to this one, which is among them.
fn clump_of(first: Int, sky: [Rock]) -> List<Rock> {
  var found: List<Rock> = [sky[first]], others = sky[..first] + sky[first + 1..], next = 0
  while next < found.size {
    rock = found[next]
    found.extend(others.filter(other => are_neighbors(rock, other)))
    others.retain(other => not are_neighbors(rock, other))
    next += 1
  }

  found
}

fn are_neighbors(rock: Rock, other: Rock) -> Bool {
  other.place == :aloft
    and size(rock.position - other.position) < 1.5 * (rock.radius + other.radius)
}

// A clump of 10 or more escapes once all of it is over the line, and any other rock by itself.
fn after_escapes(sky: [Rock]) -> List<Rock> {
  var after: List<Rock> = sky, clump = List<Rock>()
  for i, rock in sky {
    if rock.place != :aloft or km_above_clouds(rock) <= 400_000.0 { continue }
    if not clump.has(rock) { clump = clump_of(i, sky) }
    if clump.size < 10 or clump.all(other => km_above_clouds(other) > 400_000.0) {
      after[i].place = :escaped
    }
  }

  after
}

// The rocks' gravity acts once in a step, and the other three forces at each of its four ticks.
fn plain_step(before: [Rock]) -> List<Rock> {
  var sky = before.map(rock => sped_up(rock, rock_gravity(rock, before) * 0.08))
  for _ in 0..4 {
    sky = after_escapes(sky.map(rock => moved(sped_up(rock, collisions(rock, sky) * 0.02), 0.02)))
  }

  sky
}

// The first rock that isn't where the model has it, allowing only for rounding.
fn stray(before: [Rock], after: [Rock]) -> (Rock, Rock)? {
  for i, modeled in plain_step(before) {
    rock = after[i]
    is_same = (rock.material, rock.radius, rock.place)
        == (modeled.material, modeled.radius, modeled.place)
      and size(rock.position - modeled.position) < 1e-12
      and size(rock.velocity - modeled.velocity) < 1e-12

    if not is_same { return (rock, modeled) }
  }

  none
}

// Between them, these graze the clouds, fall, escape, leave a ring and gather into moonlets.
test "the steps of real flights are just the four forces" {
  set_time_limit(3m)
  code = each("gobstopper_18_105_8", "lychee_5_70_-15", "bonbon_80_70_15", "apricot_45_140_15")
  var flight = Flight(launch_of(code))
  while not flight.is_over() {
    before = flight.rocks
    flight.step()

    // The model is slow, so after the first pass it only checks one step in each hour or so.
    if flight.hour() < 12 or flight.steps % 19 == 0 { expect stray(before, flight.rocks) is none }
  }
}

// In the first, a moonlet hangs over the edge and comes back. In the second, one goes, with strays.
test "in real flights, rocks escape at just the ticks that the model has them go" {
  set_time_limit(3m)
  var flight = Flight(launch_of(each("lychee_45_126_1", "lychee_55_80_15")))
  while flight.hour() < 48 {
    before = flight.rocks
    flight.step()
    has_lost_a_rock = flight.rocks.map(rock => rock.place) != before.map(rock => rock.place)
    if has_lost_a_rock or flight.steps % 19 == 0 { expect stray(before, flight.rocks) is none }
  }
}

// This moon plows into the ring at up to 17 km/s.
test "the steps of a second moon's first day are just the four forces, among all 720 rocks" {
  set_time_limit(3m)
  var flight = second_start("lychee_28_73_-5", "bonbon_43_123_-11")
  while flight.hour() < 24 {
    before = flight.rocks
    flight.step()
    if flight.hour() < 8 or flight.steps % 19 == 0 { expect stray(before, flight.rocks) is none }
  }
}

test "the steps of any launch's first day are just the four forces" (launch: Launch) {
  set_time_limit(3m)
  var flight = Flight(launch)
  while flight.hour() < 24 {
    before = flight.rocks
    flight.step()
    if flight.steps % 43 == 1 { expect stray(before, flight.rocks) is none }
  }
}

// A rock in a small heap. Each number is a share of its range, in 255ths.
data Piece { material: Material, place: Place, size: u8, spot: (u8, u8), jostle: (u8, u8) }

fn centered(shares: (u8, u8)) -> Vector {
  Vector { x: F64(shares.0), y: F64(shares.1) } / 255.0 - 0.5
}

test "a heap feels the same four forces at every height" (
  pieces: List<Piece>,
  bearing: u8,
  drift: (u8, u8),
) {
  set_time_limit(2m)

  // Where two centers meet, rounding alone decides which way they're pushed.
  var spaced = List<Piece>()
  for piece in pieces {
    is_clear = spaced.all(other => size(centered(other.spot) - centered(piece.spot)) > 0.05)
    if is_clear { spaced.push(piece) }
  }

  // The heap's center goes from the clouds to the edge of the sky, 2,500 km at a time.
  for height in 0..=160 {
    center = Vector { x: 1.0 + F64(height) / 20.0 }.turned(F64(bearing))
    heap = spaced.map(piece => Rock {
      material: piece.material,
      radius: 0.011 + 0.007 * F64(piece.size) / 255.0,
      position: center + centered(piece.spot) * 0.1,
      velocity: centered(drift) * 2.5 + centered(piece.jostle) * 0.3,
      place: piece.place,
    })

    expect stray(heap, physics.after_step(heap)) is none
    expect physics.after_step(heap, search: :each_tick) == physics.after_step(heap)
  }
}

// Two of the smallest rocks, which will meet head on after `time`.
fn closing_pair(km_per_second: Int, time: F64) -> List<Rock> {
  speed = F64(km_per_second) / 20.0
  ice = Rock { material: :ice, radius: 0.0115, position: Vector { x: 4.0 }, velocity: Vector {} }
  position = Vector { x: 4.0, y: -0.023 - speed * time }
  [ice, Rock { ..ice, material: :iron, position, velocity: Vector { y: speed } }]
}

test "a search at each tick misses no touch, however fast the rocks meet" {
  // The fastest moon reaches the clouds at about 30 km/s.
  for km_per_second in 1..=60 {
    for moment in 0..30 {
      pair = closing_pair(km_per_second, 0.002 * F64(moment))
      expect stray(pair, physics.after_step(pair, search: :each_tick)) is none
    }
  }
}

test "a rock is knocked away by one that's too fast for a search at each step" {
  pair = closing_pair(22, 0.055)
  expect physics.after_step(pair)[0].velocity.y < 0.0
  expect physics.after_step(pair, search: :each_tick)[0].velocity.y > 0.2
}

test "rocks with the very same center don't push each other" {
  rock = Rock { material: :ice, radius: 0.011, position: Vector { x: 4.0 }, velocity: Vector {} }
  expect stray([rock, rock], physics.after_step([rock, rock])) is none
}
