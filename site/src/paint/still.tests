import ../rules/flight { Flight }
import ../rules/launch { Launch }
import ../rules/logbook { Fate }
import ./camera { Lens }

fn speck_at(x: F64, y: F64, material: Material, fate: Fate) -> Speck {
  Speck { material, fate, position: Vector { x, y } }
}

const specks: List<Speck> = [
  speck_at(2.0, 0.0, :ice, :ring),
  speck_at(0.0, -3.0, :clay, :ring),
  speck_at(5.0, 0.25, :iron, :moonlet(2)),
  speck_at(5.0, -0.25, :ice, :moonlet(2)),
  speck_at(0.99, 0.0, :sulfur, :fallen),
  speck_at(9.01, 0.0, :sulfur, :escaped),
]

test "only ring rocks make bands, each at its own distance and in its own color" {
  found = Still.of(specks).bands
  expect found[100].color.css() == color.of_material(:ice).css() and found[100].opacity > 0.1
  expect found[150].color.css() == color.of_material(:clay).css() and found[150].opacity > 0.05
  expect [50, 125, 250, 449].all(band => found[band].opacity == 0.0)
}

test "a ring rock makes its band however far out a clump holds it, and the light ends past it" {
  band = each(440..=500)
  found = Still.of([speck_at(F64(band) * 0.02, 0.0, :ice, :ring)]).bands
  expect found[band].opacity > 0.02 and found.last()?.opacity == 0.0
}

test "a portrait has all of a whole moon that ends its week across the edge" {
  moon = Launch { moon: :apricot, height: 100, speed: 111, spin: 0 }.rocks()
  result =
    Still.of(moon.map(rock => speck_at(rock.position.x - 3.2, rock.position.y, :ice, :moonlet(0))))
  [body] = (result.moonlets + result.loose) else panic("it isn't one body")
  lens = Lens(result.camera(), Vector { x: 900.0, y: 530.0 })
  for time in 0..180 {
    center = lens.pixel(body.center.turned(body.angle_after(F64(time))))
    for member in body.members {
      pixel = center + member.offset * 1.35 * lens.scale
      expect 0.0 < pixel.x < 900.0 and 0.0 < pixel.y < 530.0
    }
  }
}

test "each rock that's still in orbit is drawn once, and the camera takes in the moonlet" {
  result = Still.of(specks)
  expect result.loose.map(body => body.members.map(it => it.index)) == [[0], [1]]
  expect result.moonlets.map(body => body.members.map(it => it.index)) == [[2, 3]]
  expect result.moonlets[0].center == Vector { x: 5.0 }
  expect result.camera().extent.x > 5.25
}

expect Still.of([]).camera().extent.x > 1.0

test "a portrait waits for a moonlet to come out from behind the planet" {
  result = Still.of([speck_at(0.0, 2.6, :ice, :moonlet(0)), speck_at(0.0, 2.7, :ice, :moonlet(0))])
  moonlet = result.moonlets[0]
  expect moonlet.center.turned(moonlet.angle_after(result.best_time())).x.abs() > 2.0
}

data Disk { center: Vector, radius: F64 }

// No moonlet is behind the planet or touches another, where a portrait draws them.
fn is_every_moonlet_in_sight(result: Still) -> Bool {
  lens = Lens(result.camera(), Vector { x: 900.0, y: 600.0 })
  var disks = List<Disk>()
  for body in result.moonlets {
    place = body.center.turned(body.angle_after(result.best_time()))
    reach = body.members.map(member => member.offset.length()).max() else 0.0
    disk = Disk { center: lens.pixel(place), radius: reach * 1.35 * lens.scale }
    if place.y > 0.0 and disk.meets(Disk { center: lens.planet, radius: lens.scale }) {
      return false
    }

    if disks.any(other => disk.meets(other)) { return false }
    disks.push(disk)
  }

  true
}

fn Disk.meets(self, other: Disk) -> Bool {
  (@center - other.center).length() < @radius + other.radius
}

test "a portrait of several moonlets doesn't draw one on top of another" {
  flight = Flight.finished(Launch { moon: :gobstopper, height: 17, speed: 83, spin: -5 })
  expect flight.census().moonlets.size == 3
  expect is_every_moonlet_in_sight(Still.of(flight.specks()))
}

// Each moonlet is its center and its radius. Flights once left these skies, which albums still
// have.
test "a moonlet that ended behind the planet, or behind another, is brought into sight" {
  moonlets = each(
    [(1.6326, 2.4693, 0.1216), (3.5254, -1.718, 0.0726), (-0.4095, 2.3073, 0.0491)][..],
    [(2.2173, 2.4509, 0.0767), (2.0516, 2.8391, 0.0561)][..],
  )

  var sky = List<Speck>()
  for number, (x, y, radius) in moonlets {
    for side in [-radius, radius] { sky.push(speck_at(x + side, y, :ice, :moonlet(number))) }
  }

  expect overlaps(Still.of(sky).moonlets, 0.0) == 1 and is_every_moonlet_in_sight(Still.of(sky))
}

// Each number is a share of its range, in 255ths.
data Lump { height: u8, bearing: u8, size: u8 }

// A moonlet for each lump that's at least a planet's radius from the earlier ones.
fn sky_of(lumps: [Lump]) -> Still {
  var centers = List<Vector>(), sky = List<Speck>()
  for lump in lumps {
    center = Vector { x: 2.2 + F64(lump.height) / 85.0 }.turned(F64(lump.bearing))
    if centers.any(other => (other - center).length() < 1.0) { continue }
    radius = 0.05 + F64(lump.size) / 2550.0
    for side in [-radius, radius] {
      sky.push(speck_at(center.x + side, center.y, :ice, :moonlet(centers.size)))
    }

    centers.push(center)
  }

  Still.of(sky)
}

test "moonlets that are well apart in the sky are all in sight in its portrait" (
  skies: List<(Lump, Lump, Lump, Lump, Lump, Lump)>,
) {
  for (a, b, c, d, e, f) in skies { expect is_every_moonlet_in_sight(sky_of([a, b, c, d, e, f])) }
}

test "a portrait waits for moonlets in nearly the same orbit to part" {
  expect is_every_moonlet_in_sight(sky_of([
    Lump { height: 0, bearing: 0, size: 0 },
    Lump { height: 25, bearing: 144, size: 63 },
    Lump { height: 152, bearing: 104, size: 177 },
    Lump { height: 88, bearing: 160, size: 166 },
    Lump { height: 96, bearing: 242, size: 191 },
  ]))
}

test "the camera leaves room for a moonlet that's made of two moons" {
  // The tide stretches such a moonlet to about this length.
  moonlet = List.filled_by(720, i => speck_at(2.9 + 1.2 * F64(i) / 719.0, 0.0, :ice, :moonlet(0)))
  expect Still.of(moonlet).camera().extent.x > 3.5 + 0.6 * 1.35
}
