import ../helpers { rock_at, sky_left_by }
import ../rules/flight { Flight }
import ../rules/launch { Launch }

test "a lens fits the camera's extent in the canvas, with up at the top" {
  camera = Camera { center: Vector { x: 1.0 }, extent: Vector { x: 4.0, y: 2.0 } }
  lens = Lens(camera, Vector { x: 800.0, y: 600.0 })
  expect lens.pixel(Vector { x: 5.0, y: 2.0 }) == Vector { x: 800.0, y: 100.0 }
  expect lens.planet == Vector { x: 300.0, y: 300.0 }
}

test "a pixel leads back to its point, at any tilt" (x: i8, y: i8, tilt: u8) {
  lens = Lens(Camera { ..aiming, tilt: F64(tilt) / 255.0 }, Vector { x: 390.0, y: 420.0 })
  point = Vector { x: F64(x), y: F64(y) } / 10.0
  expect (lens.point(lens.pixel(point)) - point).length() < 1e-9
}

test "the camera keeps the moon in view all the way to its first pass" {
  var flight = Flight(Launch { moon: :pearl, height: each(5, 100), speed: each(70, 140), spin: 0 })
  while flight.hour() < 9 {
    flight.step()
    lens = Lens(following(flight.rocks, flight.hour()), Vector { x: 400.0, y: 400.0 })
    heart = lens.pixel(flight.rocks[0].position)
    expect flight.rocks[0].place != :aloft or (0.0 < heart.x < 400.0 and 0.0 < heart.y < 400.0)
  }
}

expect following([], 50).extent.x > 1.0

test "what's dragged or pinched stays under the pointer" {
  (size, before) = (Vector { x: 800.0, y: 600.0 }, Camera { ..aiming, tilt: each(0.0, 1.0) })
  (from, to) = (Vector { x: 500.0, y: 200.0 }, Vector { x: 440.0, y: 290.0 })
  after = before.dragged(from, to, each(0.5, 1.0, 2.0, 100.0), size)
  expect (Lens(after, size).pixel(Lens(before, size).point(from)) - to).length() < 1e-6
}

test "the camera follows a second moon in, and not the rocks that were already there" {
  moon = Launch { moon: :pearl, height: 30, speed: 80, spin: 0 }.rocks()
  opposite = moon.map(rock => Rock { ..rock, position: -rock.position })
  expect following(opposite + moon, 3) == following(moon, 3)
}

test "the view for aiming takes in any rock that's aloft" (x: i8, y: i8) {
  position = Vector { x: F64(x), y: F64(y) } / 14.0
  lens = Lens(aiming_among([rock_at(position.x, position.y)]), Vector { x: 390.0, y: 200.0 })
  for pixel in [lens.pixel(position), lens.pixel(launch.start), lens.planet] {
    expect 0.0 < pixel.x < 390.0 and 0.0 < pixel.y < 200.0
  }
}

test "at every delay, a phone's sky has all the rocks, and room above them for a moonlet's number" {
  set_time_limit(2m)
  var sky = sky_left_by("pearl_25_70_0")
  for delay in 0..=24 {
    sky = sky.delayed(delay)
    lens = Lens(aiming_among(sky.rocks), Vector { x: 390.0, y: 209.0 })
    for point in aloft(sky.rocks) {
      pixel = lens.pixel(point)
      expect 0.0 < pixel.x < 390.0 and 40.0 < pixel.y < 209.0
    }
  }
}
