import test_tabs { BoundingBox, BrowserTab, TestColor, css, open_blank_tab, role, wait }
import ../helpers {
  launch_of, open_page, plan, reach_second_moon, send_and_skip, sky_left_by, tab_to,
}
import ../paint/color
import ../paint/still { Body }
import ../rules/flight { Flight, Interlude }
import ../rules/launch { Launch, start }
import ../rules/order { Order }
import ../rules/vector { Vector }

with test_tabs

const canvas = css("#sky")

fn pixel_of(tab: BrowserTab, view: Camera, point: Vector) -> Vector {
  box = tab.bounding_box(canvas)
  Lens(view, Vector { x: box.width, y: box.height }).pixel(point)
}

fn color_of(tab: BrowserTab, view: Camera, point: Vector) -> TestColor {
  pixel = pixel_of(tab, view, point)
  tab.color_at(canvas, pixel.x, pixel.y)
}

test "the moon that's waiting is drawn in its own layers" {
  tab = open_page()
  for (moon, has_red_heart) in [("Pearl", true), ("Bonbon", false)] {
    plan(tab, moon, 60, 80, 0)
    wait(200ms)
    heart = color_of(tab, camera.aiming, start)
    crust = color_of(tab, camera.aiming, start + Vector { y: 0.24 })
    expect (heart.r > heart.b) == has_red_heart and (crust.r > crust.b) != has_red_heart
  }
}

test "the finished sky shows the ring where its rocks are, and in their color" {
  set_time_limit(2m)
  specks = Flight.finished(Order.gold_band.example()).specks()
  distances = specks.filter(it => it.fate == :ring).map(it => it.position.length()).sorted()
  tab = open_page()
  tab.click(role(:tab, "The Gold Band"))
  tab.click("Hint")
  tab.click("Set it up for me")
  send_and_skip(tab)
  wait(3s)

  view = Still.of(specks).camera()
  ring = color_of(tab, view, Vector { x: -distances[distances.size / 2] })
  gap = color_of(tab, view, Vector { x: -1.13 })
  expect distances[0] > 1.25
  expect ring.r > 120 and ring.r > ring.b + 50
  expect gap.r < 50
}

// Whether most of a moonlet's rocks can be seen, in their own colors, where a portrait has them.
fn is_in_sight(tab: BrowserTab, finished: Still, moonlet: Body) -> Bool {
  box = tab.bounding_box(canvas)
  lens = Lens(finished.camera(), Vector { x: box.width, y: box.height })
  angle = moonlet.angle_after(finished.best_time())
  center = lens.pixel(moonlet.center.turned(angle))

  // Small rocks overlap, and the later materials are painted on top.
  seen = moonlet.members.sorted_by(member => -Int(member.material))[..10].count(member => {
    pixel = center + camera.flipped(member.offset.turned(angle)) * 1.35 * lens.scale
    (shown, own) = (tab.color_at(canvas, pixel.x, pixel.y), color.of_material(member.material))
    misses = [F64(shown.r) - own.red, F64(shown.g) - own.green, F64(shown.b) - own.blue]
    misses.all(miss => miss.abs() < 25.0)
  })

  seen >= 6
}

// The sizes of the moonlets that the finished sky shows, from the largest.
fn moonlets_in_sight(tab: BrowserTab, finished: Still) -> List<Int> {
  shown = finished.moonlets.filter(body => is_in_sight(tab, finished, body))
  shown.map(body => Int(body.members.size)).sorted().reversed()
}

test "with reduced motion, a moonlet that ended behind the planet is brought out, and stays out" {
  set_time_limit(3m)
  (code, sizes) = each(("gobstopper_24_78_-4", [48, 22, 15]), ("lychee_27_72_1", [46, 40, 21]))
  finished = Still.of(Flight.finished(launch_of(code)).specks())
  tab = open_page(address: "/?launch={code}")
  tab.set_reduced_motion(true)
  send_and_skip(tab)
  for _ in 0..2 {
    wait(4s)
    expect moonlets_in_sight(tab, finished) == sizes
  }
}

// Between them, these have from one moonlet to seven, near and far, and of every material.
test "a sky that's made to stand still shows every moonlet, however long it had been turning" {
  set_time_limit(3m)
  code = each("pearl_100_70_0", "apricot_55_70_0", "lychee_45_70_5", "bonbon_49_120_-14")
  flight = Flight.finished(launch_of(code))
  sizes = flight.census().moonlets_by_size().map(mix => mix.total())
  tab = open_page(address: "/?launch={code}")
  send_and_skip(tab)
  tab.set_frame_rate(4)
  wait(4s)

  // At one pixel for each of the page's, a far moonlet's rocks blur into each other.
  tab.resize(1100, 800, pixel_ratio: 2.0)
  for turning in [0s, 2s] {
    tab.set_reduced_motion(false)
    wait(turning)
    tab.set_reduced_motion(true)
    wait(500ms)
    expect not sizes.is_empty() and moonlets_in_sight(tab, Still.of(flight.specks())) == sizes
  }
}

fn point_at(tab: BrowserTab, point: Vector) {
  pixel = pixel_of(tab, camera.aiming, point)
  tab.point_at(canvas, pixel.x, pixel.y)
}

fn readings(tab: BrowserTab) -> List<Text> { tab.texts(css(".reading"))[..2] }

test "dragging the knobs sets the pass and the speed, within their limits" {
  tab = open_page()
  point_at(tab, Vector { x: 2.2 })
  tab.pointer_down()
  point_at(tab, Vector { y: 0.2 })
  expect readings(tab) == ["5,000 km", "8.0 km/s"]
  point_at(tab, Vector { x: 1.5 })
  tab.pointer_up()
  point_at(tab, Vector { x: 2.9 })
  expect readings(tab) == ["25,000 km", "8.0 km/s"]

  point_at(tab, Plan(Launch { moon: :pearl, height: 25, speed: 80, spin: 0 }).arrow_tip())
  tab.pointer_down()
  point_at(tab, start + Vector { y: -2.0 })
  tab.pointer_up()
  expect readings(tab) == ["25,000 km", "10.5 km/s"]
}

test "the knobs aim a second moon, and leave the first launch as it was" {
  set_time_limit(2m)
  tab = open_page(address: "/?launch=pearl_100_140_0")
  reach_second_moon(tab)
  wait(4s)
  point_at(tab, Vector { x: 3.0 })
  tab.pointer_down()
  point_at(tab, Vector { x: 1.5 })
  tab.pointer_up()
  expect readings(tab) == ["25,000 km", "14.0 km/s"]
  tab.click("Start over")
  expect readings(tab) == ["100,000 km", "14.0 km/s"]
}

test "a drag in empty sky changes nothing, and one that's interrupted is undone" {
  tab = open_blank_tab()
  tab.add_touch_screen()
  tab.visit("/")
  empty = pixel_of(tab, camera.aiming, Vector { x: -3.5 })
  circle = pixel_of(tab, camera.aiming, Vector { x: -2.2 })
  nearer = pixel_of(tab, camera.aiming, Vector { x: -1.5 })
  tab.finger_down(canvas, empty.x, empty.y)
  tab.finger_move(canvas, nearer.x, nearer.y)
  tab.finger_up()
  expect readings(tab)[0] == "60,000 km"

  tab.finger_down(canvas, circle.x, circle.y)
  tab.finger_move(canvas, nearer.x, nearer.y)
  expect readings(tab)[0] == "25,000 km"
  tab.cancel_touch()
  expect readings(tab)[0] == "60,000 km"
}

test "the sky can be dragged in flight, and goes back when the next launch is planned" {
  tab = open_page()
  tab.click("Send the moon")
  tab.click("Pause")
  wait(3s)
  view = camera.following(Flight(Launch { moon: :pearl, height: 60, speed: 80, spin: 0 }).rocks, 0)
  beside = Vector { x: -0.3, y: 1.45 }
  expect color_of(tab, view, beside).r < 60

  pixel = pixel_of(tab, view, Vector {})
  tab.point_at(canvas, pixel.x, pixel.y)
  tab.pointer_down()
  tab.point_at(canvas, pixel.x, pixel_of(tab, view, beside).y)
  tab.pointer_up()
  wait(200ms)
  expect color_of(tab, view, beside).r > 120

  tab.click("Call it off")
  wait(3s)
  expect color_of(tab, camera.aiming, Vector { x: -0.3 }).r > 120
}

test "the buttons zoom out, and hand the camera back" {
  tab = open_page()
  tab.click("Send the moon")
  tab.click("Pause")
  wait(3s)
  view = camera.following(Flight(Launch { moon: :pearl, height: 60, speed: 80, spin: 0 }).rocks, 0)
  clouds = Vector { x: -0.3 }
  tab.click("Zoom out")
  wait(200ms)
  expect color_of(tab, view, clouds).r < 60 and color_of(tab, view.zoomed(0.5), clouds).r > 120

  tab.click(css(".zoom button:last-child"))
  wait(3s)
  expect color_of(tab, view, clouds).r > 120
}

test "the keys move the sky in flight, zoom it, and hand the camera back" {
  set_time_limit(2m)
  tab = open_page()
  tab.click("Send the moon")
  tab.click("Pause")
  wait(3s)
  view = camera.following(Flight(Launch { moon: :pearl, height: 60, speed: 80, spin: 0 }).rocks, 0)
  beside = Vector { x: -0.3, y: 1.45 }
  expect color_of(tab, view, beside).r < 60

  expect tab_to(tab, canvas)
  tab.press("down")
  tab.press("down")
  wait(200ms)
  expect color_of(tab, view, beside).r > 120

  tab.press("0")
  wait(3s)
  clouds = Vector { x: -0.3 }
  expect color_of(tab, view, beside).r < 60 and color_of(tab, view, clouds).r > 120

  tab.press("-")
  wait(200ms)
  expect color_of(tab, view, clouds).r < 60
}

test "while a second moon is aimed, the first one's rocks are shown and stand still" {
  set_time_limit(2m)
  rocks = Flight.finished(Launch { moon: :lychee, height: 100, speed: 90, spin: -8 }).rocks
  tab = open_page(address: "/?order=free_play&launch=lychee_100_90_-8")
  reach_second_moon(tab)
  view = camera.aiming_among(rocks)
  for _ in 0..2 {
    wait(4s)
    expect rocks[200..210].all(rock => color_of(tab, view, rock.position).b > 150)
    expect color_of(tab, view, rocks[200].position * 0.8).b < 100
  }
}

test "the delay's slider shows the rocks where they'll be at its hour, standing still" {
  set_time_limit(3m)
  left = sky_left_by("lychee_100_90_-8")
  tab = open_page(address: "/?order=free_play&launch=lychee_100_90_-8")
  reach_second_moon(tab)
  var before = left.rocks[200].position
  for delay in [24, 7, 0] {
    rocks = left.delayed(delay).rocks
    view = camera.aiming_among(rocks)
    tab.type("Delay", "{delay}")
    for _ in 0..2 {
      wait(4s)
      expect rocks[200..210].all(rock => color_of(tab, view, rock.position).b > 150)
      expect color_of(tab, view, before).b < 100
    }

    before = rocks[200].position
  }
}

// Whether gold ink crosses the middle of a number that's written at this pixel.
fn has_ink(tab: BrowserTab, pixel: Vector) -> Bool {
  List.filled_by(48, i => pixel + Vector { x: F64(i % 16 - 8), y: F64(i / 16 - 1) }).any(spot => {
    shown = tab.color_at(canvas, spot.x, spot.y)
    shown.r > 150 and shown.r > shown.g > shown.r - 60 and shown.g > shown.b + 40
  })
}

// The numbers that are on the canvas and clear of the words over it, from the largest. The second
// moon's launch has to be as it began, a copy of the first.
fn numbers_to_read(tab: BrowserTab, sky: Interlude) -> List<Int> {
  box = tab.bounding_box(canvas)
  words = tab.bounding_boxes(css(".tip, .counts"))
  lens = Lens(camera.aiming_among(sky.rocks), Vector { x: box.width, y: box.height })
  taken = Plan(sky.launch).areas(lens) + words.map(line => {
    half = Vector { x: line.width, y: line.height } / 2.0
    Area { center: Vector { x: line.x - box.x, y: line.y - box.y } + half, half }
  })

  readable = marks.while_aiming(lens, sky.rocks, sky.specks(), taken).filter(mark => {
    (x, y) = (box.x + mark.number.x - 8.0, box.y + mark.number.y - 6.0)
    number = BoundingBox { x, y, width: 16.0, height: 12.0 }
    not words.any(other => other.overlaps(number)) and has_ink(tab, mark.number)
  })

  readable.map(mark => mark.count).sorted().reversed()
}

test "on a phone that's on its side, both moonlets' numbers can be read after a day's delay" {
  set_time_limit(2m)
  tab = open_page(address: "/?launch=pearl_25_70_0")
  tab.resize(700, 390)
  reach_second_moon(tab)
  tab.type("Delay", "24")
  wait(5s)
  expect numbers_to_read(tab, sky_left_by("pearl_25_70_0").delayed(24)) == [34, 15]
}

test "a drawn-out moonlet's number, and those near the words, can be read on screens of each kind" {
  set_time_limit(3m)
  (code, delay) = each(("bonbon_81_75_11", 3), ("pearl_25_70_0", 24))
  sky = sky_left_by(code).delayed(delay)
  tab = open_page(address: "/?launch={code}")
  reach_second_moon(tab)
  tab.type("Delay", "{delay}")
  wait(5s)
  for (width, height) in [(568, 320), (320, 568), (620, 510), (801, 501), (1100, 800)] {
    tab.resize(width, height)
    wait(200ms)
    expect numbers_to_read(tab, sky) == sky.census().moonlets_by_size().map(mix => mix.total())
  }
}
