import json
import test_tabs { BrowserTab, becomes_true, css, role, wait }
import ../helpers { fly_both_weeks, launch_of, open_page, plan, send_and_skip, tally }
import ../paint/camera { Lens }
import ../paint/still { Still }
import ../rules/census { Speck }
import ../rules/flight { Flight }
import ../rules/launch { Launch }
import ../rules/logbook { Fate }
import ../rules/order { Order }
import ../rules/vector { Vector }

with test_tabs

fn captions(tab: BrowserTab) -> List<Text> { tab.texts(css(".album li b")) }

test "an empty album says so, and a flight that's called off adds nothing" {
  tab = open_page()
  tab.click("Send the moon")
  tab.click("Call it off")
  tab.click("Album")
  expect tab.is_visible("No portraits yet. Every moon that you send leaves one here.")
}

test "a result's portrait counts every rock, and can be saved as a picture" {
  set_time_limit(2m)
  census = Flight.finished(Launch { moon: :bonbon, height: 10, speed: 110, spin: 5 }).census()
  tab = open_page()
  plan(tab, "Bonbon", 10, 110, 5)
  send_and_skip(tab)
  tab.click("See the portrait")
  expect tab.name_of(css("#portrait")).ends_with(
    "{census.ring.total()} in the ring, {census.in_moonlets()} in moonlets, "
      + "{census.fallen.total()} fallen, {census.escaped.total()} escaped."
  )

  tab.click("Save picture")
  expect becomes_true(2s, () => tab.downloads().size == 1)
  picture = tab.downloads()[0]
  expect picture.name == "first_ring-bonbon_10_110_5.png"
  expect picture.body[1..4] == "PNG".bytes and picture.body.size > 100_000
}

test "a picture of two moons is named for its order, both launches and the delay" {
  set_time_limit(3m)
  tab = open_page(address: "/?order=marble&launch=pearl_94_70_-13&second=lychee_73_78_13_3h")
  fly_both_weeks(tab)
  tab.click("See the portrait")
  tab.click("Save picture")
  expect becomes_true(2s, () => tab.downloads().size == 1)
  expect tab.downloads()[0].name == "marble-pearl_94_70_-13-lychee_73_78_13_3h.png"
}

test "the album keeps one portrait of each launch, newest first, until it's deleted" {
  set_time_limit(3m)
  tab = open_page()
  for (moon, speed) in [("Lychee", 90), ("Lychee", 90), ("Bonbon", 140)] {
    plan(tab, moon, 100, speed, -8)
    send_and_skip(tab)
    tab.click("Try again")
  }

  wait(1s)
  tab.reload()
  tab.click("Album")
  expect captions(tab) == ["An empty sky", "One icy moonlet and no ring"]

  tab.click(css(".album b", text: "An empty sky"))
  tab.click("Delete")
  expect captions(tab) == ["One icy moonlet and no ring"]
  tab.click("Undo")
  expect captions(tab) == ["An empty sky", "One icy moonlet and no ring"]

  tab.click(css(".album b", text: "One icy moonlet and no ring"))
  tab.click("Use this launch")
  expect not tab.is_visible(role(:dialog)) and tab.is_checked("Lychee")
  expect tab.texts(css(".reading")) == ["100,000 km", "9.0 km/s", "0.8 turns a day backward"]
}

test "a portrait shows its own planet, and its moonlet clear of it" {
  set_time_limit(2m)
  result = Still.of(Flight.finished(Order.ice_and_ink.example()).specks())
  moonlet = result.moonlets.first() else panic("there's no moonlet")
  tab = open_page(address: "/?order=ice_and_ink&launch={Order.ice_and_ink.example().code()}")
  send_and_skip(tab)
  tab.click("See the portrait")
  wait(500ms)

  // The plate takes the bottom 70 of the portrait's 600 units of height.
  box = tab.bounding_box(css("#portrait"))
  lens = Lens(result.camera(), Vector { x: box.width, y: box.height * 530.0 / 600.0 })
  spot = lens.pixel(moonlet.center.turned(moonlet.angle_after(result.best_time())))
  teal = tab.color_at(css("#portrait"), lens.planet.x - 30.0, lens.planet.y - 30.0)
  expect (spot - lens.planet).length() > 1.5 * lens.scale
  expect teal.g > teal.r + 20 and teal.g > 120

  // There are chinks between rocks, so this looks along a line through the moonlet's iron middle.
  middle = List.filled_by(15, i => tab.color_at(css("#portrait"), spot.x + F64(i - 7), spot.y))
  expect middle.count(it => it.b > it.r + 20 and it.r > it.g > 50) >= 10
}

test "using a portrait's launch in mid-flight calls the flight off, and fills nothing" {
  set_time_limit(2m)
  tab = open_page(address: "/?order=first_ring&launch=lychee_100_90_-8")
  send_and_skip(tab)
  tab.click(role(:tab, "Free play"))

  // This would fill A First Ring, if it were judged by the portrait's order.
  plan(tab, "Pearl", 25, 70, 0)
  tab.click("Send the moon")
  tab.click("Album")
  tab.click(css(".album b"))
  tab.click("Use this launch")
  tab.press("e")
  wait(3s)
  expect tab.texts(css("h2")) == ["A First Ring"] and tab.is_checked("Lychee")
  expect tab.count(css(".stamp.filled")) == 0
}

test "an album whose only portrait can't be read doesn't say that there never was one" {
  tab = open_page()
  tab.store_file("portraits/beads-pearl_30_80_0", "\{".bytes)
  tab.reload()
  tab.click("Album")
  wait(500ms)
  expect tab.texts(css(".album p")) == ["1 portrait is saved, but this page can't read it."]
}

test "every saved portrait is either shown or counted as unreadable, and stays saved" {
  set_time_limit(2m)
  launch = Launch { moon: :pearl, height: 30, speed: 80, spin: 0 }
  good = json.encode(Portrait {
    order: :beads,
    launch,
    specks: Flight(launch).specks(),
    taken: Clock.now(),
  })

  damaged: List<Text> = [
    "",
    good.first_bytes(good.size / 2),
    good.replace("clay", "iron"),
    good.replace("beads", "a_later_order"),
    good.replace("pearl", "a_later_moon"),
  ]

  tab = open_page()
  tab.store_file("portraits/beads-pearl_30_80_0", good.bytes)
  for i, text in damaged { tab.store_file("portraits/{i}", text.bytes) }

  tab.reload()
  tab.click("Album")
  wait(500ms)
  expect captions(tab) == ["One icy moonlet and no ring"]
  expect tab.texts(css(".album p")) == ["5 portraits are saved, but this page can't read them."]
  for i, text in damaged { expect tab.stored_file("portraits/{i}")?.text() == text }
}

// The fates that an earlier version gave `lychee_45_126_1`, whose first 90 rocks are iron.
table earlier_fate(index: Int) -> Fate {
  0..=43 or 90..=133 => :moonlet(0)
  134..=229          => :ring
  230..=231          => :fallen
  _                  => :escaped
}

test "a portrait stays as it was saved until its launch is flown again, and its mark stays then" {
  set_time_limit(2m)
  launch = launch_of("lychee_45_126_1")
  rocks = Flight(launch).specks()
  specks = List.filled_by(360, i => Speck { ..rocks[i], fate: earlier_fate(i) })
  portrait = Portrait { order: :ice_and_ink, launch, specks, taken: Clock.now() }
  tab = open_page()
  tab.store_file("portraits/ice_and_ink-lychee_45_126_1", json.encode(portrait).bytes)
  tab.store_file("filled/ice_and_ink", `"ice_and_ink"`.bytes)
  tab.reload()
  tab.click("Album")
  tab.click(css(".album small", text: "Ice and Ink · filled"))
  expect tab.name_of(css("#portrait"))
    .ends_with("96 in the ring, 88 in moonlets, 2 fallen, 174 escaped.")

  tab.click("Use this launch")
  send_and_skip(tab)
  expect tally(tab) == ["Ring 70", "Moonlet 1 243", "Fallen 2", "Escaped 45"]
  expect tab.texts(css(".outcome"))[0].starts_with("Not yet")

  wait(1s)
  tab.reload()
  expect tab.is_visible(role(:tab, "Ice and Ink, filled"))
  tab.click("Album")
  expect tab.texts(css(".album li small")) == ["Ice and Ink"]
}

test "a long album only paints a thumbnail when it comes into view" {
  set_time_limit(2m)
  launch = Launch { moon: :pearl, height: 30, speed: 80, spin: 0 }
  specks = Flight(launch).specks()
  tab = open_page()
  for height in 5..45 {
    portrait = Portrait {
      order: :beads,
      launch: Launch { ..launch, height },
      specks,
      taken: Clock.now(),
    }

    tab.store_file("portraits/{portrait.name()}", json.encode(portrait).bytes)
  }

  tab.reload()
  tab.click("Album")
  (first, last) = (css(".album li:first-child canvas"), css(".album li:last-child canvas"))
  expect becomes_true(2s, () => tab.color_at(first, 5.0, 5.0).a == 255)
  expect tab.color_at(last, 5.0, 5.0).a == 0

  tab.focus(css(".album li:last-child button"))
  expect becomes_true(2s, () => tab.color_at(last, 5.0, 5.0).a == 255)
}
