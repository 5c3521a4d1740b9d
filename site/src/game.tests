import test_tabs { becomes_true, css, role, wait }
import ./helpers {
  album_size, buttons_fit_when_resized, counts_line, open_page, reach_second_moon, send_and_skip,
  send_second, skip, tally,
}

with test_tabs

test "README.md's first flight fills A First Ring" {
  set_time_limit(2m)
  tab = open_page(address: "/?order=first_ring&launch=pearl_25_70_0")
  send_and_skip(tab)
  expect tab.texts(css(".verdict p")) == ["Order filled", "A rich icy ring with two icy moonlets"]
  expect tally(tab) == ["Ring 302", "Moonlet 1 34", "Moonlet 2 14", "Fallen 5", "Escaped 5"]
}

test "a flight that's sent again keeps its pace but not its pause, and runs on behind the album" {
  tab = open_page()
  for label in ["Send the moon", "Fast", "Pause", "Call it off", "Send the moon"] {
    tab.click(label)
  }

  expect tab.attribute("Fast", "aria-pressed") == "true" and tab.is_visible("Pause")
  tab.press("a")
  expect tab.is_visible(role(:dialog, "Album"))
  expect becomes_true(1s, () => tab.texts(css("[role=timer]")) == ["Day 1 of 7, 05:00"])
}

test "a second moon joins the first one's rocks, and each week gets a portrait" {
  set_time_limit(4m)
  tab = open_page(address: "/?order=free_play&launch=lychee_55_80_15")
  send_and_skip(tab)
  expect tally(tab) == ["Ring 115", "Moonlet 1 163", "Fallen 1", "Escaped 81"]
  expect tab.texts(css(".tally h3")) == ["All 360 rocks"]

  tab.click("Add a second moon")
  wait(2s)
  send_second(tab, "pearl_100_140_0")
  tab.click("Pause")
  expect tab.texts(role(:timer)) == ["Day 1 of 7, 00:00"]
  expect tab.texts(css(".tally h3")) == ["All 720 rocks"]
  expect tally(tab) == ["Ring 115", "Moonlet 1 360", "Moonlet 2 163", "Fallen 1", "Escaped 81"]
  expect tab.texts(css(".tally li small")).join(" ") == "115 0 0 360 163 0 1 0 81 0"
  expect tab.texts(css(".sent p")) == [
    "First: Lychee, passing at 55,000 km. 8.0 km/s, 1.5 turns a day forward.",
    "Second: Pearl, passing at 100,000 km. 14.0 km/s, no spin.",
    "The second moon didn't have to wait.",
  ]

  skip(tab)
  expect tally(tab).last() == "Escaped 441"
  expect tab.name_of(css(".tally li:last-child .bar"))
    == "351 ice, 90 clay. 81 from the first moon, 360 from the second."
  expect tab.texts(css(".desk footer button")) == ["Start over", "Aim the second moon again"]
  expect buttons_fit_when_resized(tab)

  wait(1s)
  tab.reload()
  tab.click("Album")
  expect tab.texts(css(".album li small")) == ["Free Play", "Lychee, then Pearl", "Free Play"]
  tab.click(css(".album li:first-child button"))
  tab.click("Use this launch")
  expect tab.is_checked("Lychee") and tab.value("Closest pass") == "55"
  reach_second_moon(tab)
  expect tab.is_checked("Pearl")
  expect tab.texts(css(".reading")) == ["100,000 km", "14.0 km/s", "No spin", "No delay"]
}

test "starting over, or changing the order, empties the sky and brings back the first launch" {
  set_time_limit(3m)
  tab = open_page(address: "/?order=free_play&launch=lychee_100_90_-8")
  reach_second_moon(tab)

  // Some of these rocks fall, and their flashes have to go with them.
  send_second(tab, "pearl_5_70_0")
  tab.click("Skip to the end")
  wait(500ms)
  expect not tally(tab).has("Fallen 0")
  tab.click(each("Start over", role(:tab, "The Keepsake")))
  expect tab.is_checked("Lychee") and tab.value("Closest pass") == "100"

  tab.click("Send the moon")
  wait(500ms)
  expect tally(tab) == ["Ring 0", "Moonlet 1 360", "Fallen 0", "Escaped 0"]
  expect album_size(tab) == 1
}

test "a one-moon order offers no second moon" {
  set_time_limit(2m)
  tab = open_page(address: "/?order=first_ring&launch=pearl_25_70_0")
  send_and_skip(tab)
  expect tab.texts(css(".outcome")) == ["Order filled"]
  expect tab.texts(css(".desk footer button")) == ["Try again", "Next order"]
}

test "a moon that's delayed 24 hours starts in the sky that was shown, and gets a whole week" {
  set_time_limit(4m)
  tab = open_page(address: "/?order=free_play&launch=pearl_25_70_0")
  reach_second_moon(tab)
  tab.type("Delay", "24")
  expect counts_line(tab) == "301 in the ring, 49 in moonlets, 5 fallen, 5 escaped"

  send_second(tab, "apricot_25_70_0_24h")
  tab.click("Pause")
  expect tab.texts(role(:timer)) == ["Day 1 of 7, 00:00"] and counts_line(tab) == ""
  expect tally(tab)
    == ["Ring 301", "Moonlet 1 360", "Moonlet 2 34", "Moonlet 3 15", "Fallen 5", "Escaped 5"]
  expect tab.texts(css(".sent p")) == [
    "First: Pearl, passing at 25,000 km. 7.0 km/s, no spin.",
    "Second: Apricot, passing at 25,000 km. 7.0 km/s, no spin. Delayed 24 hours.",
    "The second moon didn't have to wait.",
  ]

  skip(tab)
  expect tab.texts(css(".tally b")) == ["458", "64", "50", "35", "35", "67", "11"]
}

// These have what the page says of a wait. How long a wait lasts is in rules/interlude.tests.
test "the page says how long a second moon waited, and a try that's called off changes nothing" {
  set_time_limit(3m)
  (code, waited) = each(("lychee_44_86_-12", "1 hour"), ("bonbon_78_81_4", "2 hours"))
  tab = open_page(address: "/?order=free_play&launch={code}")
  reach_second_moon(tab)
  sky = tab.name_of(css("#sky")).cut('.').1 else ""
  for _ in 0..2 {
    tab.click("Send the second moon")
    expect tab.texts(role(:timer)) == ["Day 1 of 7, 00:00"]
    expect tab.texts(css(".verdict p"))
      == ["The second moon waited {waited} for its start to clear."]
    wait(1s)
    tab.click("Call it off")
    expect tab.name_of(css("#sky")).ends_with(sky) and sky.starts_with(" The first moon left")
  }
}

test "a moon whose delay ends with rocks in its way still waits, and the page tells the two apart" {
  set_time_limit(3m)
  tab = open_page(address: "/?order=free_play&launch=bonbon_78_81_4")
  reach_second_moon(tab)
  send_second(tab, "pearl_100_140_0_1h")
  expect tab.texts(css(".sent p"))[1..] == [
    "Second: Pearl, passing at 100,000 km. 14.0 km/s, no spin. Delayed 1 hour.",
    "The second moon waited 1 hour for its start to clear.",
  ]
}

test "a wait is told over the sky for the second week's first day, and stays on the desk" {
  set_time_limit(3m)
  waited = "The second moon waited 2 hours for its start to clear."
  tab = open_page(address: "/?launch=bonbon_78_81_4&second=pearl_100_140_0")
  reach_second_moon(tab)
  tab.click("Send the second moon")
  expect becomes_true(15s, () => tab.texts(role(:timer)) == ["Day 1 of 7, 23:00"])
  expect tab.texts(css(".verdict p")) == [waited]
  expect becomes_true(1s, () => tab.texts(role(:timer)) == ["Day 2 of 7, 00:00"])
  expect tab.count(css(".verdict p")) == 0
  skip(tab)
  expect tab.texts(css(".sent p"))[2..] == [waited]
}
