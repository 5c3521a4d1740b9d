import test_tabs { BrowserTab, becomes_true, css, role, wait }
import ./helpers { open_page, plan, reach_second_moon, send_and_skip, skip, tab_to, tally }
import ./rules/flight { Flight }
import ./rules/launch { Launch }

with test_tabs

test "a distant pass leaves one moonlet with all the rocks" {
  set_time_limit(2m)
  tab = open_page()
  plan(tab, "Lychee", 100, 90, -8)
  send_and_skip(tab)
  expect tally(tab) == ["Ring 0", "Moonlet 1 360", "Fallen 0", "Escaped 0"]
  expect tab.is_visible(role(:img, "270 ice, 90 iron"))
}

test "the tally matches the rules' own flight, however it was paused and paced" {
  set_time_limit(2m)
  expected = Flight.finished(Launch { moon: :gobstopper, height: 18, speed: 105, spin: 8 }).census()
  tab = open_page()
  plan(tab, "Gobstopper", 18, 105, 8)
  tab.click("Send the moon")
  for pace in ["Slow", "Fast", "Normal"] {
    tab.click(pace)
    wait(1s)
    tab.click("Pause")
    tab.click("Resume")
  }

  skip(tab)
  var rows: List<Text> = ["Ring {expected.ring.total()}"]
  for i, size in expected.moonlets.values().map(mix => mix.total()).sorted().reversed() {
    rows.push("Moonlet {i + 1} {size}")
  }

  expect tally(tab)
    == rows + ["Fallen {expected.fallen.total()}", "Escaped {expected.escaped.total()}"]
  expect tab.texts(css(".tally b")).sum(count => count.to_int() else 0) == 360
}

test "a paused flight stands still, and one that's called off starts afresh" {
  tab = open_page()
  tab.click("Send the moon")
  expect becomes_true(3s, () => tab.texts(role(:timer)) == ["Day 1 of 7, 03:00"])
  tab.click("Pause")
  wait(3s)
  expect tab.texts(role(:timer)) == ["Day 1 of 7, 03:00"]

  tab.click("Skip to the end")
  wait(300ms)
  tab.click("Call it off")
  tab.click("Send the moon")
  expect tab.texts(role(:timer)) == ["Day 1 of 7, 00:00"]
  expect tally(tab) == ["Ring 0", "Moonlet 1 360", "Fallen 0", "Escaped 0"]
  wait(1200ms)
  expect tab.texts(role(:timer)) == ["Day 1 of 7, 02:00"]
}

test "the page fits a phone, with the sky and the main button both in view" {
  tab = open_page()
  tab.resize(360, 740)
  expect not tab.overflows_horizontally(css("html"))
  tab.type("Spin", "5")
  for target in [css("#sky"), css("#main-move")] {
    box = tab.bounding_box(target)
    expect box.y >= 0.0 and box.y + box.height <= 740.0
  }

  tab.click("Send the moon")
  expect not tab.overflows_horizontally(css("html"))
}

// Whether the target is wholly on a phone's first screen, and clear of the buttons at its foot.
fn is_in_view(tab: BrowserTab, target: Str) -> Bool {
  fold = tab.bounding_box(css(".desk footer")).y
  boxes = tab.bounding_boxes(target)
  not boxes.is_empty()
    and fold < 700.0
    and boxes.all(
      box => box.x >= 0.0
        and box.x + box.width <= 390.0
        and box.y >= 0.0
        and box.y + box.height <= fold
    )
}

const first_screen = css("[role=tab], #sky, .wishes li, .moons label, [aria-label='Closest pass']")

test "a phone shows all the orders, the moons and a slider without scrolling, for every order" {
  set_time_limit(2m)
  tab = open_page()
  tab.resize(390, 700)
  tabs = tab.bounding_boxes(css("[role=tab]"))
  expect tabs.size == 13 and tabs.all(box => box.width >= 44.0 and box.height >= 36.0)
  for number in 1..=13 {
    tab.click(css("[role=tab]:nth-child({number})"))
    expect is_in_view(tab, first_screen) and not tab.overflows_horizontally(css("html"))
  }
}

test "a phone shows a second moon's controls, and its portrait's small print in large" {
  set_time_limit(3m)
  tab = open_page(
    address: "/?order=silver_and_gold&launch=lychee_100_90_-8&second=pearl_100_140_15"
  )
  tab.resize(390, 700)
  reach_second_moon(tab)
  expect is_in_view(tab, first_screen)

  tab.click("Send the second moon")
  expect not tab.overflows_horizontally(css("html"))
  skip(tab)
  tab.click("See the portrait")
  expect tab.texts(css(".plate p")) == [
    "0 in the ring, 361 in moonlets, 0 fallen, 359 escaped",
    "First: Lychee, passing at 100,000 km. 9.0 km/s, 0.8 turns a day backward.",
    "Second: Pearl, passing at 100,000 km. 14.0 km/s, 1.5 turns a day forward.",
  ]

  for box in tab.bounding_boxes(css(".plate p, .actions button")) {
    expect box.height >= 20.0 and box.x + box.width <= 390.0 and box.y + box.height <= 700.0
  }

  // The last try's figures are on the card now.
  tab.click("Close the portrait")
  tab.click("Aim the second moon again")
  expect tab.texts(css(".wishes b")) == ["0", "0%", "0%"] and is_in_view(tab, first_screen)
}

test "the keyboard can find out what a moonlet is made of" {
  set_time_limit(2m)
  tab = open_page()
  tab.click("Send the moon")
  tab.click("Pause")
  expect tab_to(tab, role(:img, "270 ice, 90 clay"))
  expect becomes_true(1s, () => tab.texts(role(:tooltip)) == ["270 ice, 90 clay"])
}

// An order's stamp is left out, since its card gives the same title.
const for_the_pointer = ":is(button:not([role=tab]), [data-tip]:not(.stamp), .grab)"

// How many of those Tab stops at, on its way from the first control to the last.
fn stops(tab: BrowserTab) -> Int {
  var found = 0
  tab.focus(css("[role=tab][aria-selected=true]"))
  while not tab.is_focused(css("#main-move")) {
    tab.press("tab")
    found += tab.count(css("{for_the_pointer}:focus"))
  }

  found
}

test "Tab reaches all that the pointer can press, drag or get a tip from, in every phase" {
  set_time_limit(3m)
  tab = open_page()
  expect stops(tab) == tab.count(css(for_the_pointer))
  tab.click("Send the moon")
  tab.click("Pause")
  expect stops(tab) == tab.count(css(for_the_pointer))
  skip(tab)
  expect stops(tab) == tab.count(css(for_the_pointer))
}

test "the keyboard reaches everything for a second moon too, and R aims it again" {
  set_time_limit(3m)
  tab = open_page(address: "/?launch=pearl_100_140_0")
  send_and_skip(tab)
  expect stops(tab) == tab.count(css(for_the_pointer))
  tab.press("enter")
  expect stops(tab) == tab.count(css(for_the_pointer)) and tab.is_focused("Send the second moon")
  tab.press("s")
  tab.press("p")
  expect stops(tab) == tab.count(css(for_the_pointer)) and tally(tab).last() == "Escaped 360"
  tab.press("r")
  expect tab.is_visible("Send the second moon")
}

test "clicking at random never breaks a second moon's flight" {
  set_time_limit(4m)
  tab = open_page(address: "/?order=shepherd&launch=pearl_100_140_0")
  reach_second_moon(tab)
  tab.click("Send the second moon")
  tab.set_frame_rate(2)
  tab.run_random_steps(30)
}

test "clicking at random never breaks the page" {
  set_time_limit(3m)
  tab = open_page()
  tab.set_frame_rate(2)
  tab.run_random_steps(60)
}

// Whether the sky and its counts are in view, and the target is between them and the buttons.
fn is_below_the_sky(tab: BrowserTab, target: Str) -> Bool {
  counts = tab.bounding_box(css(".counts"))
  is_in_view(tab, css("#sky, .counts"))
    and not counts.overlaps(tab.bounding_box(css("#sky")))
    and is_in_view(tab, target)
    and tab.bounding_box(target).y >= counts.y + counts.height
}

test "on a phone, scrolling and Tab reach the delay, and its arrow keys move it by an hour" {
  set_time_limit(3m)
  tab = open_page(address: "/?order={each("silver_and_gold", "free_play")}&launch=pearl_25_70_0")
  tab.resize(390, 700)
  reach_second_moon(tab)
  expect is_in_view(tab, first_screen) and not tab.overflows_horizontally(css("html"))
  tab.scroll_by(css(".moons"), 0.0, 700.0)
  expect is_below_the_sky(tab, css("[aria-label=Delay]"))

  tab.scroll_by(css(".moons"), 0.0, -700.0)
  tab.focus("Closest pass")
  for label in ["Speed", "Spin", "Delay"] {
    tab.press("tab")
    expect tab.is_focused(label) and is_below_the_sky(tab, css("input:focus"))
  }

  for (key, reading) in [("right", "1 hour"), ("up", "2 hours"), ("left", "1 hour")] {
    tab.press(key)
    expect tab.texts(css(".reading")).last() == reading
  }

  for (end, arrow, reading) in [("end", "right", "24 hours"), ("home", "left", "No delay")] {
    tab.press(end)
    tab.press(arrow)
    expect tab.texts(css(".reading")).last() == reading
  }

  tab.resize(700, 390)
  expect not tab.bounding_box(css(".counts")).overlaps(tab.bounding_box(css("#sky")))
}
