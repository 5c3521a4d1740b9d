import test_tabs { BrowserTab, becomes_true, css, role, wait }
import ../helpers {
  album_size, buttons_fit_when_resized, delay_reading, open_page, plan, reach_second_moon,
  send_and_skip, send_second, skip, tally,
}
import ../rules/flight { Flight }

with test_tabs

test "an order is filled by its hint's launch, and stays filled after a reload" {
  set_time_limit(2m)
  census = Flight.finished(Order.ice_and_ink.example()).census()
  moonlet = census.moonlets.values()[0]
  tab = open_page()
  tab.click(role(:tab, "Ice and Ink"))
  expect tab.texts(css(".wanted")) == [
    "A ring of at least 80 rocks",
    "A ring that's at least 80% ice",
    "Exactly 1 moonlet",
    "A moonlet that's at least 50% iron",
  ]

  tab.click("Hint")
  tab.click("Set it up for me")
  send_and_skip(tab)
  expect tab.texts(css(".verdict p")) == ["Order filled", "An icy ring with one dark moonlet"]
  expect tab.count(role(:img, "Met")) == 4
  expect tab.texts(css(".wishes b")) == [
    "{census.ring.total()}",
    "{100 * census.ring.ice / census.ring.total()}%",
    "1",
    "{100 * moonlet.iron / moonlet.total()}%",
  ]

  tab.click("Next order")
  expect tab.texts(css("h2")) == ["Shooting Stars"] and tab.count(css(".wishes b")) == 0
  tab.reload()
  expect tab.is_visible(role(:tab, "Ice and Ink, filled")) and tab.count(css(".stamp.filled")) == 1
}

test "a miss says what was wrong, and keeps its figures and settings for the next try" {
  set_time_limit(2m)
  tab = open_page()
  tab.click(role(:tab, "The Keepsake"))
  plan(tab, "Lychee", 100, 90, -8)
  send_and_skip(tab)
  expect tab.texts(css(".verdict p")) == ["Not yet: 2 of 3 met", "One icy moonlet and no ring"]

  tab.click("Try again")
  expect tab.texts(css(".wishes b")) == ["0", "360", "0"]
  expect tab.texts(css(".missed .wanted")) == ["A ring of at least 40 rocks"]
  expect tab.value("Closest pass") == "100" and tab.is_checked("Lychee")
  expect tab.count(css(".stamp.filled")) == 0
}

test "a try counts only for its own order, and its figures last until a reload" {
  set_time_limit(2m)
  tab = open_page(address: "/?order=keepsake&launch=pearl_25_70_0")
  send_and_skip(tab)
  expect tab.texts(css(".outcome")) == ["Not yet: 2 of 3 met"]

  // That sky would have filled this one.
  tab.click(role(:tab, "A First Ring"))
  expect tab.count(css(".wishes b, .stamp.filled")) == 0

  tab.click(role(:tab, "The Keepsake"))
  expect tab.texts(css(".wishes b")) == ["302", "34", "10"]
  expect tab.is_visible("Figures are from your last try")
  tab.reload()
  expect tab.texts(css("h2")) == ["The Keepsake"] and tab.count(css(".wishes b")) == 0
  expect not tab.is_visible("Figures are from your last try")
}

test "changing the order in mid-flight calls the flight off, and fills nothing" {
  set_time_limit(2m)
  tab = open_page()
  plan(tab, "Pearl", 25, 70, 0)
  tab.click("Send the moon")
  tab.click(role(:tab, "A First Ring"))
  expect tab.is_visible(role(:timer))

  tab.click("Skip to the end")
  wait(1s)
  expect tab.is_visible(role(:timer)) and tab.count(role(:img, "Met")) == 1
  tab.click(role(:tab, "Free play"))
  wait(3s)
  expect tab.is_visible("Send the moon") and tab.count(css(".stamp.filled")) == 0
}

test "a double click sends the moon, and doesn't go on to skip its flight" {
  tab = open_page()
  tab.double_click("Send the moon")
  wait(700ms)
  expect tab.texts(role(:timer)) == ["Day 1 of 7, 01:00"]
}

test "each order's card lists just what README.md says that it asks for" {
  tab = open_page()
  cards: List<(Str, List<Text>)> = [
    ("A First Ring", ["A ring of at least 230 rocks"]),
    (
      "The Keepsake",
      [
        "A ring of at least 40 rocks",
        "A moonlet of at least 250 rocks",
        "At most 10 rocks fallen or escaped",
      ],
    ),
    ("A String of Beads", ["At least 5 moonlets"]),
    (
      "Ice and Ink",
      [
        "A ring of at least 80 rocks",
        "A ring that's at least 80% ice",
        "Exactly 1 moonlet",
        "A moonlet that's at least 50% iron",
      ],
    ),
    (
      "Shooting Stars",
      ["At least 150 rocks fallen", "A ring of at least 100 rocks", "At most 10 rocks escaped"],
    ),
    ("The Gold Band", ["A ring of at least 80 rocks", "A ring that's at least 85% sulfur"]),
    (
      "Passing Stranger",
      [
        "A ring of at least 60 rocks",
        "A ring that's at least 95% ice",
        "At least 250 rocks escaped",
        "No moonlets",
      ],
    ),
    (
      "A Bit of Everything",
      ["A ring of at least 200 rocks", "At least 10% of each material in it"],
    ),
    (
      "Salt and Pepper",
      [
        "A ring of at least 120 rocks",
        "A moonlet that's at least 80% ice",
        "A moonlet that's at least 50% iron",
      ],
    ),
    (
      "Silver and Gold",
      [
        "A ring of at least 400 rocks",
        "A ring that's at least 25% ice",
        "A ring that's at least 25% sulfur",
      ],
    ),
    ("The Shepherd", ["A ring of at least 300 rocks", "A moonlet of at least 350 rocks"]),
    (
      "The Marble",
      ["A ring of at least 40 rocks", "A moonlet with at least 200 rocks from each moon"],
    ),
    ("Free play", []),
  ]

  expect cards.size == Order.all.size
  for (title, wishes) in cards {
    tab.click(role(:tab, title))
    expect tab.texts(css(".wanted")) == wishes
  }
}

test "a filled order stays filled after a miss, and with its portrait deleted" {
  set_time_limit(3m)
  tab = open_page(address: "/?order=first_ring&launch={Order.first_ring.example().code()}")
  send_and_skip(tab)
  tab.click("See the portrait")
  tab.click("Delete")
  tab.click("Try again")
  plan(tab, "Lychee", 100, 90, -8)
  send_and_skip(tab)
  expect tab.texts(css(".outcome")) == ["Not yet: 0 of 1 met"]

  wait(1s)
  tab.reload()
  expect tab.is_visible(role(:tab, "A First Ring, filled"))
  tab.click("Album")
  expect tab.texts(css(".album li small")) == ["A First Ring"]
}

test "two tabs that fill orders at the same time keep both, and both portraits" {
  set_time_limit(3m)
  tabs = [Order.first_ring, :beads].map(
    order => open_page(address: "/?order={order.name}&launch={order.example().code()}")
  )
  for tab in tabs { tab.click("Send the moon") }
  for tab in tabs { tab.press_in("Skip to the end", "enter") }
  expect becomes_true(5s, () => tabs.all(tab => tab.texts(css(".outcome")) == ["Order filled"]))

  wait(1s)
  for tab in tabs {
    tab.reload()
    expect tab.count(css(".stamp.filled")) == 2
    tab.click("Album")
    expect tab.texts(css(".album li small")).sorted()
      == ["A First Ring · filled", "A String of Beads · filled"]
  }
}

// A browser that's killed can lose the last minute of its local storage, but keeps its records.
test "an order stays filled if the browser is killed just afterward" {
  set_time_limit(2m)
  tab = open_page(address: "/?order=beads&launch={Order.beads.example().code()}")
  send_and_skip(tab)
  wait(1s)
  tab.store(:local, "progress", none, is_heard: false)
  tab.reload()
  expect becomes_true(1s, () => tab.count(css(".stamp.filled")) == 1)
  expect tab.is_visible(role(:tab, "A String of Beads, filled"))
}

fn earnings(tab: BrowserTab) -> (List<Text>, List<Text>) {
  wait(500ms)
  tab.click("Album")
  portraits = tab.texts(css(".album li"))
  tab.click("Close the album")
  (tab.texts(css(".orders .sr-only")).filter(name => name.ends_with("filled")), portraits)
}

// Local storage has no lock and is written late, so a crash or another tab can put back any text
// that it had before.
test "nothing that the player has earned is lost if local storage goes back to an earlier state" {
  set_time_limit(3m)
  tab = open_page()
  var states: List<Map<Text, Text?>> = []
  for order in [Order.keepsake, :stranger] {
    states.push(Map.of(tab.stored_keys(:local), key => (key, tab.stored(:local, key))))
    tab.visit("/?order={order.name}&launch={order.example().code()}")
    send_and_skip(tab)
  }

  // With its portrait gone, only its mark can say that the second order was filled.
  tab.click("See the portrait")
  tab.click("Delete")
  earned = earnings(tab)
  expect earned.0.size == 2 and earned.1.size == 1

  for state in states.reversed() {
    for key in tab.stored_keys(:local) { tab.store(:local, key, state.get(key) else none) }

    expect earnings(tab) == earned
    tab.reload()
    expect earnings(tab) == earned
  }
}

test "orders that an earlier version marked are still filled" {
  tab = open_page()
  tab.store(:local, "progress", `{"filled":["meteors"]}`)
  tab.reload()
  expect tab.is_visible(role(:tab, "Shooting Stars, filled"))
}

test "a two-moon order isn't judged after its first week, or in the middle of its second" {
  set_time_limit(3m)

  // An earlier flight's portrait mustn't be offered as this one's.
  tab = open_page(address: "/?order=free_play&launch=pearl_100_140_0")
  send_and_skip(tab)
  tab.click(role(:tab, "The Shepherd"))
  plan(tab, "Pearl", 25, 70, 0)
  send_and_skip(tab)
  expect tally(tab) == ["Ring 302", "Moonlet 1 34", "Moonlet 2 14", "Fallen 5", "Escaped 5"]
  expect tab.texts(css(".verdict p"))
    == ["The first week is over. This order is judged after the second."]
  expect tab.count(css(".missed, .see")) == 0 and album_size(tab) == 1

  tab.click("Add a second moon")
  expect tab.count(css(".wishes b")) == 0
  send_second(tab, "apricot_100_70_-10")
  tab.click("Pause")
  expect tab.texts(css(".wishes b")) == ["302", "360"]
  expect tab.count(css(".stamp.filled, .outcome")) == 0

  tab.click("Start over")
  wait(1s)
  expect tab.count(css(".stamp.filled")) == 0 and album_size(tab) == 1
}

test "a hint sets up both launches, and fills the last order for a player who had the old nine" {
  set_time_limit(4m)
  tab = open_page()
  old_nine = `"first_ring","keepsake","beads","ice_and_ink","meteors","gold_band","stranger",`
    + `"rainbow","salt_and_pepper"`
  tab.store(:local, "progress", `{"filled":[` + old_nine + "]}")
  tab.reload()
  expect tab.texts(css(".orders .sr-only")).filter(name => not name.ends_with("filled"))
    == ["Silver and Gold", "The Shepherd", "The Marble"]

  for name in ["silver_and_gold", "shepherd"] {
    tab.store_file("filled/{name}", "\"{name}\"".bytes)
  }

  tab.click(role(:tab, "The Marble"))
  tab.click("Hint")
  tab.click("Set up both moons for me")
  reach_second_moon(tab)
  expect tab.is_checked("Lychee") and tab.value("Closest pass") == "73"
  tab.click("Send the second moon")
  expect buttons_fit_when_resized(tab)
  skip(tab)
  expect tab.texts(css(".outcome")) == ["Order filled. That's all twelve!"]
  expect tab.texts(css(".desk footer button")) == ["Start over", "Aim again", "Next order"]
  expect buttons_fit_when_resized(tab)

  wait(1s)
  tab.reload()
  expect tab.count(css(".stamp.filled")) == 12
  tab.click("Album")
  expect tab.texts(css(".album li small")) == ["The Marble · filled", "Pearl, then Lychee"]
}

test "with all twelve filled, the next order is free play, with the launch still in the controls" {
  set_time_limit(2m)
  tab = open_page(address: "/?order=first_ring&launch=pearl_25_70_0")
  for order in commissions {
    tab.store_file("filled/{order.name}", "\"{order.name}\"".bytes)
  }

  send_and_skip(tab)
  expect tab.texts(css(".outcome")) == ["Order filled. That's all twelve!"]
  tab.click("Next order")
  expect tab.texts(css("h2")) == ["Free Play"]
  expect tab.texts(css(".reading")) == ["25,000 km", "7.0 km/s", "No spin"]
}

test "a hint for the second moon keeps the sky only if the hint's first launch left it" {
  set_time_limit(3m)
  tab = open_page(address: "/?order=shepherd&launch=pearl_100_140_0")
  reach_second_moon(tab)
  tab.click("Hint")
  tab.click("Start over, and set up both moons")
  expect tab.value("Closest pass") == "25"

  reach_second_moon(tab)
  plan(tab, "Bonbon", 50, 90, 3)
  tab.click("Hint")
  tab.click("Set up both moons for me")
  expect tab.is_visible("Send the second moon") and tab.is_checked("Apricot")
  expect tab.texts(css(".reading"))
    == ["100,000 km", "7.0 km/s", "1.0 turns a day backward", "No delay"]
}

// Each row of the tally, as its rocks from the first moon and from the second.
fn origins(tab: BrowserTab) -> List<Text> {
  tab.texts(css(".tally li small")).chunks(2).map(pair => pair.join("+"))
}

test "a delay of 3 hours fills The Marble, once the second week is over" {
  set_time_limit(4m)
  tab = open_page(address: "/?order=marble&launch=pearl_94_70_-13")
  reach_second_moon(tab)
  send_second(tab, "lychee_73_78_13_3h")
  expect tab.count(css(".stamp.filled, .outcome")) == 0
  skip(tab)
  expect tab.texts(css(".outcome")) == ["Order filled"] and tab.count(css(".stamp.filled")) == 1
  expect tally(tab) == ["Ring 125", "Moonlet 1 565", "Fallen 6", "Escaped 24"]
  expect origins(tab)[1] == "320+245"
  expect tab.texts(css(".sent p"))[1].ends_with("1.3 turns a day forward. Delayed 3 hours.")
  expect tab.count(css(".desk footer button")) == 3 and buttons_fit_when_resized(tab)

  tab.click("Aim again")
  expect delay_reading(tab) == "3 hours"
}

test "a delay of 8 hours misses The Marble, and stays until the hint is taken" {
  set_time_limit(4m)
  tab = open_page(address: "/?order=marble&launch=pearl_94_70_-13")
  reach_second_moon(tab)
  send_second(tab, "lychee_73_78_13_8h")
  skip(tab)
  expect tab.texts(css(".outcome")) == ["Not yet: 1 of 2 met"]
  expect tally(tab) == ["Ring 109", "Moonlet 1 324", "Moonlet 2 241", "Fallen 0", "Escaped 46"]
  expect origins(tab)[1..3] == ["324+0", "0+241"] and tab.count(css(".stamp.filled")) == 0

  tab.click("Aim the second moon again")
  expect delay_reading(tab) == "8 hours"
  tab.click("Hint")
  tab.click("Set up both moons for me")
  expect delay_reading(tab) == "No delay"
}
