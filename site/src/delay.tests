import test_tabs { BrowserTab, css, role }
import ./helpers {
  buttons_fit_when_resized, open_page, reach_second_moon, send_second, skip, tally,
}

with test_tabs

fn delay(tab: BrowserTab) -> Text { tab.texts(css(".reading"))[3] }
fn counts_line(tab: BrowserTab) -> Text { tab.texts(css(".counts")).join("") }

// Each row of the tally, as its rocks from the first moon and from the second.
fn origins(tab: BrowserTab) -> List<Text> {
  tab.texts(css(".tally li small")).chunks(2).map(pair => pair.join("+"))
}

test "only a second moon has a delay, and looking ahead doesn't change how it ends with none" {
  set_time_limit(4m)
  tab = open_page(address: "/?order=free_play&launch=pearl_25_70_0")
  expect tab.texts(css(".slider b")) == ["Closest pass", "Speed", "Spin"] and counts_line(tab) == ""
  reach_second_moon(tab)
  expect tab.texts(css(".slider b")) == ["Closest pass", "Speed", "Spin", "Delay"]
  expect delay(tab) == "No delay"
  expect counts_line(tab) == "302 in the ring, 48 in moonlets, 5 fallen, 5 escaped"

  // Looking ahead changes nothing.
  for (hours, reading) in [(1, "1 hour"), (24, "24 hours"), (2, "2 hours"), (0, "No delay")] {
    tab.type("Delay", "{hours}")
    expect delay(tab) == reading and tab.attribute("Delay", "aria-valuetext") == reading
  }

  expect counts_line(tab) == "302 in the ring, 48 in moonlets, 5 fallen, 5 escaped"
  send_second(tab, "apricot_25_70_0")
  skip(tab)
  expect tab.texts(css(".tally b")) == ["486", "35", "28", "24", "22", "21", "61", "43"]
  expect tab.texts(css(".sent p"))[1] == "Second: Apricot, passing at 25,000 km. 7.0 km/s, no spin."
}

test "a moon that's delayed 24 hours starts in the sky that was shown, and gets a whole week" {
  set_time_limit(4m)
  tab = open_page(address: "/?order=free_play&launch=pearl_25_70_0")
  reach_second_moon(tab)
  tab.type("Delay", "24")
  expect counts_line(tab) == "301 in the ring, 49 in moonlets, 5 fallen, 5 escaped"

  send_second(tab, "apricot_25_70_0_24h")
  tab.click("Pause")
  expect tab.texts(role(:timer)) == ["Day 1 of 7, 00:00"] and counts_line(tab) == ""
  expect tally(tab)
    == ["Ring 301", "Moonlet 1 360", "Moonlet 2 34", "Moonlet 3 15", "Fallen 5", "Escaped 5"]
  expect tab.texts(css(".sent p")) == [
    "First: Pearl, passing at 25,000 km. 7.0 km/s, no spin.",
    "Second: Apricot, passing at 25,000 km. 7.0 km/s, no spin. Delayed 24 hours.",
    "The second moon didn't have to wait.",
  ]

  skip(tab)
  expect tab.texts(css(".tally b")) == ["458", "64", "50", "35", "35", "67", "11"]
}

test "a delay of 3 hours fills The Marble, once the second week is over" {
  set_time_limit(4m)
  tab = open_page(address: "/?order=marble&launch=pearl_94_70_-13")
  reach_second_moon(tab)
  send_second(tab, "lychee_73_78_13_3h")
  expect tab.count(css(".stamp.filled, .outcome")) == 0
  skip(tab)
  expect tab.texts(css(".outcome")) == ["Order filled"] and tab.count(css(".stamp.filled")) == 1
  expect tally(tab) == ["Ring 125", "Moonlet 1 565", "Fallen 6", "Escaped 24"]
  expect origins(tab)[1] == "320+245"
  expect tab.texts(css(".sent p"))[1].ends_with("1.3 turns a day forward. Delayed 3 hours.")
  expect tab.count(css(".desk footer button")) == 3 and buttons_fit_when_resized(tab)

  tab.click("Aim again")
  expect delay(tab) == "3 hours"
}

test "a delay of 8 hours misses The Marble, and stays until the hint is taken" {
  set_time_limit(4m)
  tab = open_page(address: "/?order=marble&launch=pearl_94_70_-13")
  reach_second_moon(tab)
  send_second(tab, "lychee_73_78_13_8h")
  skip(tab)
  expect tab.texts(css(".outcome")) == ["Not yet: 1 of 2 met"]
  expect tally(tab) == ["Ring 109", "Moonlet 1 324", "Moonlet 2 241", "Fallen 0", "Escaped 46"]
  expect origins(tab)[1..3] == ["324+0", "0+241"] and tab.count(css(".stamp.filled")) == 0

  tab.click("Aim the second moon again")
  expect delay(tab) == "8 hours"
  tab.click("Hint")
  tab.click("Set up both moons for me")
  expect delay(tab) == "No delay"
}

test "the delay outlasts the other controls, free play's hint, starting over and another order" {
  set_time_limit(4m)
  tab = open_page(address: "/?order=free_play&launch=pearl_25_70_0")
  reach_second_moon(tab)
  tab.type("Delay", "24")
  tab.click("Bonbon")
  tab.type("Spin", "4")
  tab.click("Hint")
  tab.click("Set it up for me")
  expect tab.is_checked("Gobstopper") and delay(tab) == "24 hours"

  // None of the hours that were worked out for the last sky may be used for the next.
  tab.click("Start over")
  tab.click(role(:tab, "The Shepherd"))
  tab.type("Closest pass", "100")
  tab.type("Speed", "140")
  reach_second_moon(tab)
  expect delay(tab) == "24 hours"
  expect counts_line(tab) == "0 in the ring, 0 in moonlets, 0 fallen, 360 escaped"

  tab.click("Hint")
  tab.click("Start over, and set up both moons")
  reach_second_moon(tab)
  expect delay(tab) == "No delay"
}

test "a moon whose delay ends with rocks in its way still waits, and the page tells the two apart" {
  set_time_limit(3m)
  tab = open_page(address: "/?order=free_play&launch=bonbon_78_81_4")
  reach_second_moon(tab)
  send_second(tab, "pearl_100_140_0_1h")
  expect tab.texts(css(".sent p"))[1..] == [
    "Second: Pearl, passing at 100,000 km. 14.0 km/s, no spin. Delayed 1 hour.",
    "The second moon waited 1 hour for its start to clear.",
  ]
}
