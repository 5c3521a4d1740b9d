import test_tabs { css, role }
import ../helpers {
  counts_line, delay_reading, open_page, plan, reach_second_moon, send_second, skip,
}

with test_tabs

test "the controls say what has been chosen" {
  tab = open_page()
  plan(tab, "Gobstopper", 25, 104, -7)
  expect tab.texts(css(".reading")) == ["25,000 km", "10.4 km/s", "0.7 turns a day backward"]
  expect tab.texts(css(".layers li")) == ["130 ice", "110 sulfur", "80 clay", "40 iron"]
}

test "a second moon's controls begin as a copy of the first's" {
  set_time_limit(2m)
  tab = open_page(address: "/?launch=apricot_100_113_0")
  reach_second_moon(tab)
  expect tab.is_checked("Apricot")
  expect tab.texts(css(".reading")) == ["100,000 km", "11.3 km/s", "No spin", "No delay"]
  expect counts_line(tab) == "0 in the ring, 0 in moonlets, 0 fallen, 360 escaped"
}

test "only a second moon has a delay, and looking ahead doesn't change how it ends with none" {
  set_time_limit(4m)
  tab = open_page(address: "/?order=free_play&launch=pearl_25_70_0")
  expect tab.texts(css(".slider b")) == ["Closest pass", "Speed", "Spin"] and counts_line(tab) == ""
  reach_second_moon(tab)
  expect tab.texts(css(".slider b")) == ["Closest pass", "Speed", "Spin", "Delay"]
  expect delay_reading(tab) == "No delay"
  expect counts_line(tab) == "302 in the ring, 48 in moonlets, 5 fallen, 5 escaped"

  // Looking ahead changes nothing.
  for (hours, reading) in [(1, "1 hour"), (24, "24 hours"), (2, "2 hours"), (0, "No delay")] {
    tab.type("Delay", "{hours}")
    expect delay_reading(tab) == reading and tab.attribute("Delay", "aria-valuetext") == reading
  }

  expect counts_line(tab) == "302 in the ring, 48 in moonlets, 5 fallen, 5 escaped"
  send_second(tab, "apricot_25_70_0")
  skip(tab)
  expect tab.texts(css(".tally b")) == ["486", "35", "28", "24", "22", "21", "61", "43"]
  expect tab.texts(css(".sent p"))[1] == "Second: Apricot, passing at 25,000 km. 7.0 km/s, no spin."
}

test "the delay outlasts the other controls, free play's hint, starting over and another order" {
  set_time_limit(4m)
  tab = open_page(address: "/?order=free_play&launch=pearl_25_70_0")
  reach_second_moon(tab)
  tab.type("Delay", "24")
  tab.click("Bonbon")
  tab.type("Spin", "4")
  tab.click("Hint")
  tab.click("Set it up for me")
  expect tab.is_checked("Gobstopper") and delay_reading(tab) == "24 hours"

  // None of the hours that were worked out for the last sky may be used for the next.
  tab.click("Start over")
  tab.click(role(:tab, "The Shepherd"))
  tab.type("Closest pass", "100")
  tab.type("Speed", "140")
  reach_second_moon(tab)
  expect delay_reading(tab) == "24 hours"
  expect counts_line(tab) == "0 in the ring, 0 in moonlets, 0 fallen, 360 escaped"

  tab.click("Hint")
  tab.click("Start over, and set up both moons")
  reach_second_moon(tab)
  expect delay_reading(tab) == "No delay"
}
