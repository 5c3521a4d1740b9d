import test_tabs { BrowserTab, css, role, wait }
import ./helpers {
  album_size, delay_reading, fly_both_weeks, open_page, plan, reach_second_moon, send_and_skip,
  send_second, skip, tally,
}

with test_tabs

// Opens the portrait and copies its link, and returns what follows the question mark.
fn copied_query(tab: BrowserTab) -> Text {
  tab.click("See the portrait")
  tab.click("Copy link")
  (tab.copied() else "").cut('?').1 else ""
}

test "a copied link sets up the same flight" {
  set_time_limit(2m)
  tab = open_page()
  tab.click(role(:tab, "Passing Stranger"))
  plan(tab, "Lychee", 48, 137, -3)
  send_and_skip(tab)
  first = tally(tab)
  query = copied_query(tab)
  expect query == "order=stranger&launch=lychee_48_137_-3"

  tab.visit("/?{query}")
  expect tab.texts(css("h2")) == ["Passing Stranger"]
  send_and_skip(tab)
  expect tally(tab) == first
}

test "a damaged link says so, and leaves the page usable" {
  tab = open_page(address: "/?order=beads&launch={each("pearl_900_80_0", "pearl_25_80_0_3h")}")
  expect tab.is_visible("That link is damaged, so its launch couldn't be set up.")
  expect tab.texts(css("h2")) == ["A First Ring"] and tab.value("Closest pass") == "60"
}

test "a link whose order is damaged says so, and still sets up its launch" {
  tab = open_page(address: "/?order=bead&launch=pearl_25_70_0")
  expect tab.is_visible("That link's order is damaged, so its launch is set up in free play.")
  expect tab.texts(css("h2")) == ["Free Play"] and tab.value("Closest pass") == "25"
}

// Its numbers are short, so that losing a character never leaves another good link.
const whole = "order=beads&launch=pearl_5_70_0"

test "a link that's cut short or has lost a character says so, and a whole one doesn't" {
  set_time_limit(5m)
  tab = open_page(address: "/?{whole}")
  expect not tab.has_text(css("body"), "damaged") and tab.texts(css("h2")) == ["A String of Beads"]

  var unnoticed = List<Text>()
  for at in "order=".size..whole.size {
    for damaged in ["{whole[..at]}", whole[..at] + whole[at + 1..]] {
      tab.visit("/?{damaged}")
      if not tab.has_text(css("body"), "damaged") { unnoticed.push(damaged) }
    }
  }

  expect unnoticed == []
}

test "an address that has no link in it, or only a launch, isn't called damaged" {
  tab = open_page(
    address: each("/", "/?from=a_friend", "/?launch=pearl_25_70_0", "/?launch=pearl_25_70_0&s=20&")
  )
  expect not tab.has_text(css("body"), "damaged")
}

test "the same two launches give the same result, whatever was tried before, and from a link" {
  set_time_limit(8m)
  tab = open_page(address: "/?order=free_play&launch=pearl_25_70_0")
  reach_second_moon(tab)
  var results = List<List<Text>>()
  for code in ["apricot_25_70_0", "bonbon_5_140_0", "apricot_25_70_0"] {
    if not results.is_empty() { tab.click("Aim the second moon again") }
    wait(1s * results.size)
    send_second(tab, code)
    skip(tab)
    results.push(tally(tab))
  }

  expect results[2] == results[0] and results[1] != results[0]
  query = copied_query(tab)
  expect query == "order=free_play&launch=pearl_25_70_0&second=apricot_25_70_0"

  tab.visit("/?{query}")
  fly_both_weeks(tab)
  expect tally(tab) == results[0] and album_size(tab) == 3
}

test "a link may give a delay of 0 hours, which a copied link leaves out" {
  set_time_limit(3m)
  tab = open_page(address: "/?launch=pearl_100_140_0&second=lychee_55_80_15_0h")
  expect not tab.has_text(css("body"), "damaged")
  reach_second_moon(tab)
  expect delay_reading(tab) == "No delay"
  tab.click("Send the second moon")
  skip(tab)
  expect tally(tab) == ["Ring 115", "Moonlet 1 163", "Fallen 1", "Escaped 441"]
  expect copied_query(tab) == "order=free_play&launch=pearl_100_140_0&second=lychee_55_80_15"
}

const second_is_damaged = "That link's second launch is damaged, so only its first is set up."

test "a link whose second launch is damaged says so, and sets up the first for its order" {
  (order, title) = each(("free_play", "Free Play"), ("first_ring", "A First Ring"))
  second = each("apricot_4_70_0", "apricot_25_70_0_25h")
  tab = open_page(address: "/?order={order}&launch=pearl_25_70_0&second={second}")
  expect tab.is_visible(second_is_damaged)
  expect tab.texts(css("h2")) == [title] and tab.value("Closest pass") == "25"
}

test "a link says so wherever its second launch is cut short or has lost a character" {
  set_time_limit(5m)
  first = "/?order=marble&launch=pearl_25_70_0&"
  undelayed = "second=pearl_5_70_0"
  second = undelayed + each("", "_3h")
  tab = open_page(address: first + second)
  expect not tab.has_text(css("body"), "damaged") and tab.texts(css("h2")) == ["The Marble"]

  var unnoticed = List<Text>()
  for at in 0..second.size {
    for damaged in ["{second[..max(1, at)]}", second[..at] + second[at + 1..]] {
      tab.visit(first + damaged)
      if not tab.is_visible(second_is_damaged) { unnoticed.push(damaged) }
    }
  }

  // Cutting off the whole of a delay leaves another good link.
  expect unnoticed.join(" ") == if second == undelayed { "" } else { undelayed }
  tab.visit("/?{second}")
  expect tab.is_visible("That link is damaged, so its launch couldn't be set up.")
}

test "a link with a second launch and a one-moon order opens in free play, and marks no order" {
  set_time_limit(4m)
  tab = open_page(address: "/?order=first_ring&launch=pearl_25_70_0&second=apricot_25_70_0")
  expect tab.is_visible("A First Ring takes one moon, so that link has opened in free play.")
  expect tab.texts(css("h2")) == ["Free Play"]

  reach_second_moon(tab)
  expect tab.is_checked("Apricot")
  tab.click("Send the second moon")
  skip(tab)
  expect tab.texts(css(".outcome")) == ["Another week later"]
  expect tab.count(css(".stamp.filled")) == 0
}

test "each delay gets its own portrait, whose link and whose launch set that delay up again" {
  set_time_limit(8m)
  tab = open_page(address: "/?order=marble&launch=pearl_94_70_-13")
  reach_second_moon(tab)
  for code in ["lychee_73_78_13", "lychee_73_78_13_3h"] {
    tab.press("r")
    send_second(tab, code)
    skip(tab)
  }

  query = copied_query(tab)
  expect query == "order=marble&launch=pearl_94_70_-13&second=lychee_73_78_13_3h"

  wait(1s)
  tab.visit("/?{query}")
  fly_both_weeks(tab)
  expect tally(tab) == ["Ring 125", "Moonlet 1 565", "Fallen 6", "Escaped 24"]
  expect album_size(tab) == 2

  // The older portrait has no delay, and has to undo the one that's in the controls.
  tab.resize(390, 700)
  for (place, ending, delay) in [("last", "forward.", "0"), ("first", "Delayed 3 hours.", "3")] {
    tab.click("Album")
    tab.click(css(".album li:{place}-child button"))
    expect tab.texts(css("#launches p"))[1].ends_with(ending)
    tab.click("Use this launch")
    reach_second_moon(tab)
    expect tab.value("Delay") == delay
  }
}
