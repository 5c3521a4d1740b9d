import test_tabs { css, role }
import ./helpers { open_page, plan, send_and_skip, tally }

with test_tabs

test "a copied link sets up the same flight" {
  set_time_limit(2m)
  tab = open_page()
  tab.click(role(:tab, "Passing Stranger"))
  plan(tab, "Lychee", 48, 137, -3)
  send_and_skip(tab)
  first = tally(tab)
  tab.click("See the portrait")
  tab.click("Copy link")
  (_, query) = (tab.copied() else "").cut('?')
  expect query == "order=stranger&launch=lychee_48_137_-3"

  tab.visit("/?{query else ""}")
  expect tab.texts(css("h2")) == ["Passing Stranger"]
  send_and_skip(tab)
  expect tally(tab) == first
}

test "a damaged link says so, and leaves the page usable" {
  tab = open_page(address: "/?order=beads&launch=pearl_900_80_0")
  expect tab.is_visible("That link is damaged, so its launch couldn't be set up.")
  expect tab.texts(css("h2")) == ["A First Ring"] and tab.value("Closest pass") == "60"
}

test "a link whose order is damaged says so, and still sets up its launch" {
  tab = open_page(address: "/?order=bead&launch=pearl_25_70_0")
  expect tab.is_visible("That link's order is damaged, so its launch is set up in free play.")
  expect tab.texts(css("h2")) == ["Free Play"] and tab.value("Closest pass") == "25"
}

// Its numbers are short, so that losing a character never leaves another good link.
const whole = "order=beads&launch=pearl_5_70_0"

test "a link that's cut short or has lost a character says so, and a whole one doesn't" {
  set_time_limit(5m)
  tab = open_page(address: "/?{whole}")
  expect not tab.has_text(css("body"), "damaged") and tab.texts(css("h2")) == ["A String of Beads"]

  var unnoticed = List<Text>()
  for at in "order=".size..whole.size {
    for damaged in ["{whole[..at]}", whole[..at] + whole[at + 1..]] {
      tab.visit("/?{damaged}")
      if not tab.has_text(css("body"), "damaged") { unnoticed.push(damaged) }
    }
  }

  expect unnoticed == []
}

test "an address that has no link in it, or only a launch, isn't called damaged" {
  tab = open_page(address: each("/", "/?from=a_friend", "/?launch=pearl_25_70_0"))
  expect not tab.has_text(css("body"), "damaged")
}
