import test_tabs { becomes_true, css, role, wait }
import ../helpers { open_page }
import ../rules/escape { edge }
import ../rules/launch { planet_km }

with test_tabs

test "the keys run a flight, even straight after a slider, and do nothing out of turn" {
  tab = open_page()
  tab.press("p")
  tab.press("e")
  tab.type("Speed", "90")
  tab.press("s")
  expect becomes_true(2s, () => tab.texts(role(:timer)) == ["Day 1 of 7, 02:00"])
  tab.press("p")
  tab.press("s")
  wait(1s)
  expect tab.texts(role(:timer)) == ["Day 1 of 7, 02:00"]
  tab.press("r")
  expect tab.is_visible("Send the moon")
}

test "the help gives the real distance for an escape, and keeps keys from the game" {
  tab = open_page()
  tab.press("?")
  expect (edge - 1.0) * F64(planet_km) == 400_000.0
  expect tab.has_text(css(".fates"), "400,000 km")
  expect tab.has_text(css(".fates"), "A clump of 10 or more escapes as one")
  tab.press("s")
  tab.click("Got it")
  expect tab.is_visible("Send the moon") and not tab.is_visible(role(:dialog))
}
