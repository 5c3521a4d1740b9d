import test_tabs { css, role }
import ../helpers { open_page }
import ../rules/escape { edge }
import ../rules/launch { planet_km }

with test_tabs

test "the help gives the real distance for an escape, and keeps keys from the game" {
  tab = open_page()
  tab.press("?")
  expect (edge - 1.0) * F64(planet_km) == 400_000.0
  expect tab.has_text(css(".fates"), "400,000 km")
  expect tab.has_text(css(".fates"), "A clump of 10 or more escapes as one")
  expect tab.has_text(role(:dialog), "Plan another launch")
  tab.press("s")
  tab.click("Got it")
  expect tab.is_visible("Send the moon") and not tab.is_visible(role(:dialog))
}
