import test_tabs { becomes_true, role, wait }
import ../helpers { open_page }

with test_tabs

test "the keys run a flight, even straight after a slider, and do nothing out of turn" {
  tab = open_page()
  tab.press("p")
  tab.press("e")
  tab.type("Speed", "90")
  tab.press("s")
  expect becomes_true(2s, () => tab.texts(role(:timer)) == ["Day 1 of 7, 02:00"])
  tab.press("p")
  tab.press("s")
  wait(1s)
  expect tab.texts(role(:timer)) == ["Day 1 of 7, 02:00"]
  tab.press("r")
  expect tab.is_visible("Send the moon")
}
