import test_tabs { css, open_blank_tab }
import ../helpers { buttons_fit_when_resized, open_page, send_and_skip, skip }

with test_tabs

test "the desk's buttons have one line each on every screen, at each stage of a game" {
  set_time_limit(3m)
  tab = open_page(address: "/?order=first_ring&launch=pearl_25_70_0")
  expect buttons_fit_when_resized(tab)
  send_and_skip(tab)
  expect tab.is_visible("Next order") and buttons_fit_when_resized(tab)

  tab.visit("/?launch=pearl_100_140_0")
  for (send, next) in [
    ("Send the moon", "Add a second moon"),
    ("Send the second moon", "Start over"),
  ] {
    expect buttons_fit_when_resized(tab)
    tab.click(send)
    tab.click("Pause")
    expect buttons_fit_when_resized(tab)
    skip(tab)
    expect buttons_fit_when_resized(tab)
    tab.click(next)
  }
}

test "on a touch screen, a filled two-moon order's three buttons have one line each" {
  set_time_limit(3m)
  tab = open_blank_tab()
  tab.add_touch_screen()
  tab.resize(667, 375)
  tab.set_frame_rate(10)
  tab.visit("/?order=marble&launch=pearl_94_70_-13&second=lychee_73_78_13")
  send_and_skip(tab)
  tab.tap("Add a second moon")
  tab.tap("Send the second moon")
  skip(tab)
  expect tab.texts(css(".desk footer button")) == ["Start over", "Aim again", "Next order"]
  expect buttons_fit_when_resized(tab)
}
