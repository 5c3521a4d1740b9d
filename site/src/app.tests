import test_tabs { css, open_tab }

with test_tabs

test "the controls say what has been chosen" {
  tab = open_tab("/")
  tab.click("Gobstopper")
  tab.type("Closest pass", "25")
  tab.type("Speed", "104")
  tab.type("Spin", "-7")
  expect tab.texts(css(".reading")) == ["25,000 km", "10.4 km/s", "0.7 turns a day backward"]
  expect tab.texts(css(".layers li")) == ["130 ice", "110 sulfur", "80 clay", "40 iron"]
}
