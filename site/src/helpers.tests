// What several files of tests share: first for the rules, and then for the page.
import test_tabs { BrowserTab, becomes_true, css, open_blank_tab, role }
import ./rules/census { Census }
import ./rules/flight { Flight, Interlude }
import ./rules/launch { Launch }
import ./rules/material { Material, Mix }
import ./rules/rock { Place, Rock }
import ./rules/vector { Vector }

pub fn launch_of(code: Str) -> Launch { Launch.from_code(code) else panic("that's no launch") }

pub fn sky_left_by(code: Str) -> Interlude { Interlude(Flight.finished(launch_of(code))) }

// The second moon at its start.
pub fn second_start(first: Str, second: Str) -> Flight {
  sky = sky_left_by(first).delayed(launch_of(second).delay)
  sky.with_second(launch_of(second)) else panic("it wasn't sent")
}

pub fn flown(take flight: Flight) -> Flight {
  while not flight.is_over() { flight.step() }

  flight
}

// The ring, each moonlet from the largest, the fallen and the escaped.
pub fn rows(census: Census) -> List<Mix> {
  [census.ring] + census.moonlets_by_size() + [census.fallen, census.escaped]
}

pub fn counts(flight: Flight) -> List<Int> { rows(flight.census()).map(mix => mix.total()) }

pub fn census_of(ring: Mix, moonlets: [Mix]) -> Census {
  Census { ring, moonlets: Map.of(moonlets, mix => (mix.total(), mix)) }
}

pub fn rock_at(
  x: F64,
  y: F64,
  velocity: Vector = Vector {},
  material: Material = :ice,
  radius: F64 = 0.01,
  place: Place = :aloft,
) -> Rock {
  Rock { material, radius, position: Vector { x, y }, velocity, place }
}

// Every frame has to be drawn, so a low frame rate keeps the tests quick.
pub fn open_page(address: Str = "/") -> BrowserTab {
  tab = open_blank_tab()
  tab.resize(1100, 800)
  tab.set_frame_rate(10)
  tab.visit(address)
  tab
}

pub fn plan(tab: BrowserTab, moon: Str, height: Int, speed: Int, spin: Int) {
  tab.click(moon)
  tab.type("Closest pass", "{height}")
  tab.type("Speed", "{speed}")
  tab.type("Spin", "{spin}")
}

pub fn skip(tab: BrowserTab) {
  tab.press_in("Skip to the end", "enter")
  if not becomes_true(4s, () => not tab.is_visible(role(:timer))) { panic("the flight didn't end") }
}

pub fn send_and_skip(tab: BrowserTab) {
  tab.click("Send the moon")
  skip(tab)
}

// Flies the first week, and goes on to where the second moon is aimed.
pub fn reach_second_moon(tab: BrowserTab) {
  send_and_skip(tab)
  tab.click("Add a second moon")
}

// Plans a launch from its code, and sends it as the second moon.
pub fn send_second(tab: BrowserTab, code: Str) {
  launch = launch_of(code)
  plan(tab, launch.moon.label, launch.height, launch.speed, launch.spin)
  tab.type("Delay", "{launch.delay}")
  tab.click("Send the second moon")
}

// Flies the two launches that a link or a hint has set up.
pub fn fly_both_weeks(tab: BrowserTab) {
  reach_second_moon(tab)
  tab.click("Send the second moon")
  skip(tab)
}

pub fn tally(tab: BrowserTab) -> List<Text> {
  counts = tab.texts(css(".tally b"))
  names = tab.texts(css(".tally .name"))
  List.filled_by(names.size, i => "{names[i]} {counts[i]}")
}

// The line of counts over the sky, which is only there while a second moon is aimed.
pub fn counts_line(tab: BrowserTab) -> Text { tab.texts(css(".counts")).join("") }

pub fn delay_reading(tab: BrowserTab) -> Text { tab.texts(css(".reading"))[3] }

// Presses Tab until the target has the focus, and returns false if it never does.
pub fn tab_to(tab: BrowserTab, target: Str) -> Bool {
  for _ in 0..30 {
    if tab.is_focused(target) { return true }
    tab.press("tab")
  }

  false
}

pub fn album_size(tab: BrowserTab) -> Int {
  tab.click("Album")
  size = tab.count(css(".album li"))
  tab.click("Close the album")
  size
}

// Phones on their sides, from the smallest, and then upright phones and a desktop.
const screens = [
  (568, 320), (640, 360), (667, 375), (701, 390), (320, 568), (390, 700), (1100, 800),
]

// Resizes the tab to each screen, and leaves it at `open_page`'s size. Returns whether the buttons
// at the foot of the desk were always in view and in one row, each with its label on one line.
pub fn buttons_fit_when_resized(tab: BrowserTab) -> Bool {
  screens.all(((width, height)) => {
    tab.resize(width, height)
    buttons = tab.bounding_boxes(css(".desk footer button"))
    labels = tab.bounding_boxes(css(".desk footer button span"))
    not labels.is_empty()
      and buttons.all(
        button => button.y == buttons[0].y and button.y + button.height <= F64(height)
      )
      and labels.all(label => label.height < 20.0 and label.y == labels[0].y)
      and List.filled_by(labels.size, i => labels[i].width < buttons[i].width).all(fits => fits)
      and not tab.overflows_horizontally(css(".desk footer"))
  })
}
