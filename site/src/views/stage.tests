import test_tabs { BrowserTab, TestColor, css, role, wait }
import ../helpers { open_page, plan, send_and_skip }
import ../rules/flight { Flight }
import ../rules/launch { start }
import ../rules/order { Order }
import ../rules/vector { Vector }

with test_tabs

const canvas = css("#sky")

fn pixel_of(tab: BrowserTab, view: Camera, point: Vector) -> Vector {
  box = tab.bounding_box(canvas)
  Lens(view, Vector { x: box.width, y: box.height }).pixel(point)
}

fn color_of(tab: BrowserTab, view: Camera, point: Vector) -> TestColor {
  pixel = pixel_of(tab, view, point)
  tab.color_at(canvas, pixel.x, pixel.y)
}

test "the moon that's waiting is drawn in its own layers" {
  tab = open_page()
  for (moon, has_red_heart) in [("Pearl", true), ("Bonbon", false)] {
    plan(tab, moon, 60, 80, 0)
    wait(200ms)
    heart = color_of(tab, camera.aiming, start)
    crust = color_of(tab, camera.aiming, start + Vector { y: 0.24 })
    expect (heart.r > heart.b) == has_red_heart and (crust.r > crust.b) != has_red_heart
  }
}

test "the finished sky shows the ring where its rocks are, and in their color" {
  set_time_limit(2m)
  specks = Flight.finished(Order.gold_band.example()).specks()
  distances = specks.filter(it => it.fate == :ring).map(it => it.position.length()).sorted()
  tab = open_page()
  tab.click(role(:tab, "The Gold Band"))
  tab.click("Hint")
  tab.click("Set it up for me")
  send_and_skip(tab)
  wait(3s)

  view = Still.of(specks).camera()
  ring = color_of(tab, view, Vector { x: -distances[distances.size / 2] })
  gap = color_of(tab, view, Vector { x: -1.13 })
  expect distances[0] > 1.25
  expect ring.r > 120 and ring.r > ring.b + 50
  expect gap.r < 50
}
