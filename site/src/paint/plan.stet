// Draws a launch that's being planned: the moon, its spin, and the path that it will take.
import browser
import ../rules/launch { Launch, fastest, highest, lowest, slowest, start }
import ../rules/vector { Vector }
import ../words
import ./area { Area }
import ./camera { Lens }
import ./color { gold }
import ./pen { Pen, circle, glow, label }
import ./rubble

// The speed arrow is one planet radius long at the slowest speed, and grows from there.
const speed_per_length = 35.0

// A knob's radius, and the room that's kept clear round it, in pixels.
const knob_radius = 7.0
const knob_margin = 3.0

// The spin's arrow curls round the moon at this radius, and its barbs end at these shares of that.
const arrow_radius = 0.46
const inner_barb = 0.84
const outer_barb = 1.16

// The moon takes up the room to its outer barb's end, rounded up to a hundredth of a planet radius.
const moon_room = (arrow_radius * outer_barb * 100.0).ceil() / 100.0

// Working out the path takes a moment, so it's done once for each change.
pub type Plan { pub readonly launch: Launch, velocity: Vector, path: List<Vector> }

pub fn Plan.new(chosen: Launch) -> Plan {
  velocity = chosen.velocity()
  Plan { launch: chosen, velocity, path: launch.way_in(velocity) }
}

pub fn Plan.pass(self) -> Vector { @path.last() else start }

pub fn Plan.arrow_tip(self) -> Vector {
  length = 1.0 + F64(@launch.speed - slowest) / speed_per_length
  start + @velocity * (length / @velocity.length())
}

pub type Knob = height | speed

// The whole circle at the height of the pass can be dragged, as well as its knob.
pub fn Plan.knob_at(self, pixel: Vector, lens: Lens) -> Knob? {
  reach = 24.0
  if (pixel - lens.pixel(@arrow_tip())).length() < reach { return :speed }
  if (lens.point(pixel).length() - @launch.closest()).abs() * lens.scale < reach { return :height }
  none
}

// The launch that comes nearest to putting this knob at this point.
pub fn Plan.dragged(self, knob: Knob, point: Vector) -> Launch {
  match knob {
    :height => {
      height = (point.length() - 1.0) * F64(launch.planet_km) / 1000.0
      Launch { ..@launch, height: height.round().to_int_clamped(lowest, highest) }
    }
    :speed => {
      speed = F64(slowest) + ((point - start).length() - 1.0) * speed_per_length
      Launch { ..@launch, speed: speed.round().to_int_clamped(slowest, fastest) }
    }
  }
}

fn Plan.height_label(self, lens: Lens) -> Vector {
  pass = lens.pixel(@pass())
  Vector { x: min(pass.x + 38.0, lens.size.x - 40.0), y: pass.y + 22.0 }
}

fn Plan.speed_label(self, lens: Lens) -> Vector {
  lens.pixel(@arrow_tip()) + Vector { x: -14.0, y: 26.0 }
}

// Where the moon with its spin's arrow, the two knobs and their labels are drawn.
pub fn Plan.areas(self, lens: Lens) -> List<Area> {
  [
    Area { center: lens.pixel(start), radius: moon_room * lens.scale },
    Area { center: lens.pixel(@pass()), radius: knob_radius + knob_margin },
    Area { center: lens.pixel(@arrow_tip()), radius: knob_radius + knob_margin },
    Area.of_label(words.height(@launch), @height_label(lens)),
    Area.of_label(words.speed(@launch), @speed_label(lens)),
  ]
}

// `seconds` has been passing while the page was open, and `angle` is how far the moon has turned.
pub fn Plan.paint(self, pen: Pen, lens: Lens, seconds: F64, angle: F64) {
  @paint_path(pen, lens, seconds)
  @paint_height(pen, lens)
  @paint_speed(pen, lens)
  moon = lens.pixel(start)
  glow(pen, moon, 0.2 * lens.scale, 0.7 * lens.scale, color.white, 0.12)
  rubble.paint_moon(pen, @launch.moon, moon, lens.scale, angle)
  @paint_spin(pen, lens)
}

fn Plan.paint_path(self, pen: Pen, lens: Lens, seconds: F64) {
  pen.begin_path()
  for i in 0..@path.size by 8 {
    pixel = lens.pixel(@path[i])
    pen.line_to(pixel.x, pixel.y)
  }

  end = lens.pixel(@pass())
  pen.line_to(end.x, end.y)
  pen.save()
  pen.set_line_dash([2.0, 8.0])
  pen.line_dash_offset = -seconds * 14.0
  pen.line_cap = :round
  pen.line_width = 2
  pen.stroke_style = color.white.css(alpha: 0.55)
  pen.stroke()
  pen.restore()
}

fn Plan.paint_height(self, pen: Pen, lens: Lens) {
  pen.begin_path()
  circle(pen, lens.planet, @launch.closest() * lens.scale)
  pen.line_width = 1
  pen.stroke_style = gold.css(alpha: 0.2)
  pen.stroke()

  pass = lens.pixel(@pass())
  paint_handle(pen, lens.pixel(@pass() / @pass().length()), pass)
  label(pen, words.height(@launch), @height_label(lens), gold)
}

fn Plan.paint_speed(self, pen: Pen, lens: Lens) {
  paint_handle(pen, lens.pixel(start), lens.pixel(@arrow_tip()))
  label(pen, words.speed(@launch), @speed_label(lens), gold)
}

// A line with a knob at its end.
fn paint_handle(pen: Pen, from: Vector, knob: Vector) {
  pen.begin_path()
  pen.move_to(from.x, from.y)
  pen.line_to(knob.x, knob.y)
  pen.line_width = 1.5
  pen.stroke_style = gold.css(alpha: 0.8)
  pen.stroke()
  glow(pen, knob, 6.0, 20.0, gold, 0.4)
  pen.begin_path()
  circle(pen, knob, knob_radius)
  pen.fill_style = gold.css()
  pen.fill()
}

// An arrow that curls over the moon, and is longer for a faster spin.
fn Plan.paint_spin(self, pen: Pen, lens: Lens) {
  if @launch.spin == 0 { return }
  sweep = F64(@launch.spin) * 0.14 + F64(@launch.spin).sign() * 0.3
  tail = Vector { y: arrow_radius }.turned(0.5 - sweep / 2.0)
  pen.begin_path()
  for part in 0..=20 {
    pixel = lens.pixel(start + tail.turned(sweep * F64(part) / 20.0))
    pen.line_to(pixel.x, pixel.y)
  }

  for barb in [inner_barb, outer_barb] {
    from = lens.pixel(start + tail.turned(sweep))
    to = lens.pixel(start + tail.turned(sweep - sweep.sign() * 0.22) * barb)
    pen.move_to(from.x, from.y)
    pen.line_to(to.x, to.y)
  }

  pen.line_width = 1.5
  pen.stroke_style = color.white.css(alpha: 0.7)
  pen.stroke()
}
