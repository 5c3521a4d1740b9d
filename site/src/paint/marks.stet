// Circles the moonlets, and says how many rocks each has.
import browser
import math { pi }
import ../rules/census { Speck, moonlet_members }
import ../rules/rock { Rock }
import ../rules/vector { Vector }
import ./area { Area }
import ./camera { Lens }
import ./color
import ./pen { Pen, circle, label, outline }

// From a moonlet's outermost center to its circle, in pixels.
const circle_gap = 7.0

// From a circle to the middle of its number, in pixels.
const number_gap = 9.0

// A round heap's radius is about 0.016 times the square root of its count. A moonlet for which that
// factor is over this one is being drawn out into a stream.
const widest_heap = 0.04

// A circle round a moonlet, and the pixel where its count is written.
pub data Mark { count: Int, center: Vector, radius: F64, number: Vector }

// `ahead` is the time since the last step, and `specks` has the rocks' fates.
pub fn in_flight(lens: Lens, rocks: [Rock], specks: [Speck], ahead: F64) -> List<Mark> {
  // A circle round a moonlet that's being drawn out into a stream would only be clutter.
  of_every_moonlet(lens, rocks, specks, ahead)
    .filter(mark => mark.radius <= widest_heap * F64(mark.count).sqrt() * lens.scale + circle_gap)
}

// Every moonlet is marked. Its number keeps off the planet, the other marks and what's `taken`.
pub fn while_aiming(lens: Lens, rocks: [Rock], specks: [Speck], taken: [Area]) -> List<Mark> {
  var marks = of_every_moonlet(lens, rocks, specks, 0.0)
  var in_use = taken + marks.map(mark => Area { center: mark.center, radius: mark.radius })
  in_use.push(Area { center: lens.planet, radius: lens.scale })
  for edit mark in marks {
    if mark.free_spot(lens.size, in_use) is some(spot) { mark.number = spot }
    in_use.push(Area.of_label("{mark.count}", mark.number))
  }

  marks
}

fn of_every_moonlet(lens: Lens, rocks: [Rock], specks: [Speck], ahead: F64) -> List<Mark> {
  moonlet_members(specks).map(members => {
    around(members.map(i => lens.pixel(rocks[i].position + rocks[i].velocity * ahead)))
  })
}

fn around(pixels: [Vector]) -> Mark {
  center = vector.mean(pixels)
  radius = (pixels.map(pixel => (pixel - center).length()).max() else 0.0) + circle_gap
  Mark { count: pixels.size, center, radius, number: center - Vector { y: radius + number_gap } }
}

// The nearest place round the circle where the number fits, and the highest of those.
fn Mark.free_spot(self, size: Vector, in_use: [Area]) -> Vector? {
  for farther in 0..size.length().to_int_clamped() by 4 {
    distance = @radius + number_gap + F64(farther)

    // From the top to the bottom, about 6 pixels at a time.
    steps = (distance / 2.0).to_int_clamped()
    for step in 0..=steps {
      for side in [1.0, -1.0] {
        offset = Vector { y: -distance }.turned(side * pi * F64(step) / F64(steps))
        number = Area.of_label("{@count}", @center + offset)
        if number.is_within(size) and not in_use.any(area => area.overlaps(number)) {
          return number.center
        }
      }
    }
  }

  none
}

pub fn paint(pen: Pen, marks: [Mark]) {
  pen.begin_path()
  for mark in marks {
    circle(pen, mark.center, mark.radius)

    // A number that had to move away is tied to its circle.
    way = mark.number - mark.center
    if way.length() < mark.radius + 2.0 * number_gap { continue }
    from = mark.center + way * (mark.radius / way.length())
    to = mark.number - way * (number_gap / way.length())
    pen.move_to(from.x, from.y)
    pen.line_to(to.x, to.y)
  }

  pen.line_width = 1
  pen.stroke_style = color.gold.css(alpha: 0.45)
  pen.stroke()
  for mark in marks {
    outline(pen, "{mark.count}", mark.number)
    label(pen, "{mark.count}", mark.number, color.gold, alpha: 0.9)
  }
}
