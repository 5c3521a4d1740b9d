// Circles the moonlets, and says how many rocks each has.
import browser
import ../rules/census { Speck }
import ../rules/physics { Rock }
import ../rules/vector { Vector }
import ./area { Area }
import ./camera { Lens }
import ./color
import ./pen { Pen, circle, label }

// A circle round a moonlet, and the pixel where its count is written.
pub data Mark { count: Int, center: Vector, radius: F64, number: Vector }

// `ahead` is the time since the last step, and `specks` has the rocks' fates.
pub fn in_flight(lens: Lens, rocks: [Rock], specks: [Speck], ahead: F64) -> List<Mark> {
  var members = Map<Int, List<Vector>>()
  for index, speck in specks {
    if speck.fate is :moonlet(clump) {
      rock = rocks[index]
      members.get_or_insert(clump, []).push(lens.pixel(rock.position + rock.velocity * ahead))
    }
  }

  // A circle round a moonlet that's being drawn out into a stream would only be clutter.
  members.values()
    .map(pixels => around(pixels))
    .filter(mark => mark.radius <= 0.04 * F64(mark.count).sqrt() * lens.scale + 7.0)
}

pub fn while_aiming(lens: Lens, rocks: [Rock], specks: [Speck], _taken: [Area]) -> List<Mark> {
  in_flight(lens, rocks, specks, 0.0)
}

fn around(pixels: [Vector]) -> Mark {
  center = vector.mean(pixels)
  radius = (pixels.map(pixel => (pixel - center).length()).max() else 0.0) + 7.0
  Mark { count: pixels.size, center, radius, number: center - Vector { y: radius + 9.0 } }
}

pub fn paint(pen: Pen, marks: [Mark]) {
  for mark in marks {
    pen.begin_path()
    circle(pen, mark.center, mark.radius)
    pen.line_width = 1
    pen.stroke_style = color.gold.css(alpha: 0.45)
    pen.stroke()
    label(pen, "{mark.count}", mark.number, color.gold, alpha: 0.9)
  }
}
