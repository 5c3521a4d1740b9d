// The room that something takes up on a canvas, in pixels.
import ../rules/vector { Vector }

// A box that reaches `half` each way from its center, and then `radius` farther all round.
pub data Area { center: Vector, half: Vector = Vector {}, radius: F64 = 0.0 }

// The room for `pen.label`'s text, in a wide font, with a space on each side.
pub fn Area.of_label(text: Str, center: Vector) -> Area {
  Area { center, half: Vector { x: 4.0 * F64(text.size) + 2.5, y: 7.0 } }
}

pub fn Area.overlaps(self, other: Area) -> Bool {
  apart = Vector {
    x: (@center.x - other.center.x).abs() - @half.x - other.half.x,
    y: (@center.y - other.center.y).abs() - @half.y - other.half.y,
  }

  Vector { x: max(0.0, apart.x), y: max(0.0, apart.y) }.length() <= @radius + other.radius
}

pub fn Area.is_within(self, size: Vector) -> Bool {
  reach = @half + @radius
  reach.x <= @center.x <= size.x - reach.x and reach.y <= @center.y <= size.y - reach.y
}
