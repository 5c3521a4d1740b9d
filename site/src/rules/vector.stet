import json { Json }

// A position, a velocity or an acceleration in the plane of the orbit. The planet is at the origin.
pub data Vector { x: F64 = 0.0, y: F64 = 0.0 }
pub Vector is vector
pub Vector is Json

pub fn Vector.dot(self, other: Vector) -> F64 { @x * other.x + @y * other.y }
pub fn Vector.cross(self, other: Vector) -> F64 { @x * other.y - @y * other.x }
pub fn Vector.length(self) -> F64 { @dot(self).sqrt() }

// The vector after a quarter turn counterclockwise.
pub fn Vector.perpendicular(self) -> Vector { Vector { x: -@y, y: @x } }

// The vector after a counterclockwise turn by an angle in radians.
pub fn Vector.turned(self, angle: F64) -> Vector {
  self * angle.cos() + @perpendicular() * angle.sin()
}

pub fn mean(points: [Vector]) -> Vector {
  Vector { x: points.sum(point => point.x), y: points.sum(point => point.y) }
    / F64(max(1, points.size))
}

expect Vector { x: 3.0, y: 4.0 }.length() == 5.0
expect Vector { x: 2.0 }.cross(Vector { x: 2.0 }.perpendicular()) == 4.0
