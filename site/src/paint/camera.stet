// What part of the sky is in view, and where that puts each point on a canvas.
import ../rules/escape
import ../rules/moon { rock_count }
import ../rules/rock { Rock }
import ../rules/vector { Vector }

// It shows at least `extent` on each side of `center`. A tilt of 0 looks straight down on the
// orbit, and a tilt of 1 looks across it, as a portrait does.
pub data Camera { center: Vector = Vector {}, extent: Vector, tilt: F64 = 0.0 }
pub Camera is vector

// At full tilt, circles are flattened to this much of their height, and turned by this angle.
pub const full_flattening = 0.36
pub const full_roll = 0.24

pub const aiming = Camera { center: Vector { x: -1.7, y: -0.3 }, extent: Vector { x: 5.2, y: 3.6 } }

// The view for aiming, widened to take in every rock that's aloft. Its top fifth has none, which
// leaves room on a phone for the tip, and for the number over a moonlet.
pub fn aiming_among(rocks: [Rock]) -> Camera {
  var low = aiming.center - aiming.extent, high = aiming.center + aiming.extent
  points = aloft(rocks)
  for point in points {
    low = Vector { x: min(low.x, point.x - 0.4), y: min(low.y, point.y - 0.4) }
    high = Vector { x: max(high.x, point.x + 0.4), y: max(high.y, point.y + 0.4) }
  }

  for point in points { high.y = max(high.y, point.y + (point.y - low.y) / 4.0) }

  Camera { center: (low + high) / 2.0, extent: (high - low) / 2.0 }
}

// Closes in on the latest moon for its first pass, and then draws back to take in the whole ring.
pub fn following(rocks: [Rock], hour: Int) -> Camera {
  points = aloft(rocks)
  if points.is_empty() { return Camera { extent: Vector {} + 3.5 } }
  latest = aloft(rocks[max(0, rocks.size - rock_count)..])
  if latest.is_empty() { return on_ring(points) }
  settled = ((F64(hour) - 14.0) / 10.0).clamp(0.0, 1.0)
  on_moon(latest) * (1.0 - settled) + on_ring(points) * settled
}

fn aloft(rocks: [Rock]) -> List<Vector> {
  rocks.filter(rock => rock.place == :aloft).map(rock => rock.position)
}

// The planet and the moon, side by side.
fn on_moon(points: [Vector]) -> Camera {
  middle = vector.mean(points)
  spread = points.sum(point => (point - middle).length()) / F64(points.size)
  extent = Vector { x: middle.x.abs(), y: middle.y.abs() } * 0.4 + (1.2 + 1.3 * spread)
  Camera { center: middle * 0.6, extent }
}

// All but the stragglers.
fn on_ring(points: [Vector]) -> Camera {
  distances = points.map(point => point.length()).sorted()
  Camera { extent: Vector {} + (distances[distances.size * 9 / 10] + 0.8).clamp(3.4, 5.6) }
}

// Moves most of the way to `goal` in a second, whatever the frame rate.
pub fn Camera.eased(self, goal: Camera, seconds: F64) -> Camera {
  goal + (self - goal) * (-2.4 * seconds).exp()
}

const tightest_extent = 0.6
const widest_extent = 10.0

pub fn Camera.can_zoom_in(self) -> Bool { @extent.y > tightest_extent * 1.001 }

pub fn Camera.zoomed(self, factor: F64) -> Camera {
  height = (@extent.y / factor).clamp(tightest_extent, widest_extent)
  Camera { ..self, extent: @extent * (height / @extent.y) }
}

// Zooms, and moves what was at the pixel `from` to the pixel `to`. It stops at the edge of the sky.
pub fn Camera.dragged(self, from: Vector, to: Vector, factor: F64, size: Vector) -> Camera {
  moved = @zoomed(factor)
  after = Lens(moved, size)
  center = @center + flipped(after.pixel(Lens(self, size).point(from)) - to) / after.scale
  Camera { ..moved, center: center * min(1.0, escape.edge / center.length()) }
}

// A camera on a canvas of a certain size. Pixels are CSS pixels, with y pointing down.
pub type Lens {
  pub readonly size: Vector,
  pub readonly scale: F64,      // Pixels for each planet radius.
  pub readonly planet: Vector,  // The pixel at the planet's center.
  pub readonly flattening: F64,
  pub readonly roll: F64,
}

pub fn Lens.new(camera: Camera, size: Vector) -> Lens {
  scale = min(size.x / camera.extent.x, size.y / camera.extent.y) / 2.0
  Lens {
    size,
    scale,
    planet: size / 2.0 - flipped(camera.center) * scale,
    flattening: 1.0 + (full_flattening - 1.0) * camera.tilt,
    roll: full_roll * camera.tilt,
  }
}

pub fn Lens.pixel(self, point: Vector) -> Vector {
  @planet + flipped(Vector { x: point.x, y: point.y * @flattening }.turned(@roll)) * @scale
}

pub fn Lens.point(self, pixel: Vector) -> Vector {
  flat = flipped((pixel - @planet) / @scale).turned(-@roll)
  Vector { x: flat.x, y: flat.y / @flattening }
}

// Converts between the sky's y, which points up, and a canvas's.
pub fn flipped(vector: Vector) -> Vector { Vector { x: vector.x, y: -vector.y } }
