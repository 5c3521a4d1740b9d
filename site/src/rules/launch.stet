// What the player chooses, and how it turns into rocks in motion. The same launch always gives the
// same flight, so it's also all that a link needs.
import json { Json }
import math { tau }
import ./material { Material, Origin }
import ./moon { Moon, pebbles, rock_count }
import ./physics
import ./rock { Rock }
import ./vector { Vector }

// These two fix the scale, and make one of the rules' units of time 2,500 seconds.
pub const planet_km = 50_000
const unit_speed_km_per_second = 20.0

pub const steps_per_hour = 18
const day_time = physics.step_time * F64(24 * steps_per_hour)

// Where every moon starts.
pub const start = Vector { x: -6.0 }

// The height of the moon's center above the clouds at its first pass, in thousands of kilometers.
pub type Height = Int where lowest <= it <= highest
pub const lowest = 5
pub const highest = 100

// The speed at the start, in tenths of a kilometer a second.
pub type Speed = Int where slowest <= it <= fastest
pub const slowest = 70
pub const fastest = 140

// Tenths of a turn a day. A positive spin turns the way that the moon goes round the planet.
pub type Spin = Int where -most_spin <= it <= most_spin
pub const most_spin = 15

// Whole hours from the end of the first week. Only a second moon has one.
pub type Delay = Int where 0 <= it <= longest_delay
pub const longest_delay = 24

pub data Launch { moon: Moon, height: Height, speed: Speed, spin: Spin, delay: Delay = 0 }
pub Launch is Json

// The first pass's distance from the planet's center.
pub fn Launch.closest(self) -> F64 { 1.0 + F64(@height * 1000) / F64(planet_km) }

// The spin, in radians for each unit of time.
pub fn Launch.spin_rate(self) -> F64 { F64(@spin) / 10.0 * tau / day_time }

// The velocity of the moon's center at the start. The haze bends the path, so there's no formula
// for the aim that passes at the chosen height, and this homes in on it by halves.
pub fn Launch.velocity(self) -> Vector {
  speed = F64(@speed) / 10.0 / unit_speed_km_per_second
  var too_near = 0.0, too_far = 1.0
  for _ in 0..20 {
    middle = (too_near + too_far) / 2.0
    pass = way_in(aimed(speed, middle)).last() else start
    if pass.length() < @closest() { too_near = middle } else { too_far = middle }
  }

  aimed(speed, too_far)
}

// `wide` runs from 0, for straight at the planet, to 1, for straight across.
fn aimed(speed: F64, wide: F64) -> Vector {
  Vector { x: (1.0 - wide * wide).sqrt(), y: -wide } * speed
}

// The points that a lone rock would pass through, from the start to its first pass.
pub fn way_in(start_velocity: Vector) -> List<Vector> {
  var position = start, velocity = start_velocity, points: List<Vector> = [start]
  loop {
    velocity += physics.planet_pull(position, velocity) * physics.tick_time
    if velocity.dot(position) >= 0.0 or position.length() < 1.0 { return points }
    position += velocity * physics.tick_time
    points.push(position)
  }
}

pub fn Launch.rocks(self) -> List<Rock> {
  claim result.size == pebbles.size
  claim every i, rock in result {
    rock.material == @moon.material_at(i) and rock.place == :aloft
  }

  // The moon starts whole, and moves and turns as one solid body, with no shove to break it.
  claim every i, pebble in pebbles {
    identical(result[i].radius, pebble.radius)
      and identical(result[i].position, start + pebble.offset)
      and identical(result[i].velocity, @velocity() + pebble.offset.perpendicular() * @spin_rate())
  }

  (velocity, spin_rate) = (@velocity(), @spin_rate())
  List.filled_by(pebbles.size, i => Rock {
    material: @moon.material_at(i),
    radius: pebbles[i].radius,
    position: start + pebbles[i].offset,
    velocity: velocity + pebbles[i].offset.perpendicular() * spin_rate,
  })
}

// A sky lists the first moon's rocks, and then those of the second, if there is one.
pub fn rocks_sent(second: Launch?) -> Int {
  if second is none { rock_count } else { 2 * rock_count }
}

pub fn origin_at(index: Int) -> Origin {
  if index < rock_count { :first } else { :second }
}

pub fn material_at(index: Int, first: Launch, second: Launch?) -> Material {
  if index >= rock_count and second is some(later) {
    return later.moon.material_at(index - rock_count)
  }

  first.moon.material_at(index)
}

// The launch as a word for a link, such as "pearl_30_80_-5", or "pearl_30_80_-5_12h" with a delay.
// The "h" keeps one that's cut short from passing for a shorter delay.
pub fn Launch.code(self) -> Text {
  aim = "{@moon.name}_{@height}_{@speed}_{@spin}"
  if @delay == 0 { aim } else { "{aim}_{@delay}h" }
}

pub fn Launch.from_code(code: Str) -> Launch? {
  var parts = code.split('_').list()
  if parts.size == 4 { parts.push("0h") }
  [moon, height, speed, spin, delay] = parts else return none
  hours = try delay.strip_suffix("h")
  Launch {
    moon: try Moon.from_name(moon),
    height: try Height.of(try height.to_int()),
    speed: try Speed.of(try speed.to_int()),
    spin: try Spin.of(try spin.to_int()),
    delay: try Delay.of(try hours.to_int()),
  }
}
