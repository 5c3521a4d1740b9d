// A flight's last moment, arranged for its portrait. The ring is shown as a long exposure would
// show it, with each rock's light spread all the way round its orbit.
import ../rules/census { Speck, moonlet_members }
import ../rules/escape { edge }
import ../rules/material { Material }
import ../rules/moon { rock_count }
import ../rules/vector { Vector }
import ./camera { Camera }
import ./color { Color }

pub const band_width = 0.02

// Moonlets are drawn this much larger than life, to show their layers.
pub const enlargement = 1.35

// The ring at one distance from the planet. Band number n is at n times `band_width`.
pub data Band { color: Color, opacity: F64 }

// A rock, by its index in the sky, and where it is within its body.
pub data Member { index: Int, material: Material, offset: Vector }

// A moonlet, or a single loose rock.
pub data Body { center: Vector, members: List<Member> }

pub data Still { bands: List<Band>, loose: List<Body>, moonlets: List<Body> }

pub fn Still.of(specks: [Speck]) -> Still {
  var loose = List<Body>()
  for index, speck in specks {
    if speck.fate == :ring { loose.push(body_of([index], specks)) }
  }

  moonlets = moonlet_members(specks).map(indexes => body_of(indexes, specks))
  Still { bands: bands(specks), loose, moonlets }
}

// A clump can hold a rock aloft beyond the edge, but no chain of rocks could reach this far.
const out_of_reach = 6.0 * edge

// The bands go to the edge of the sky, or to where the light of a ring rock beyond it has faded.
fn band_count(specks: [Speck]) -> Size {
  ring = specks.filter(speck => speck.fate == :ring)
  farthest = ring.map(speck => speck.position.length()).max() else 0.0
  ((farthest + 12.0 * band_width).clamp(edge, out_of_reach) / band_width).round().to_int_clamped()
}

fn bands(specks: [Speck]) -> List<Band> {
  count = band_count(specks)
  var weights = List.filled(count, 0.0), sums = List.filled(count, Color {})
  for speck in specks {
    if speck.fate != :ring { continue }
    distance = speck.position.length()
    nearest = (distance / band_width).round().to_int_clamped(0, count)
    for band in max(0, nearest - 10)..min(count, nearest + 11) {
      weight = light(F64(band) * band_width - distance) / distance
      weights[band] += weight
      sums[band] += color.of_material(speck.material) * weight
    }
  }

  List.filled_by(count, band => {
    weight = weights[band]
    if weight == 0.0 { return Band { color: color.space, opacity: 0.0 } }
    Band { color: sums[band] / weight, opacity: 0.92 * (1.0 - (-0.3 * weight).exp()) }
  })
}

// How much of a rock's light falls this far from its orbit: a fine line, within a soft haze.
fn light(away: F64) -> F64 {
  (-(away / 0.016).powi(2)).exp() + 0.12 * (-(away / 0.09).powi(2)).exp()
}

fn body_of(indexes: [Int], specks: [Speck]) -> Body {
  center = vector.mean(indexes.map(index => specks[index].position))
  members = indexes.map(index => Member {
    index,
    material: specks[index].material,
    offset: specks[index].position - center,
  })

  Body { center, members }
}

// How far round the body has gone since the flight ended. This is only for show.
pub fn Body.angle_after(self, time: F64) -> F64 { time / @center.length().pow(1.5) }

// Takes in every moonlet, and all of the ring but its stragglers.
pub fn Still.camera(self) -> Camera {
  ring = @loose.map(body => body.center.length()).sorted()
  var reach = max(2.8, ring.get(ring.size * 3 / 4) else 0.0)
  for body in @moonlets {
    // The margin below has room for a moonlet as large as one moon.
    extra = if body.members.size > rock_count { 0.3 } else { 0.0 }
    reach = max(reach, body.center.length() + extra)
  }

  Camera { extent: Vector { x: reach + 0.55, y: reach * 0.45 + 0.9 }, tilt: 1.0 }
}

// A moment at which the moonlets are clear of the planet and of each other, as far as they can be.
pub fn Still.best_time(self) -> F64 {
  soon = clearest_time(@moonlets, 60)

  // Moonlets in nearly the same orbit take many turns to part.
  if overlaps(@moonlets, soon) == 0 { soon } else { clearest_time(@moonlets, 600) }
}

fn clearest_time(moonlets: [Body], span: Size) -> F64 {
  times = List.filled_by(span, time => F64(time))
  times.max_by(time => (-overlaps(moonlets, time), clearance(moonlets, time))) else 0.0
}

// Room round a moonlet's outermost centers, for the rocks themselves and a little sky.
const gap = 0.04

// How many times a moonlet is behind the planet or touches another, when the orbits are tilted.
fn overlaps(moonlets: [Body], time: F64) -> Int {
  var count = 0, disks = List<(Vector, F64)>()
  for body in moonlets {
    place = body.center.turned(body.angle_after(time))
    center = Vector { x: place.x, y: place.y * camera.full_flattening }
    radius = enlargement * (body.members.map(member => member.offset.length()).max() else 0.0) + gap
    if center.y > 0.0 and center.length() < 1.0 + radius { count += 1 }
    count += disks.count(((other, its_radius)) => (other - center).length() < radius + its_radius)
    disks.push((center, radius))
  }

  count
}

// How far the nearest moonlet is to the side of the planet's center, up to a distance that's ample.
fn clearance(moonlets: [Body], time: F64) -> F64 {
  sideways = moonlets.map(body => body.center.turned(body.angle_after(time)).x.abs())
  min(2.4, sideways.min() else 0.0)
}
