// Draws a finished planet, with its ring and its moonlets.
import browser
import math { pi }
import ../rules/planet { Planet }
import ../rules/vector { Vector }
import ./camera { Lens, flipped }
import ./color
import ./pen { Pen, glow }
import ./rubble { Grain }
import ./sky
import ./still { Band, Body, Still }

type Half = far | near

// `exposure` fades the portrait's look in from 0 to 1, and `time` turns the ring.
pub fn paint(pen: Pen, lens: Lens, planet: Planet, result: Still, exposure: F64, time: F64) {
  for half in Half.all {
    if half == :near { sky.paint_planet(pen, lens, planet) }
    paint_bands(pen, lens, result.bands, half, exposure)
    paint_bodies(pen, lens, result, half, exposure, time)
  }
}

fn paint_bands(pen: Pen, lens: Lens, bands: [Band], half: Half, exposure: F64) {
  pen.save()
  pen.translate(lens.planet.x, lens.planet.y)
  pen.rotate(-lens.roll)

  // The halves meet on the planet's widest line, but only the planet hides the far one. So all of
  // the ring is drawn behind it, and just the part that crosses it is drawn again, with no seam.
  if half == :near {
    pen.begin_path()
    pen.arc(0, 0, lens.scale * 1.008, 0, pi)
    pen.clip()
  }

  pen.scale(lens.scale, lens.scale * lens.flattening)
  rim = F64(bands.size) * still.band_width
  light = pen.create_radial_gradient(0, 0, 0, 0, 0, rim)
  for number, band in bands {
    light.add_color_stop(F64(number) * still.band_width / rim, band.color.css(alpha: band.opacity))
  }

  pen.global_alpha = exposure
  pen.fill_style = light
  pen.fill_rect(-rim, -rim, 2.0 * rim, 2.0 * rim)
  if half == :far { paint_shadow(pen) }
  pen.restore()
}

// The planet's shadow, lying across the ring.
fn paint_shadow(pen: Pen) {
  pen.rotate(-0.12)
  pen.scale(3.3, 1.0)
  shade = pen.create_radial_gradient(0, 0, 0.86, 0, 0, 1.0)
  shade.add_color_stop(0, color.space.css(alpha: 0.7))
  shade.add_color_stop(1, color.space.css(alpha: 0.0))
  pen.fill_style = shade
  pen.fill_rect(0, -1, 1, 2)
}

// Moonlets aren't flattened, so that they stay round.
fn paint_bodies(pen: Pen, lens: Lens, result: Still, half: Half, exposure: F64, time: F64) {
  scale = lens.scale * (1.0 + (still.enlargement - 1.0) * exposure)
  var loose = List<Grain>(), heaped = List<Grain>()
  for body in result.loose {
    if placed(body, lens, half, scale, time) is some((_, grains)) { loose.extend(grains) }
  }

  for body in result.moonlets {
    (pixel, grains) = placed(body, lens, half, scale, time) else continue
    radius = 0.016 * F64(grains.size).sqrt() * scale
    glow(pen, pixel, radius * 0.5, radius * 2.0 + 6.0, color.white, 0.3 * exposure)
    heaped.extend(grains)
  }

  rubble.paint_grains(pen, loose, lens.scale * 0.8)
  rubble.paint_grains(pen, heaped, scale)
}

// The pixel at the body's center, and its rocks. It's none if the body is in the other half.
fn placed(body: Body, lens: Lens, half: Half, scale: F64, time: F64) -> (Vector, List<Grain>)? {
  angle = body.angle_after(time)
  center = body.center.turned(angle)
  if (center.y > 0.0) != (half == :far) { return none }
  pixel = lens.pixel(center)
  grains = body.members.map(member => Grain {
    index: member.index,
    material: member.material,
    pixel: pixel + flipped(member.offset.turned(angle)) * scale,
  })

  (pixel, grains)
}
