// The backdrop of every picture: the stars, and the planet.
import browser
import math { pi, tau }
import random
import ../rules/planet { Planet }
import ../rules/vector { Vector }
import ./camera { Lens }
import ./color { Color, hex }
import ./pen { Pen, circle, glow }

// A star's place is a fraction of the canvas's width and height.
data Star { place: Vector, size: F64, brightness: F64 }

const stars: List<Star> = scattered_stars()

fn scattered_stars() -> List<Star> {
  var rng = random.new(7)
  List.filled_by(240, _ => Star {
    place: Vector { x: rng.float(), y: rng.float() },
    size: 0.7 + 0.8 * rng.float().powi(4),
    brightness: 0.1 + 0.4 * rng.float().powi(2),
  })
}

pub fn paint_space(pen: Pen, size: Vector, planet: Planet) {
  pen.fill_style = color.space.css()
  pen.fill_rect(0, 0, size.x, size.y)
  glow(pen, size * 0.12, 0.0, size.length() * 0.6, hex(0x33408f), 0.26)
  glow(pen, size * 0.9, 0.0, size.length() * 0.5, hex(planet.deep), 0.16)

  // The stars stay faint, so that nobody takes them for rocks.
  pen.fill_style = "#cdd5ff"
  for star in stars {
    pen.global_alpha = star.brightness
    pen.fill_rect(star.place.x * size.x, star.place.y * size.y, star.size, star.size)
  }

  pen.global_alpha = 1
}

pub fn paint_planet(pen: Pen, lens: Lens, planet: Planet) {
  glow(pen, lens.planet, lens.scale * 0.96, lens.scale * 1.3, hex(planet.pale), 0.2)
  pen.save()
  pen.translate(lens.planet.x, lens.planet.y)
  pen.scale(lens.scale, lens.scale)
  paint_clouds(pen, planet)
  paint_night(pen)
  pen.restore()
}

// The globe is a stack of slices from south to north, each of which leaves a band of the last.
fn paint_clouds(pen: Pen, planet: Planet) {
  slices = 56
  rise = (1.0 - camera.full_flattening.powi(2)).sqrt()
  pen.save()
  pen.begin_path()
  circle(pen, Vector {}, 1.0)
  pen.clip()
  pen.rotate(-camera.full_roll)
  pen.fill_style = hex(planet.deep).css()
  pen.fill_rect(-1, -1, 2, 2)
  for slice in 0..slices {
    latitude = pi * ((F64(slice) + 0.5) / F64(slices) - 0.5)
    radius = latitude.cos() * 1.02
    pen.fill_style = cloud_color(planet, latitude).css()
    pen.begin_path()
    pen.ellipse(0, -latitude.sin() * rise, radius, radius * camera.full_flattening, 0, 0, tau)
    pen.fill()
  }

  pen.restore()
}

fn cloud_color(planet: Planet, latitude: F64) -> Color {
  shift = F64(Int(planet)) * 1.7
  stripes = 0.22 * (latitude * 9.0 + shift).sin() + 0.13 * (latitude * 23.0 - shift).sin()
  hex(planet.deep).toward(hex(planet.pale), 0.25 + 0.4 * latitude.cos() + stripes)
}

// The sun is beyond the top left corner.
fn paint_night(pen: Pen) {
  shade = pen.create_radial_gradient(-0.5, -0.4, 0.0, -0.35, -0.28, 1.42)
  shade.add_color_stop(0, color.white.css(alpha: 0.16))
  shade.add_color_stop(0.4, color.space.css(alpha: 0.04))
  shade.add_color_stop(0.72, color.space.css(alpha: 0.5))
  shade.add_color_stop(0.92, color.space.css(alpha: 0.9))
  shade.add_color_stop(1, color.space.css(alpha: 0.94))
  pen.fill_style = shade

  // A little overlap covers the clouds' blurred edge.
  pen.begin_path()
  circle(pen, Vector {}, 1.008)
  pen.fill()
}
