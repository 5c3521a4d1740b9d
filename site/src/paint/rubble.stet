// Draws rocks, whether they're loose or heaped into a moon.
import browser
import math { tau }
import ../rules/material { Material }
import ../rules/moon { Moon, pebbles, rock_count }
import ../rules/vector { Vector }
import ./camera { flipped }
import ./color
import ./pen { Pen }

// A rock on the canvas. Its index in the sky gives it its size and shape.
pub data Grain { index: Int, material: Material, pixel: Vector }

// From far away, rocks are drawn larger than life, or they'd vanish.
const least_pixels = 1.45

// `scale` is the pixels for each planet radius.
pub fn paint_grains(pen: Pen, grains: [Grain], scale: F64) {
  for material in Material.all {
    own = grains.filter(grain => grain.material == material)
    tint = color.of_material(material)
    pen.fill_style = tint.toward(color.space, 0.38).css()
    fill_pebbles(pen, own, scale, inset: 0.0)
    pen.fill_style = tint.css()
    fill_pebbles(pen, own, scale, inset: 0.2)
  }
}

// With an inset, this fills just the side of each rock that faces the sun.
fn fill_pebbles(pen: Pen, grains: [Grain], scale: F64, inset: F64 = 0.0) {
  pen.begin_path()
  for grain in grains {
    whole = max(least_pixels, pebbles[grain.index % rock_count].radius * scale)
    center = grain.pixel - whole * inset * 0.7
    (radius, slant) = (whole * (1.0 - inset), F64(grain.index))
    pen.move_to(center.x, center.y)
    pen.ellipse(center.x, center.y, radius * 1.12, radius * 0.94, slant, 0, tau)
  }

  pen.fill()
}

// A moon that hasn't been launched, turned counterclockwise by `angle`.
pub fn paint_moon(pen: Pen, moon: Moon, center: Vector, scale: F64, angle: F64) {
  grains = List.filled_by(pebbles.size, index => Grain {
    index,
    material: moon.material_at(index),
    pixel: center + flipped(pebbles[index].offset.turned(angle)) * scale,
  })

  paint_grains(pen, grains, scale)
}
