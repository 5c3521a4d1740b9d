// Draws a flight as it happens.
import browser
import ../rules/census { Speck }
import ../rules/material { Material }
import ../rules/physics
import ../rules/rock { Rock }
import ../rules/vector { Vector }
import ./camera { Lens }
import ./color
import ./pen { Pen, glow }
import ./rubble { Grain }

// `ahead` is the time since the last step, and `specks` has the rocks' fates.
pub fn paint_rocks(pen: Pen, lens: Lens, rocks: [Rock], specks: [Speck], ahead: F64) {
  var grains = List<Grain>(), loose = List<Rock>()
  for index, rock in rocks {
    if rock.place != :aloft { continue }
    position = rock.position + rock.velocity * ahead
    grains.push(Grain { index, material: rock.material, pixel: lens.pixel(position) })
    if specks[index].fate == :ring { loose.push(Rock { ..rock, position }) }
  }

  // Trails of several lengths add up to one that fades.
  for time in [0.25, 0.7, 1.5] { paint_trails(pen, lens, loose, time) }

  rubble.paint_grains(pen, grains, lens.scale)
}

// Each trail is the curve that the planet's gravity alone would have brought the rock along.
fn paint_trails(pen: Pen, lens: Lens, rocks: [Rock], time: F64) {
  pen.line_width = 1.5
  for material in Material.all {
    pen.begin_path()
    for rock in rocks {
      if rock.material != material { continue }
      back = min(time, time * rock.position.length() / 2.5)
      bend = physics.planet_pull(rock.position, Vector {}) * (back * back / 2.0)
      head = lens.pixel(rock.position)
      middle = lens.pixel(rock.position - rock.velocity * (back / 2.0))
      tail = lens.pixel(rock.position - rock.velocity * back + bend)
      pen.move_to(head.x, head.y)
      pen.quadratic_curve_to(middle.x, middle.y, tail.x, tail.y)
    }

    pen.stroke_style = color.of_material(material).css(alpha: 0.11)
    pen.stroke()
  }
}

// The flash where each rock has hit the clouds, by the rock's index, and its age in seconds.
pub type Flashes { ages: Map<Int, F64> = Map() }

const flash_seconds = 1.4

pub fn Flashes.new() -> Flashes { Flashes {} }

pub fn Flashes.follow(edit self, rocks: [Rock], seconds: F64) {
  @ages.retain((index, _) => index < rocks.size and rocks[index].place == :fallen)
  for index, rock in rocks {
    if rock.place == :fallen { @ages.get_or_insert(index, 0.0) += seconds }
  }
}

pub fn Flashes.paint(self, pen: Pen, lens: Lens, rocks: [Rock]) {
  pen.global_composite_operation = :lighter
  for index, age in @ages {
    left = 1.0 - age / flash_seconds
    if left <= 0.0 { continue }
    pixel = lens.pixel(rocks[index].position)
    glow(pen, pixel, 0.0, lens.scale * (0.24 - 0.14 * left), color.hex(0xff6a26), 0.14 * left)
    glow(pen, pixel, 0.0, lens.scale * 0.03 + 2.0, color.hex(0xffe2b0), left * left)
  }

  pen.global_composite_operation = :source_over
}
