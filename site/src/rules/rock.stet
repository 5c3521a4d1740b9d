// A rock as the forces see it.
import ./material { Material }
import ./vector { Vector }

// A rock's mass is this times its density and the square of its radius.
pub const mass_scale = 0.045

pub type Place = aloft | fallen | escaped

pub data Rock {
  material: Material,
  radius: F64,
  position: Vector,
  velocity: Vector,
  place: Place = :aloft,
}

pub fn Rock.mass(self) -> F64 { mass_scale * @material.density * @radius * @radius }
