// What the player has chosen.
import ./rules/launch { Launch }

pub var launch = Launch { moon: :pearl, height: 60, speed: 80, spin: 0 }

pub fn aim(chosen: Launch) { @launch = chosen }
