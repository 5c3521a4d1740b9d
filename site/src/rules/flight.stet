// One moon's week, from its launch to its portrait.
import ./census { Census, Speck }
import ./clumps
import ./launch { Launch, steps_per_hour }
import ./logbook { Logbook }
import ./material { Material }
import ./moon { rock_count }
import ./physics { Rock }

pub const hours_in_flight = 7 * 24
pub const last_step = hours_in_flight * steps_per_hour

pub type Flight {
  pub readonly launch: Launch,
  pub readonly rocks: List<Rock>,
  pub readonly steps: Int,
  logbook: Logbook,
}
  // No rock appears or vanishes, and each keeps the material that it had in the moon.
  claim @rocks.size == rock_count and @logbook.tracks.size == rock_count
  claim every i, rock in @rocks { rock.material == @launch.moon.material_at(i) }
  claim 0 <= @steps <= last_step
  // On the hour, and so at the end, the logbook has just the rocks that are gone as gone.
  claim if @steps % steps_per_hour == 0 {
    every i, rock in @rocks {
      (@logbook.latest(i) == :fallen) == (rock.place == :fallen)
        and (@logbook.latest(i) == :escaped) == (rock.place == :escaped)
    }
  }

pub fn Flight.new(launch: Launch) -> Flight {
  rocks = launch.rocks()
  Flight { launch, logbook: Logbook(clumps.look(rocks)), rocks, steps: 0 }
}

pub fn Flight.hour(self) -> Int { @steps / steps_per_hour }
pub fn Flight.is_over(self) -> Bool { @steps == last_step }

pub fn Flight.step(edit self) {
  // Only the forces move the rocks. The launch, the time and the logbook have no say.
  claim old @is_over() or identical(@rocks, physics.after_step(old @rocks))
  claim if old @is_over() { identical(self, old self) } else { @steps == old @steps + 1 }

  // The logbook gets one look at the real rocks each hour, and nothing in between.
  claim if not old @is_over() and @steps % steps_per_hour == 0 {
    every i, track in old @logbook.tracks {
      @logbook.tracks[i] == track[1..] + [clumps.look(@rocks)[i]]
    }
  } else {
    identical(@logbook, old @logbook)
  }

  if @is_over() { return }
  @rocks = physics.after_step(@rocks)
  @steps += 1
  if @steps % steps_per_hour == 0 { @logbook.record(clumps.look(@rocks)) }
}

// Every rock, with its fate as of the latest hourly look.
pub fn Flight.specks(self) -> List<Speck> {
  claim result.size == rock_count
  claim every i, speck in result {
    speck.material == @launch.moon.material_at(i) and speck.fate == @logbook.fate(i)
  }

  claim if @is_over() {
    every i, speck in result {
      (speck.fate == :fallen) == (@rocks[i].place == :fallen)
        and (speck.fate == :escaped) == (@rocks[i].place == :escaped)
    }
  }

  List.filled_by(rock_count, i => Speck {
    material: @rocks[i].material,
    fate: @logbook.fate(i),
    position: @rocks[i].position,
  })
}

pub fn Flight.census(self) -> Census {
  claim result.sorts(@specks())
  claim result.all_rocks() == rock_count
  claim every material: Material {
    result.all_of(material)
      == range_list(0, rock_count).count(i => @launch.moon.material_at(i) == material)
  }

  Census.of(@specks())
}

pub fn Flight.finished(launch: Launch) -> Flight {
  var flight = Flight(launch)
  while not flight.is_over() { flight.step() }

  flight
}
