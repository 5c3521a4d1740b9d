// One moon's week, from its launch to its portrait.
import ./census { Census, Speck }
import ./clumps
import ./launch { Launch, steps_per_hour }
import ./logbook { Logbook }
import ./material { Material }
import ./moon { rock_count }
import ./physics { Rock }

pub const hours_in_flight = 7 * 24
pub const last_step = hours_in_flight * steps_per_hour

pub type Flight {
  pub readonly launch: Launch,
  pub readonly rocks: List<Rock>,
  pub readonly steps: Int,
  logbook: Logbook,
}
  // No rock appears or vanishes, and each keeps the material that it had in the moon.
  claim @rocks.size == rock_count and @logbook.tracks.size == rock_count
  claim every i, rock in @rocks { rock.material == @launch.moon.material_at(i) }
  claim 0 <= @steps <= last_step
  // The rocks are where the physics alone has taken them since the launch, whatever else is done.
  claim identical(rocks_after(@steps, @launch), some(@rocks))
  // On the hour, and so at the end, the logbook has just the rocks that are gone as gone.
  claim if @steps % steps_per_hour == 0 {
    every i, rock in @rocks {
      (@logbook.latest(i) == :fallen) == (rock.place == :fallen)
        and (@logbook.latest(i) == :escaped) == (rock.place == :escaped)
    }
  }

// It's none only if the physics panics on the way.
spec fn rocks_after(steps: Int, launch: Launch) -> List<Rock>? {
  if steps <= 0 { return launched(launch) }
  stepped(try rocks_after(steps - 1, launch))
}

fn launched(launch: Launch) -> List<Rock>? { launch.rocks() }
fn stepped(rocks: List<Rock>) -> List<Rock>? { physics.after_step(rocks) }

pub fn Flight.new(launch: Launch) -> Flight {
  claim result.launch == launch and result.steps == 0
  claim every i, track in result.logbook.tracks {
    every sighting in track { sighting == clumps.look(result.rocks)[i] }
  }

  rocks = launch.rocks()
  Flight { launch, logbook: Logbook(clumps.look(rocks)), rocks, steps: 0 }
}

pub fn Flight.hour(self) -> Int { @steps / steps_per_hour }

pub fn Flight.is_over(self) -> Bool {
  claim result == (@hour() == 168)

  @steps == last_step
}

pub fn Flight.step(edit self) {
  // Only the forces move the rocks. The launch, the time and the logbook have no say.
  claim old @is_over() or identical(@rocks, physics.after_step(old @rocks))
  claim @launch == old @launch
  claim if old @is_over() { identical(self, old self) } else { @steps == old @steps + 1 }

  // The logbook gets one look at the real rocks each hour, and nothing in between.
  claim if not old @is_over() and @steps % steps_per_hour == 0 {
    every i, track in old @logbook.tracks {
      @logbook.tracks[i] == track[1..] + [clumps.look(@rocks)[i]]
    }
  } else {
    identical(@logbook, old @logbook)
  }

  if @is_over() { return }
  @rocks = physics.after_step(@rocks)
  @steps += 1
  if @steps % steps_per_hour == 0 { @logbook.record(clumps.look(@rocks)) }
}

// Every rock, with its fate as of the latest hourly look.
pub fn Flight.specks(self) -> List<Speck> {
  claim result.size == rock_count
  claim every i, speck in result {
    speck.material == @launch.moon.material_at(i) and speck.fate == @logbook.fate(i)
  }

  claim every i, speck in result { identical(speck.position, @rocks[i].position) }
  claim if @is_over() {
    every i, speck in result {
      (speck.fate == :fallen) == (@rocks[i].place == :fallen)
        and (speck.fate == :escaped) == (@rocks[i].place == :escaped)
    }
  }

  List.filled_by(rock_count, i => Speck {
    material: @rocks[i].material,
    fate: @logbook.fate(i),
    position: @rocks[i].position,
  })
}

pub fn Flight.census(self) -> Census {
  claim result.sorts(@specks())
  claim result.all_rocks() == rock_count
  claim every material: Material {
    result.all_of(material)
      == range_list(0, rock_count).count(i => @launch.moon.material_at(i) == material)
  }

  Census.of(@specks())
}

pub fn Flight.finished(launch: Launch) -> Flight {
  claim result.launch == launch and result.is_over()

  var flight = Flight(launch)
  while not flight.is_over() { flight.step() }

  flight
}
