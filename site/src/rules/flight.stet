// A moon's week, from its launch to its portrait. A second moon's week carries on from the first's,
// by way of interlude.stet. The words that the claims use are in flight_specs.stet.
import ./census { Census, Speck }
import ./clumps { Sighting }
import ./launch { Delay, Launch, material_at, origin_at, rocks_sent, start, steps_per_hour }
import ./logbook { Logbook, looks_kept }
import ./material { Material }
import ./moon { rock_count }
import ./physics { Search }
import ./rock { Rock }

part flight_specs, interlude

pub const hours_in_flight = 7 * 24
pub const last_step = hours_in_flight * steps_per_hour

// It's a second week if it has a `second` launch. `launch` is always the first moon's, and
// `hours_waited` is how long the second had to wait once its delay was over.
pub type Flight {
  pub readonly launch: Launch,
  pub readonly second: Launch? = none,
  pub readonly hours_waited: Int = 0,
  pub readonly rocks: List<Rock>,
  pub readonly steps: Int,
  logbook: Logbook,
}
  // No rock appears or vanishes, and each keeps the material that it had in its moon.
  claim @rocks.size == (if @second is none { 360 } else { 720 })
  claim @logbook.tracks.size == @rocks.size
  claim every i in 0..rock_count { @rocks[i].material == @launch.moon.material_at(i) }
  claim if @second is some(second) {
    every i in rock_count..@rocks.size {
      @rocks[i].material == second.moon.material_at(i - rock_count)
    }
  }
  claim 0 <= @steps <= last_step
  // The rocks are where the physics alone has taken them since the launches, whatever else is done.
  claim match @second {
    none => identical(rocks_after(@steps, @launch), some(@rocks))
    some(second) => identical(
      rocks_after_second(@steps, @launch, second.delay + @hours_waited, second),
      some(@rocks),
    )
  }
  // A second moon never leaves before its delay is over, nor more than a day after that.
  claim if @second is none { @hours_waited == 0 } else { 0 <= @hours_waited <= 24 }
  // It left at the first such hour that it could, so the two launches decide its wait.
  claim if @second is some(second) {
    is_clear_after(second.delay + @hours_waited, @launch)
      and every hour in second.delay..second.delay + @hours_waited {
        not is_clear_after(hour, @launch)
      }
  }
  // On the hour, and so at the end, the logbook has just the rocks that are gone as gone.
  claim if @steps % steps_per_hour == 0 { is_up_to_date(@logbook, @rocks) }

pub fn Flight.new(launch: Launch) -> Flight {
  claim result.launch == launch and result.second is none and result.steps == 0
  claim every i, track in result.logbook.tracks {
    every sighting in track { sighting == clumps.look(result.rocks)[i] }
  }

  rocks = launch.rocks()
  Flight { launch, logbook: Logbook(clumps.look(rocks)), rocks, steps: 0 }
}

// Two moons' rocks can meet too fast for the quick search. One moon's keep it, since another
// search could change the flights of old links.
fn Flight.search(self) -> Search {
  claim (result == :each_step) == (@second is none)

  if @second is none { :each_step } else { :each_tick }
}

pub fn Flight.hour(self) -> Int { @steps / steps_per_hour }

pub fn Flight.is_over(self) -> Bool {
  claim result == (@hour() == 168)

  @steps == last_step
}

pub fn Flight.step(edit self) {
  // Only the forces move the rocks. The launch, the time and the logbook have no say.
  claim old @is_over() or identical(@rocks, physics.after_step(old @rocks, search: @search()))
  claim @launch == old @launch and @second == old @second and @hours_waited == old @hours_waited
  claim if old @is_over() { identical(self, old self) } else { @steps == old @steps + 1 }

  // The logbook gets one look at the real rocks each hour, and nothing in between.
  claim if not old @is_over() and @steps % steps_per_hour == 0 {
    every i, track in old @logbook.tracks {
      @logbook.tracks[i] == track[1..] + [clumps.look(@rocks)[i]]
    }
  } else {
    identical(@logbook, old @logbook)
  }

  if @is_over() { return }
  @rocks = physics.after_step(@rocks, search: @search())
  @steps += 1
  if @steps % steps_per_hour == 0 { @logbook.record(clumps.look(@rocks)) }
}

pub fn Flight.specks(self) -> List<Speck> {
  claim are_specks_of(result, @rocks, @logbook)
  claim if @is_over() { agree_on_losses(result, @rocks) }

  specks_of(@rocks, @logbook)
}

// Every rock, with its fate as of the latest hourly look.
fn specks_of(rocks: [Rock], logbook: Logbook) -> List<Speck> {
  List.filled_by(rocks.size, i => Speck {
    material: rocks[i].material,
    fate: logbook.fate(i),
    position: rocks[i].position,
    origin: origin_at(i),
  })
}

pub fn Flight.census(self) -> Census {
  claim counts_every_rock(result, @specks(), @launch, @second)

  Census.of(@specks())
}

pub fn Flight.finished(launch: Launch) -> Flight {
  claim result.launch == launch and result.second is none and result.is_over()

  var flight = Flight(launch)
  while not flight.is_over() { flight.step() }

  flight
}
