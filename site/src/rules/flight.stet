// A moon's week, from its launch to its portrait. A second moon's week carries on from the first's.
import ./census { Census, Speck }
import ./clumps { Sighting }
import ./launch { Delay, Launch, material_at, origin_at, rocks_sent, start, steps_per_hour }
import ./logbook { Logbook, looks_kept }
import ./material { Material }
import ./moon { rock_count }
import ./physics { Search }
import ./rock { Rock }

part flight_specs

pub const hours_in_flight = 7 * 24
pub const last_step = hours_in_flight * steps_per_hour

// After its delay, a second moon waits for up to this many hours, while a rock is this near to
// where it starts.
pub const longest_wait = 24
pub const clearance_km = 25_000

// `launch` is the first moon's. `steps` are those of the latest moon's week. `hours_run_on` come
// between the two weeks, and are the second moon's delay and then its wait.
pub type Flight {
  pub readonly launch: Launch,
  pub readonly second: Launch? = none,
  pub readonly hours_run_on: Int = 0,
  pub readonly rocks: List<Rock>,
  pub readonly steps: Int,
  logbook: Logbook,
}
  // No rock appears or vanishes, and each keeps the material that it had in its moon.
  claim @rocks.size == (if @second is none { 360 } else { 720 })
  claim @logbook.tracks.size == @rocks.size
  claim every i in 0..rock_count { @rocks[i].material == @launch.moon.material_at(i) }
  claim if @second is some(second) {
    every i in rock_count..@rocks.size {
      @rocks[i].material == second.moon.material_at(i - rock_count)
    }
  }
  claim 0 <= @steps <= last_step and 0 <= @hours_run_on
  claim @second is not none or @steps == last_step or @hours_run_on == 0
  // The rocks are where the physics alone has taken them since the launches, whatever else is done.
  claim match @second {
    none => identical(rocks_after(@steps + @hours_run_on * steps_per_hour, @launch), some(@rocks))
    some(second) =>
      identical(rocks_after_second(@steps, @launch, @hours_run_on, second), some(@rocks))
  }
  // A second moon never leaves before its delay is over, nor more than a day after that.
  claim if @second is some(second) { second.delay <= @hours_run_on <= second.delay + 24 }
  // It left at the first such hour that it could, so the two launches decide its wait.
  claim if @second is some(second) {
    is_clear_after(@hours_run_on, @launch)
      and every hour in second.delay..@hours_run_on { not is_clear_after(hour, @launch) }
  }
  // On the hour, and so at the end, the logbook has just the rocks that are gone as gone.
  claim if @steps % steps_per_hour == 0 { is_up_to_date(@logbook, @rocks) }

pub fn Flight.new(launch: Launch) -> Flight {
  claim result.launch == launch and result.second is none and result.steps == 0
  claim result.hours_run_on == 0
  claim every i, track in result.logbook.tracks {
    every sighting in track { sighting == clumps.look(result.rocks)[i] }
  }

  rocks = launch.rocks()
  Flight { launch, logbook: Logbook(clumps.look(rocks)), rocks, steps: 0 }
}

// Takes a first week's sky an hour further past its end.
fn Flight.run_on(edit self) {
  require @is_over() and @second is none
  claim @launch == old @launch and @second is none and @is_over()
  claim @hours_run_on == old @hours_run_on + 1
  claim seen_after(@hours_run_on, @launch) is some(seen)
    and seen.size == @rocks.size
    and every i, track in old @logbook.tracks { @logbook.tracks[i] == track[1..] + [seen[i]] }

  for step in 0..steps_per_hour {
    invariant identical(
      rocks_after(last_step + @hours_run_on * steps_per_hour + step, @launch),
      some(@rocks),
    )

    @rocks = physics.after_step(@rocks)
  }

  @logbook.record(clumps.look(@rocks))
  @hours_run_on += 1
}

// A first week's sky as it will be when this delay is over.
pub fn Flight.delayed(self, delay: Delay) -> Flight {
  require @is_over() and @second is none and @hours_run_on <= delay
  claim result.launch == @launch and result.second is none and result.is_over()
  claim result.hours_run_on == delay and @is_carried_on(result.logbook, delay - @hours_run_on)

  var sky = copy self
  while sky.hours_run_on < delay { sky.run_on() }

  sky
}

// The second moon at its start, in this sky, which has run on through its delay. It's none if the
// start doesn't clear in time.
pub fn Flight.with_second(self, second: Launch) -> Flight? {
  require @is_over() and @second is none and @hours_run_on == second.delay
  claim (result is none)
    == every hour in second.delay..=second.delay + 24 { not is_clear_after(hour, @launch) }
  claim if result is some(next) {
    next.launch == @launch and next.second == second and next.steps == 0
  }

  // Sending it moves no old rock, and changes no old rock's fate. Only waiting does.
  claim if is_start_clear(@rocks) {
    result is some(next) and next.hours_run_on == second.delay and every i, rock in @rocks {
      identical(next.rocks[i], rock) and next.logbook.fate(i) == @logbook.fate(i)
    }
  }

  claim if result is some(next) {
    @is_carried_on(next.logbook, next.hours_run_on - second.delay)
  }

  // It starts as one moonlet, and not on top of an old rock.
  claim if result is some(next) {
    every i in 0..rock_count {
      next.logbook.fate(rock_count + i) == :moonlet(rock_count) and not is_in_the_way(next.rocks[i])
    }
  }

  var sky = copy self
  while not is_start_clear(sky.rocks) {
    invariant every hour in second.delay..sky.hours_run_on { not is_clear_after(hour, @launch) }
    invariant second.delay <= sky.hours_run_on <= second.delay + longest_wait
    invariant identical(sky, self) or not is_start_clear(@rocks)

    if sky.hours_run_on == second.delay + longest_wait { return none }
    sky.run_on()
  }

  prove is_clear_after(sky.hours_run_on, @launch)
  var logbook = copy sky.logbook
  logbook.add_moon(rock_count)
  Flight { ..sky, second, rocks: sky.rocks + second.rocks(), steps: 0, logbook }
}

fn is_start_clear(rocks: [Rock]) -> Bool { not rocks.any(rock => is_in_the_way(rock)) }

fn is_in_the_way(rock: Rock) -> Bool {
  rock.place == :aloft
    and (rock.position - start).length() <= F64(clearance_km) / F64(launch.planet_km)
}

// Two moons' rocks can meet too fast for the quick search. One moon's keep it, since another
// search could change the flights of old links.
fn Flight.search(self) -> Search {
  claim (result == :each_step) == (@second is none)

  if @second is none { :each_step } else { :each_tick }
}

pub fn Flight.hour(self) -> Int { @steps / steps_per_hour }

// How long a second moon had to wait, once its delay was over.
pub fn Flight.hours_waited(self) -> Int {
  if @second is some(second) { @hours_run_on - second.delay } else { 0 }
}

pub fn Flight.is_over(self) -> Bool {
  claim result == (@hour() == 168)

  @steps == last_step
}

pub fn Flight.step(edit self) {
  // Only the forces move the rocks. The launch, the time and the logbook have no say.
  claim old @is_over() or identical(@rocks, physics.after_step(old @rocks, search: @search()))
  claim @launch == old @launch and @second == old @second and @hours_run_on == old @hours_run_on
  claim if old @is_over() { identical(self, old self) } else { @steps == old @steps + 1 }

  // The logbook gets one look at the real rocks each hour, and nothing in between.
  claim if not old @is_over() and @steps % steps_per_hour == 0 {
    every i, track in old @logbook.tracks {
      @logbook.tracks[i] == track[1..] + [clumps.look(@rocks)[i]]
    }
  } else {
    identical(@logbook, old @logbook)
  }

  if @is_over() { return }
  @rocks = physics.after_step(@rocks, search: @search())
  @steps += 1
  if @steps % steps_per_hour == 0 { @logbook.record(clumps.look(@rocks)) }
}

// Every rock, with its fate as of the latest hourly look.
pub fn Flight.specks(self) -> List<Speck> {
  claim result.size == @rocks.size
  claim every i, speck in result {
    speck.material == @rocks[i].material and speck.fate == @logbook.fate(i)
  }

  claim every i, speck in result { (speck.origin == :first) == (i < 360) }

  claim every i, speck in result { identical(speck.position, @rocks[i].position) }
  claim if @is_over() {
    every i, speck in result {
      (speck.fate == :fallen) == (@rocks[i].place == :fallen)
        and (speck.fate == :escaped) == (@rocks[i].place == :escaped)
    }
  }

  List.filled_by(@rocks.size, i => Speck {
    material: @rocks[i].material,
    fate: @logbook.fate(i),
    position: @rocks[i].position,
    origin: origin_at(i),
  })
}

pub fn Flight.census(self) -> Census {
  claim result.sorts(@specks()) and result.traces(@specks())
  claim result.all_rocks() == rocks_sent(@second)
  claim every material: Material {
    result.all_of(material)
      == range_list(0, rocks_sent(@second)).count(i => material_at(i, @launch, @second) == material)
  }

  Census.of(@specks())
}

pub fn Flight.finished(launch: Launch) -> Flight {
  claim result.launch == launch and result.second is none and result.is_over()

  var flight = Flight(launch)
  while not flight.is_over() { flight.step() }

  flight
}
