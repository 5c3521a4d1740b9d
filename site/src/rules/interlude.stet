// The hours between the two weeks, in which the first moon's rocks run on through the second moon's
// delay and its wait.
part of flight

// After its delay, a second moon waits for up to this many hours, while a rock is this near to
// where it starts.
pub const longest_wait = 24
pub const clearance_km = 25_000

// The first moon's sky, so many `hours` after its week.
pub type Interlude {
  pub readonly launch: Launch,
  pub readonly hours: Int,
  pub readonly rocks: List<Rock>,
  logbook: Logbook,
}
  // As in a flight, every rock keeps its material, and is where the physics alone has taken it.
  claim @rocks.size == 360 and 0 <= @hours
  claim every i in 0..rock_count { @rocks[i].material == @launch.moon.material_at(i) }
  claim identical(rocks_left(@hours, @launch), some(@rocks))
  claim is_up_to_date(@logbook, @rocks)

pub fn Interlude.new(first_week: Flight) -> Interlude {
  require first_week.is_over() and first_week.second is none
  claim result.launch == first_week.launch and result.hours == 0
  claim identical(result.rocks, first_week.rocks) and identical(result.logbook, first_week.logbook)

  Interlude {
    launch: first_week.launch,
    hours: 0,
    rocks: first_week.rocks,
    logbook: first_week.logbook,
  }
}

// Takes the sky an hour further.
fn Interlude.run_on(edit self) {
  claim @launch == old @launch and @hours == old @hours + 1
  claim seen_after(@hours, @launch) is some(seen)
    and seen.size == @rocks.size
    and every i, track in old @logbook.tracks { @logbook.tracks[i] == track[1..] + [seen[i]] }

  for step in 0..steps_per_hour {
    invariant identical(
      rocks_after(last_step + @hours * steps_per_hour + step, @launch),
      some(@rocks),
    )

    @rocks = physics.after_step(@rocks)
  }

  @logbook.record(clumps.look(@rocks))
  @hours += 1
}

// The sky as it will be when this delay is over.
pub fn Interlude.delayed(self, delay: Delay) -> Interlude {
  require @hours <= delay
  claim result.launch == @launch and result.hours == delay
  claim @is_carried_on(result.logbook, delay - @hours)

  var sky = copy self
  while sky.hours < delay { sky.run_on() }

  sky
}

// The second moon at its start, in this sky, which has run on through its delay. It's none if the
// start doesn't clear in time.
pub fn Interlude.with_second(self, second: Launch) -> Flight? {
  require @hours == second.delay
  claim (result is none)
    == every hour in second.delay..=second.delay + 24 { not is_clear_after(hour, @launch) }
  claim if result is some(next) {
    next.launch == @launch and next.second == second and next.steps == 0
  }

  // Sending it moves no old rock, and changes no old rock's fate. Only waiting does.
  claim if is_start_clear(@rocks) {
    result is some(next) and next.hours_waited == 0 and every i, rock in @rocks {
      identical(next.rocks[i], rock) and next.logbook.fate(i) == @logbook.fate(i)
    }
  }

  claim if result is some(next) { @is_carried_on(next.logbook, next.hours_waited) }

  // It starts as one moonlet, and not on top of an old rock.
  claim if result is some(next) {
    every i in 0..rock_count {
      next.logbook.fate(rock_count + i) == :moonlet(rock_count) and not is_in_the_way(next.rocks[i])
    }
  }

  var sky = copy self
  while not is_start_clear(sky.rocks) {
    invariant every hour in second.delay..sky.hours { not is_clear_after(hour, @launch) }
    invariant second.delay <= sky.hours <= second.delay + longest_wait
    invariant identical(sky, self) or not is_start_clear(@rocks)

    if sky.hours == second.delay + longest_wait { return none }
    sky.run_on()
  }

  prove is_clear_after(sky.hours, @launch)
  var logbook = copy sky.logbook
  logbook.add_moon(rock_count)
  Flight {
    launch: @launch,
    second,
    hours_waited: sky.hours - second.delay,
    rocks: sky.rocks + second.rocks(),
    steps: 0,
    logbook,
  }
}

fn is_start_clear(rocks: [Rock]) -> Bool { not rocks.any(rock => is_in_the_way(rock)) }

fn is_in_the_way(rock: Rock) -> Bool {
  rock.place == :aloft
    and (rock.position - start).length() <= F64(clearance_km) / F64(launch.planet_km)
}

pub fn Interlude.specks(self) -> List<Speck> {
  claim are_specks_of(result, @rocks, @logbook) and agree_on_losses(result, @rocks)

  specks_of(@rocks, @logbook)
}

pub fn Interlude.census(self) -> Census {
  claim counts_every_rock(result, @specks(), @launch, none)

  Census.of(@specks())
}
