// The words that a flight's claims use. They say what the physics alone makes of the launches, and
// the page runs none of them.
part of flight

// The first moon's rocks, so many steps after its launch.
spec fn rocks_after(steps: Int, launch: Launch) -> List<Rock>? {
  if steps <= 0 { return launched(launch) }
  stepped(try rocks_after(steps - 1, launch), :each_step)
}

// The first moon's rocks, so many hours after its week.
spec fn rocks_left(hours: Int, launch: Launch) -> List<Rock>? {
  rocks_after(last_step + hours * steps_per_hour, launch)
}

// Both moons' rocks, so many steps after the second left, which was `hours` after the first week.
spec fn rocks_after_second(steps: Int, first: Launch, hours: Int, second: Launch) -> List<Rock>? {
  if steps <= 0 { return joined(try rocks_left(hours, first), second) }
  stepped(try rocks_after_second(steps - 1, first, hours, second), :each_tick)
}

spec fn is_clear_after(hours: Int, launch: Launch) -> Bool {
  rocks_left(hours, launch) is some(rocks) and is_start_clear(rocks)
}

spec fn seen_after(hours: Int, launch: Launch) -> List<Sighting>? {
  looked_at(try rocks_left(hours, launch))
}

// These four never return none when they're run. But to a proof, an optional is none if its call
// panics or runs out of memory, and only that lets a recursive spec function rely on what the code
// gives (`stet doc PROVE-MORE.grows`). It's also the only way that the rocks above can be none.
fn launched(launch: Launch) -> List<Rock>? { launch.rocks() }
fn joined(rocks: List<Rock>, launch: Launch) -> List<Rock>? { rocks + launch.rocks() }
fn looked_at(rocks: List<Rock>) -> List<Sighting>? { clumps.look(rocks) }

fn stepped(rocks: List<Rock>, search: Search) -> List<Rock>? {
  physics.after_step(rocks, search: search)
}

// The logbook has just the rocks that are gone as gone.
spec fn is_up_to_date(logbook: Logbook, rocks: [Rock]) -> Bool {
  logbook.tracks.size == rocks.size and every i, rock in rocks {
    match logbook.latest(i) {
      :in_clump(first) => rock.place == :aloft and first <= i
      :fallen => rock.place == :fallen
      :escaped => rock.place == :escaped
    }
  }
}

// The later logbook has the first moon's rocks as this one does, with one more look at the real
// rocks for each of these further hours.
spec fn Flight.is_carried_on(self, later: Logbook, hours: Int) -> Bool {
  newest = looks_kept - 1
  0 <= hours and later.tracks.size >= @rocks.size and every i, track in @logbook.tracks {
    every look in 0..=newest {
      if look + hours <= newest {
        later.tracks[i][look] == track[look + hours]
      } else {
        seen_after(@hours_run_on + hours - (newest - look), @launch) is some(seen)
          and seen.get(i) == later.tracks[i][look]
      }
    }
  }
}
