// The words that the claims of Flight and Interlude use. The page runs none of them.
part of flight

// The first moon's rocks, so many steps after its launch.
spec fn rocks_after(steps: Int, launch: Launch) -> List<Rock>? {
  if steps <= 0 { return launched(launch) }
  stepped(try rocks_after(steps - 1, launch), :each_step)
}

// The first moon's rocks, so many hours after its week.
spec fn rocks_left(hours: Int, launch: Launch) -> List<Rock>? {
  rocks_after(last_step + hours * steps_per_hour, launch)
}

// Both moons' rocks, so many steps after the second left, which was `hours` after the first week.
spec fn rocks_after_second(steps: Int, first: Launch, hours: Int, second: Launch) -> List<Rock>? {
  if steps <= 0 { return joined(try rocks_left(hours, first), second) }
  stepped(try rocks_after_second(steps - 1, first, hours, second), :each_tick)
}

spec fn is_clear_after(hours: Int, launch: Launch) -> Bool {
  rocks_left(hours, launch) is some(rocks) and is_start_clear(rocks)
}

spec fn seen_after(hours: Int, launch: Launch) -> List<Sighting>? {
  looked_at(try rocks_left(hours, launch))
}

// These four never return none when they're run. But to a proof, an optional is none if its call
// panics or runs out of memory, and only that lets a recursive spec function rely on what the code
// gives (`stet doc PROVE-MORE.grows`). It's also the only way that the rocks above can be none.
fn launched(launch: Launch) -> List<Rock>? { launch.rocks() }
fn joined(rocks: List<Rock>, launch: Launch) -> List<Rock>? { rocks + launch.rocks() }
fn looked_at(rocks: List<Rock>) -> List<Sighting>? { clumps.look(rocks) }

fn stepped(rocks: List<Rock>, search: Search) -> List<Rock>? {
  physics.after_step(rocks, search: search)
}

// The logbook has just the rocks that are gone as gone.
spec fn is_up_to_date(logbook: Logbook, rocks: [Rock]) -> Bool {
  logbook.tracks.size == rocks.size and every i, rock in rocks {
    match logbook.latest(i) {
      :in_clump(first) => rock.place == :aloft and first <= i
      :fallen => rock.place == :fallen
      :escaped => rock.place == :escaped
    }
  }
}

// The later logbook has the first moon's rocks as this one does, with one more look at the real
// rocks for each of these further hours.
spec fn Interlude.is_carried_on(self, later: Logbook, hours: Int) -> Bool {
  newest = looks_kept - 1
  0 <= hours and later.tracks.size >= @rocks.size and every i, track in @logbook.tracks {
    every look in 0..=newest {
      if look + hours <= newest {
        later.tracks[i][look] == track[look + hours]
      } else {
        seen_after(@hours + hours - (newest - look), @launch) is some(seen)
          and seen.get(i) == later.tracks[i][look]
      }
    }
  }
}

// There's a speck for each rock, with its material, its position, its moon and the logbook's fate.
spec fn are_specks_of(specks: [Speck], rocks: [Rock], logbook: Logbook) -> Bool {
  specks.size == rocks.size == logbook.tracks.size and every i, speck in specks {
    speck.material == rocks[i].material
      and identical(speck.position, rocks[i].position)
      and (speck.origin == :first) == (i < 360)
      and speck.fate == logbook.fate(i)
  }
}

spec fn agree_on_losses(specks: [Speck], rocks: [Rock]) -> Bool {
  specks.size == rocks.size and every i, speck in specks {
    (speck.fate == :fallen) == (rocks[i].place == :fallen)
      and (speck.fate == :escaped) == (rocks[i].place == :escaped)
  }
}

// The census is of these specks, and adds up to the moons that were sent, material by material.
spec fn counts_every_rock(census: Census, specks: [Speck], first: Launch, second: Launch?) -> Bool {
  census.sorts(specks)
    and census.traces(specks)
    and census.all_rocks() == rocks_sent(second)
    and every material: Material {
      census.all_of(material)
        == range_list(0, rocks_sent(second)).count(i => material_at(i, first, second) == material)
    }
}
