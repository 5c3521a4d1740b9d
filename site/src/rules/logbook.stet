// Tells moonlets from ring rocks by who has stayed with whom. The sky is looked at once an hour,
// and a rock is in a moonlet if it's one of ten or more that have shared a clump at every look for
// a whole day. Two such groups that meet are one moonlet at once, since the player sees one body.
import json { Json }
import ./clumps { Sighting }

pub const smallest_moonlet = 10

// A day has a look at each end.
pub const looks_kept = 25

// What has become of a rock. A moonlet has the number of the clump that it's in now.
pub type Fate = ring | moonlet(Int) | fallen | escaped
pub Fate is Json

// Each rock's last day of sightings, oldest first. Rocks have stayed together for all that time
// just when their tracks are equal.
pub type Logbook { pub readonly tracks: List<List<Sighting>> }
  claim every track in @tracks { track.size == looks_kept }

// Whatever is together at the first look is taken to have been so for a long time.
pub fn Logbook.new(seen: [Sighting]) -> Logbook {
  claim result.tracks.size == seen.size
  claim every rock, track in result.tracks {
    every sighting in track { sighting == seen[rock] }
  }

  Logbook { tracks: seen.map(sighting => List.filled(looks_kept, sighting)) }
}

pub fn Logbook.record(edit self, seen: [Sighting]) {
  require seen.size == @tracks.size
  claim @tracks.size == old @tracks.size
  claim every rock, track in old @tracks { @tracks[rock] == track[1..] + [seen[rock]] }

  for rock, edit track in @tracks {
    _ = track.remove(0)
    track.push(seen[rock])
  }
}

// Takes in a new moon's rocks, as one clump that has been whole for a long time.
pub fn Logbook.add_moon(edit self, count: Size) {
  // A clump is numbered by its first rock, so the moon's number is a new one.
  proved require every rock in 0..@tracks.size { @latest(rock) != :in_clump(@tracks.size) }

  spec earlier = old @tracks.size
  claim @tracks.size == earlier + count
  claim every rock, track in old @tracks { @tracks[rock] == track }
  claim every rock in earlier..@tracks.size {
    every sighting in @tracks[rock] { sighting == :in_clump(earlier) }
  }

  // No moonlet is made or ended among the earlier rocks, and the moon is one of its own.
  claim every rock in 0..earlier { @fate(rock) == (old self).fate(rock) }
  claim every rock in earlier..@tracks.size {
    count < smallest_moonlet or @fate(rock) == :moonlet(earlier)
  }

  whole = List.filled(looks_kept, Sighting.in_clump(@tracks.size))
  @tracks.grow_by(count, whole)
}

pub fn Logbook.latest(self, rock: Int) -> Sighting {
  require 0 <= rock < @tracks.size
  claim never panics
  claim result == @tracks[rock].last()

  @tracks[rock][looks_kept - 1]
}

pub fn Logbook.fate(self, rock: Int) -> Fate {
  require 0 <= rock < @tracks.size
  claim never panics
  claim (result == :fallen) == (@latest(rock) == :fallen)
  claim (result == :escaped) == (@latest(rock) == :escaped)
  claim if @latest(rock) is :in_clump(clump) {
    result == if @company(rock) >= smallest_moonlet { Fate.moonlet(clump) } else { Fate.ring }
  }

  match @latest(rock) {
    :in_clump(clump) if @company(rock) >= smallest_moonlet => :moonlet(clump)
    :in_clump(_) => :ring
    :fallen => :fallen
    :escaped => :escaped
  }
}

// How many rocks have been seen with this one at every look, counting itself.
fn Logbook.company(self, rock: Int) -> Int {
  require 0 <= rock < @tracks.size
  claim never panics

  @tracks.count(track => track == @tracks[rock])
}

// The first two proofs say which rocks are in moonlets, and the other three which moonlet.

// The rule in README.md's own numbers: a rock that's aloft is in a moonlet just when 10 or more,
// counting itself, were in its clump at all of the last 25 looks. Just the other aloft rocks are
// ring, so lasting company is never passed over.
pub proof fn ten_rocks_for_a_day(book: Logbook, rock: Int) {
  require 0 <= rock < book.tracks.size

  spec own = book.tracks[rock]
  spec has_company = book.tracks.count(track => track == own) >= 10
  claim own.size == 25
  claim (book.fate(rock) is :moonlet(_)) == (own[24] is :in_clump(_) and has_company)
  claim (book.fate(rock) == :ring) == (own[24] is :in_clump(_) and not has_company)
}

// A chance meeting never makes a moonlet. If a rock was in a small clump at any look in the last
// day, it isn't counted in one, however large its clump is now.
pub proof fn a_moonlet_has_lasted(book: Logbook, rock: Int, look: Int) {
  require 0 <= rock < book.tracks.size and 0 <= look < looks_kept
  claim if book.fate(rock) is :moonlet(_) {
    book.tracks.count(track => track[look] == book.tracks[rock][look]) >= smallest_moonlet
  }
}

// Rocks that have stayed together are never split between a moonlet and the ring, or two moonlets.
pub proof fn companions_share_a_fate(book: Logbook, first: Int, second: Int) {
  require 0 <= first < book.tracks.size and 0 <= second < book.tracks.size
  claim if book.tracks[first] == book.tracks[second] { book.fate(first) == book.fate(second) }
}

// Moonlets are counted as one just when they're in one clump now, however lately they met.
pub proof fn one_body_is_one_moonlet(book: Logbook, first: Int, second: Int) {
  require 0 <= first < book.tracks.size and 0 <= second < book.tracks.size
  claim if book.fate(first) is :moonlet(_) and book.fate(second) is :moonlet(_) {
    (book.fate(first) == book.fate(second))
      == (book.tracks[first].last() == book.tracks[second].last())
  }
}

// No moonlet is ever listed with fewer than ten rocks.
pub proof fn a_moonlet_is_large_enough(book: Logbook, rock: Int) {
  require 0 <= rock < book.tracks.size
  claim if book.fate(rock) is :moonlet(clump) {
    range_list(0, book.tracks.size).count(other => book.fate(other) == :moonlet(clump))
      >= smallest_moonlet
  }

  rocks = range_list(0, book.tracks.size)
  prove rocks.count(other => book.tracks[other] == book.tracks[rock]) == book.company(rock)
  prove every other in rocks {
    if book.tracks[other] == book.tracks[rock] { book.fate(other) == book.fate(rock) }
  }
}
