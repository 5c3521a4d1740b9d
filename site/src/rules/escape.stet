// Which rocks leave the sky at its edge. This never moves a rock.
import ./clumps
import ./physics { Rock, edge }

pub fn let_go(edit rocks: List<Rock>) {
  claim rocks.size == old rocks.size
  claim every i, rock in old rocks {
    identical(rocks[i], rock)
      or (rock.place == :aloft and identical(rocks[i], Rock { ..rock, place: :escaped }))
  }

  // A clump of 10 or more goes as soon as all of it is over 400,000 km above the clouds, which is 9
  // from the planet's center. Any other rock goes as soon as it's there itself.
  spec seen = clumps.look(old rocks)
  claim every a, rock in old rocks {
    if rock.place == :aloft {
      (rocks[a].place == :escaped) == if seen.count(it => it == seen[a]) >= 10 {
        every b, other in old rocks { seen[b] != seen[a] or other.position.length() > 9.0 }
      } else {
        rock.position.length() > 9.0
      }
    }
  }

  // The edge never takes part of such a clump and leaves the rest.
  claim every a in 0..rocks.size {
    every b in 0..rocks.size {
      if seen[a] == seen[b] and seen.count(it => it == seen[a]) >= 10 {
        rocks[a].place == rocks[b].place
      }
    }
  }

  for edit rock in rocks {
    if rock.place == :aloft and rock.position.length() > edge { rock.place = :escaped }
  }
}
