import ../helpers { launch_of, rock_at, sky_left_by }
import ../rules/census { Census }
import ../rules/launch { Launch }
import ./plan { Plan }

fn counts_of(marks: [Mark]) -> List<Int> { marks.map(mark => mark.count).sorted().reversed() }

test "while a second moon is aimed, a moonlet that's drawn out is marked like the others" {
  set_time_limit(2m)
  (code, delay, sizes) =
    each(("bonbon_81_75_11", 3, [114, 34, 27, 17]), ("bonbon_91_73_11", 19, [162, 21, 16, 10]))

  sky = sky_left_by(code).delayed(delay)
  lens = Lens(camera.aiming_among(sky.rocks), Vector { x: 732.0, y: 745.0 })
  expect counts_of(while_aiming(lens, sky.rocks, sky.specks(), [])) == sizes
}

// The sky's canvas on each kind of screen, and how far down the tip and up the counts reach on it.
table Screen     | width: F64 | height: F64 | tip: F64 | counts: F64 {
  small_sideways | 307.0      | 135.0       | 0.0      | 0.0
  sideways       | 378.0      | 277.0       | 0.0      | 0.0
  upright        | 390.0      | 209.0       | 21.0     | 0.0
  narrow_window  | 378.0      | 400.0       | 64.0     | 0.0
  small_desktop  | 433.0      | 410.0       | 42.0     | 37.0
  desktop        | 732.0      | 745.0       | 42.0     | 37.0
}

// A digit is at most 8 pixels wide and 12 high.
fn corners(mark: Mark) -> (Vector, Vector) {
  half = Vector { x: 4.0 * F64("{mark.count}".size), y: 6.0 }
  (mark.number - half, mark.number + half)
}

// How far a point is from the nearest part of a mark's number.
fn distance(mark: Mark, point: Vector) -> F64 {
  (low, high) = corners(mark)
  (Vector { x: point.x.clamp(low.x, high.x), y: point.y.clamp(low.y, high.y) } - point).length()
}

fn meets(mark: Mark, low: Vector, high: Vector) -> Bool {
  (from, to) = corners(mark)
  from.x < high.x and low.x < to.x and from.y < high.y and low.y < to.y
}

// What's wrong with a sky's marks, for a player who's aiming this launch on this screen.
fn fault(rocks: [Rock], specks: [Speck], plan: Plan, screen: Screen) -> Text? {
  size = Vector { x: screen.width, y: screen.height }
  lens = Lens(camera.aiming_among(rocks), size)
  words = [
    Area { center: Vector {}, half: Vector { x: size.x, y: screen.tip } },
    Area { center: size, half: Vector { x: size.x, y: screen.counts } },
  ]

  marks = while_aiming(lens, rocks, specks, words + plan.areas(lens))
  if counts_of(marks) != Census.of(specks).moonlets_by_size().map(mix => mix.total()) {
    return "the numbers aren't the tally's"
  }

  for i, mark in marks {
    (low, high) = corners(mark)
    if low.x < 0.0 or high.x > size.x or low.y < screen.tip or high.y > size.y - screen.counts {
      return "{mark.count} is off the sky, or under its words"
    }

    if marks[..i].any(other => meets(other, low, high)) { return "{mark.count} is on another" }
    if distance(mark, lens.planet) < lens.scale { return "{mark.count} is on the planet" }
    for area in plan.areas(lens) {
      is_covered = meets(mark, area.center - area.half, area.center + area.half)
      if is_covered or distance(mark, area.center) < area.radius {
        return "{mark.count} is on the plan"
      }
    }

    circled = rocks.count(rock => (lens.pixel(rock.position) - mark.center).length() < mark.radius)
    if circled < mark.count { return "{mark.count} isn't round its rocks" }
  }

  none
}

test "at every delay after a real flight, every moonlet's number can be read on every screen" {
  set_time_limit(2m)
  code = each("pearl_25_70_0", "bonbon_81_75_11", "bonbon_80_70_15", "bonbon_49_120_-14")
  plan = Plan(launch_of(code))
  var sky = sky_left_by(code)
  for delay in 0..=24 {
    sky = sky.delayed(delay)
    specks = sky.specks()
    for screen in Screen.all { expect fault(sky.rocks, specks, plan, screen) is none }
  }
}

// A line of rocks, from a tight heap to a long stream. Each number is a share of its range.
data Streak { height: u8, bearing: u8, length: u8, slant: u8, rocks: u8 }

fn faults_among(streaks: [Streak], aimed: Launch) -> List<Text> {
  var rocks = List<Rock>(), specks = List<Speck>()
  for number, streak in streaks {
    count = 10 + Int(streak.rocks) / 2
    if rocks.size + count > 360 { break }
    middle = Vector { x: 2.0 + F64(streak.height) / 34.0 }.turned(F64(streak.bearing))
    whole = Vector { x: F64(streak.length) / 170.0 }.turned(F64(streak.slant))
    for i in 0..count {
      position = middle + whole * (F64(i) / F64(count) - 0.5)
      rocks.push(rock_at(position.x, position.y))
      specks.push(Speck { material: :ice, fate: :moonlet(number), position })
    }
  }

  plan = Plan(aimed)
  Screen.all.filter_map(screen => fault(rocks, specks, plan, screen))
}

test "moonlets of any shape, anywhere in the sky, all have numbers that can be read" (
  streaks: List<Streak>,
  aimed: Launch,
) {
  expect faults_among(streaks, aimed) == []
}

test "there's room for the numbers of as many moonlets as a moon can make, all in one place" {
  heap = Streak { height: each(0, 255), bearing: each(0, 2, 3), length: 0, slant: 0, rocks: 0 }
  expect faults_among(List.filled(36, heap), launch_of("pearl_5_70_0")) == []
}
