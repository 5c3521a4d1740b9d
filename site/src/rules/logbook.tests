// A look at rocks that are in clumps of these sizes, in order.
fn clumps_of(sizes: [Int]) -> List<Sighting> {
  var seen = List<Sighting>()
  for size in sizes { seen.grow_by(size, :in_clump(seen.size)) }

  seen
}

fn fates(book: Logbook) -> List<Fate> { List.filled_by(book.tracks.size, i => book.fate(i)) }

test "ten rocks make a moonlet, and nine don't" {
  expect fates(Logbook(clumps_of([9, 10])))
    == List.filled(9, Fate.ring) + List.filled(10, Fate.moonlet(9))
}

test "rocks that gather are ring until they've been together for 24 hours" {
  var book = Logbook(clumps_of([6, 6]))
  for _ in 0..24 {
    book.record(clumps_of([12]))
    expect fates(book) == List.filled(12, Fate.ring)
  }

  book.record(clumps_of([12]))
  expect fates(book) == List.filled(12, Fate.moonlet(0))
}

test "a clump whose members keep changing is never a moonlet" {
  var book = Logbook(clumps_of(List.filled(20, 1)))
  for hour in 0..100 {
    // Rock 0 is always there, with 14 of the other 19.
    book.record(List.filled_by(20, i => :in_clump(if (i + hour) % 19 < 14 { 0 } else { i })))
    expect fates(book) == List.filled(20, Fate.ring)
  }
}

test "a moon that splits is two moonlets at once, and two that merge are one" {
  var book = Logbook(clumps_of([25]))
  book.record(clumps_of([10, 12, 3]))
  expect fates(book)
    == List.filled(10, Fate.moonlet(0))
      + List.filled(12, Fate.moonlet(10))
      + List.filled(3, Fate.ring)

  book.record(clumps_of([25]))
  expect fates(book) == List.filled(22, Fate.moonlet(0)) + List.filled(3, Fate.ring)
}

test "rocks that fall or escape together are no moonlet" {
  book = Logbook(List.filled(12, Sighting.fallen) + List.filled(12, Sighting.escaped))
  expect fates(book) == List.filled(12, Fate.fallen) + List.filled(12, Fate.escaped)
}

test "two moonlets that have been apart all day are one as soon as they meet" {
  var book = Logbook(clumps_of([10, 17, 9]))
  book.record(clumps_of([36]))
  expect fates(book) == List.filled(27, Fate.moonlet(0)) + List.filled(9, Fate.ring)
}

test "a new moon is a moonlet at once, and the rocks that were gathering keep their hours" {
  var book = Logbook(clumps_of([6, 6, 10]))
  for _ in 0..20 { book.record(clumps_of([12, 10])) }

  book.add_moon(15)
  moonlets = List.filled(10, Fate.moonlet(12)) + List.filled(15, Fate.moonlet(22))
  for _ in 0..5 {
    expect fates(book) == List.filled(12, Fate.ring) + moonlets
    book.record(clumps_of([12, 10, 15]))
  }

  expect fates(book) == List.filled(12, Fate.moonlet(0)) + moonlets
}
