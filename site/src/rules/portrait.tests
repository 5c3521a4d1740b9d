import ../helpers { launch_of, second_start }
import ./flight { Flight }
import ./moon { rock_count }

test "a portrait reads back as it was saved, but not with a rock changed, missing or added" {
  launch = Launch { moon: :pearl, height: 30, speed: 80, spin: 0 }
  portrait = Portrait { order: :beads, launch, specks: Flight(launch).specks(), taken: Clock.now() }
  saved = json.encode(portrait)
  expect json.try_decode<Portrait>(saved) == portrait
  expect json.try_decode<Portrait>(saved.replace("clay", "iron")) is none
  expect json.try_decode<Portrait>(saved.replace("beads", "marble")) is none
  expect json.try_decode<Portrait>(saved.replace(`"delay":0`, `"delay":3`)) is none

  last = json.encode(portrait.specks[rock_count - 1])
  expect saved.contains(",{last}")
  expect json.try_decode<Portrait>(saved.replace(",{last}", "")) is none
  expect json.try_decode<Portrait>(saved.replace(last, "{last},{last}")) is none
}

test "a portrait of two moons names both, and is refused if a rock or a launch is changed" {
  set_time_limit(2m)
  flight = second_start("pearl_100_140_0", "apricot_25_70_-5")
  portrait = Portrait {
    order: :free_play,
    launch: flight.launch,
    second: flight.second,
    specks: flight.specks(),
    taken: Clock.now(),
  }

  expect portrait.name() == "free_play-pearl_100_140_0-apricot_25_70_-5"
  saved = json.encode(portrait)
  expect json.try_decode<Portrait>(saved) == portrait
  for (good, bad) in [
    ("sulfur", "ice"),
    ("apricot", "lychee"),
    ("free_play", "first_ring"),
    (`"origin":"second"`, `"origin":"first"`),
    (`"second":` + json.encode(launch_of("apricot_25_70_-5")) + ",", ""),
  ] {
    expect saved.contains(good) and json.try_decode<Portrait>(saved.replace(good, bad)) is none
  }
}

test "a portrait that was saved before there were second moons still reads, under its old name" {
  specks = List.filled_by(360, i => {
    material = if i < 90 { "clay" } else { "ice" }
    `{"material":"` + material + `","fate":{"moonlet":0},"position":{"x":3.5,"y":0.25}}`
  })

  saved = `{"order":"beads","launch":{"moon":"pearl","height":80,"speed":70,"spin":15},"specks":[`
    + specks.join(",")
    + `],"taken":"2027-01-02T10:00:00Z"}`

  portrait = json.try_decode<Portrait>(saved) else panic("it can't be read")
  expect portrait.name() == "beads-pearl_80_70_15" and portrait.second is none
  expect portrait.census().moonlets.values().map(mix => mix.from(:first)) == [360]
}

test "a portrait that was saved before there were delays has none, and keeps its old name" {
  set_time_limit(2m)
  specks = json.encode(second_start("pearl_100_140_0", "apricot_25_70_-5").specks())
  saved = `{"order":"marble","launch":{"moon":"pearl","height":100,"speed":140,"spin":0},`
    + `"second":{"moon":"apricot","height":25,"speed":70,"spin":-5},"specks":`
    + specks
    + `,"taken":"2027-01-08T10:00:00Z"}`

  portrait = json.try_decode<Portrait>(saved) else panic("it can't be read")
  expect portrait.name() == "marble-pearl_100_140_0-apricot_25_70_-5"
  expect portrait.second?.delay == 0
}
