import ./flight { Flight }

test "a portrait reads back as it was saved, but not with a rock changed, missing or added" {
  launch = Launch { moon: :pearl, height: 30, speed: 80, spin: 0 }
  portrait = Portrait { order: :beads, launch, specks: Flight(launch).specks(), taken: Clock.now() }
  saved = json.encode(portrait)
  expect json.try_decode<Portrait>(saved) == portrait
  expect json.try_decode<Portrait>(saved.replace("clay", "iron")) is none

  last = json.encode(portrait.specks[rock_count - 1])
  expect saved.contains(",{last}")
  expect json.try_decode<Portrait>(saved.replace(",{last}", "")) is none
  expect json.try_decode<Portrait>(saved.replace(last, "{last},{last}")) is none
}
