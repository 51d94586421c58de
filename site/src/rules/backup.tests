import ./seasons { random_season }

test "whatever staff do, what's saved can be read back" (seed: Int) {
  for office in random_season(seed) { expect read_office(json.encode(office)) == office }
}

// The first release wrote this. It has a withdrawal, a freeze, a conversion, a late entrant and an
// exchange of places. Don't write it afresh, since it stands for what offices have already saved.
const first_release: [u8] = embed "first_release.json"

test "a backup from the first release still opens" {
  office = read_office(first_release.utf8_lossy()) else panic("it was refused")
  expect office.rounds.size == 3
  expect office.candidates.map(it => it.held?.branch else "-").join(" ")
    == "- CSE ME CSE CSE CSE ME -"
}
