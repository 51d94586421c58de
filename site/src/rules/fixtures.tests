// Colleges that are small enough to work out by hand, and backups from older versions of the page.
import ./backup { read_office }
import ./candidate { Candidate, Rank }
import ./office { Application, Office }
import ./place { Counts, Place }

pub fn application(name: Str, rank: Rank, categories: Str, choices: Str) -> Application {
  Application { name, rank, categories: codes(categories), choices: codes(choices) }
}

pub fn with_id(office: Office, id: Int) -> Candidate {
  office.candidate(id) else panic("nobody has the id {id}")
}

pub fn holdings(office: Office) -> Text {
  office.candidates.filter_map(it => it.held.map(place => "{it.name} {place.label()}")).join(", ")
}

pub fn who_is_awaited(office: Office) -> Text {
  office.candidates.filter_map(it => it.awaited_since.map(since => "{it.name} {since}")).join(", ")
}

fn codes(text: Str) -> List<Text> { text.words().list().map(word => "{word}") }

// A college of CSE and ME, whose `reserved` categories convert from the last to the first. `cse`
// and `me` have each branch's counts for Open and then for those categories, as far as it has any.
fn cse_and_me(reserved: [Str], cse: [Size], me: [Size]) -> Office {
  var office = Office()
  for category in reserved { office.add_category(category) }
  office.set_conversion_order(office.college.reserved.reversed())
  for (branch, counts) in [("CSE", cse), ("ME", me)] {
    office.add_branch(branch, "")
    places = office.college.places_in(branch)
    for at, count in counts { office.set_count(places[at], count) }
  }

  office
}

// Adds A, B and so on, with these categories, and runs round 1. Their ranks and ids count from 1,
// and they all list CSE and then ME.
fn after_lettered_round(take office: Office, categories: [Str]) -> Office {
  for at, theirs in categories {
    office.add_candidate(application("{Char(u8('A' + at))}", Rank(at + 1), theirs, "CSE ME"))
  }

  office.run_round()
  office
}

// CSE has 2 open places, 1 SC and 1 ST, and ME has 1 open and 1 SC. The ids go from 1 to 7, and
// differ from the ranks, as the branches' names do from their codes. No round has been run.
pub fn small_office() -> Office {
  var office = cse_and_me(["SC", "ST"], [2, 1, 1], [1, 1])
  office.rename_branch("CSE", "Computing")
  office.rename_branch("ME", "Mechanical")
  office.add_candidate(application("Asha", 10, "", "CSE ME"))
  office.add_candidate(application("Bala", 20, "SC", "CSE ME"))
  office.add_candidate(application("Charu", 30, "", "CSE ME"))
  office.add_candidate(application("Dev", 40, "", "CSE ME"))
  office.add_candidate(application("Esha", 50, "SC", "CSE ME"))
  office.add_candidate(application("Farid", 60, "SC", "CSE ME"))
  office.add_candidate(application("Gita", 70, "", "ME"))
  office
}

pub fn small_after_round_1() -> Office {
  var office = small_office()
  office.run_round()
  office
}

// Asha withdraws, Farid freezes, and the unfilled ST place converts. Charu and Dev take the two
// open places that this frees in CSE. Farid moves into Charu's in ME, and ME (SC) is left vacant.
pub fn small_after_round_2() -> Office {
  var office = small_after_round_1()
  office.decide(1, :withdraw)
  office.decide(6, :freeze)
  office.set_conversion_depth(1)
  office.run_round()
  office
}

// CE has 1 open place, 2 ST and 2 SC, and both may convert, in that order. There's a candidate for
// each item of `categories`, and their ranks and ids count from 1.
pub fn civil_office(categories: [Str]) -> Office {
  var office = Office()
  office.add_branch("CE", "Civil")
  for category in ["ST", "SC"] { office.add_category(category) }
  for (category, count) in [("Open", 1), ("ST", 2), ("SC", 2)] {
    office.set_count(Place { branch: "CE", category }, count)
  }

  office.set_conversion_depth(2)
  apply_for_civil(edit office, categories)
  office
}

pub fn apply_for_civil(edit office: Office, categories: [Str]) {
  for theirs in categories {
    office.add_candidate(application("", Rank(office.candidates.size + 1), theirs, "CE"))
  }
}

// CE's counts for Open, ST and SC.
pub fn civil_counts(counts: Counts) -> List<Size> {
  ["Open", "ST", "SC"].map(category => counts.get(Place { branch: "CE", category }))
}

// Of three holders, the first has withdrawn, the second has frozen and the third floats.
pub fn with_each_reply() -> Office {
  var office = civil_office(["", "", ""])
  office.run_round()
  office.decide(1, :withdraw)
  office.decide(2, :freeze)
  office.decide(3, :float)
  office
}

// CSE has 1 open place, and ME has 1 open and 1 SC. A to E have the ranks and ids 1 to 5, and C and
// E have SC. Round 1 has given A CSE (Open), B ME (Open) and C ME (SC), and nobody has replied.
pub fn three_offers() -> Office {
  after_lettered_round(cse_and_me(["SC"], [1], [1, 1]), ["", "", "SC", "", "SC"])
}

// CSE has 1 open place, 1 SC and 1 ST, and ME has 1 open and 1 SC. A to F have the ranks and ids 1
// to 6. B, E and F have SC, and C has ST. Round 1 has filled every place, in that order, and all
// five holders are awaited.
pub fn five_awaited() -> Office {
  after_lettered_round(cse_and_me(["SC", "ST"], [1, 1, 1], [1, 1]), [
    "", "SC", "ST", "", "SC", "SC",
  ])
}

// The holders of `five_awaited` all float.
pub fn five_holders() -> Office {
  var office = five_awaited()
  for id in 1..=5 { office.decide(id, :float) }
  office
}

// Of `five_holders`, A has withdrawn from CSE (Open), and B and C have frozen their reserved
// places.
pub fn two_frozen() -> Office {
  var office = five_holders()
  office.decide(1, :withdraw)
  for id in [2, 3] { office.decide(id, :freeze) }
  office
}

pub const nine_reserved: List<Text> = [
  "EWS", "OBC", "SC", "ST", "Open-PwD", "EWS-PwD", "OBC-PwD", "SC-PwD", "ST-PwD",
]

// Each branch has one open place and one in each of `reserved`, and round 1 has filled them all in
// that order, with ranks that count up from `first_rank`.
pub fn one_place_each(branches: [Text], reserved: [Text], first_rank: Rank) -> Office {
  var office = Office()
  for category in reserved { office.add_category(category) }
  for branch in branches {
    office.add_branch(branch, "")
    for place in office.college.places_in(branch) {
      office.set_count(place, 1)
      category = if place.is_open() { "" } else { place.category }
      office.add_candidate(application("", first_rank + office.candidates.size, category, branch))
    }
  }

  office.run_round()
  office
}

// Older versions of the page wrote these backups, as old_saves.stet describes. Don't write them
// afresh, since they stand for what offices have already saved.

// This has a withdrawal, a freeze, a conversion, a late entrant and an exchange of places.
pub const first_version: [u8] = embed "old_saves/first_version.json"

// This is one round of `civil_office` with two candidates.
pub const before_settling: [u8] = embed "old_saves/before_settling.json"

// This is `three_offers`.
pub const before_awaiting: [u8] = embed "old_saves/before_awaiting.json"

// This is round 2 of `two_frozen`.
pub const before_moving_frozen: [u8] = embed "old_saves/before_moving_frozen.json"

pub fn opened(backup: [u8]) -> Office {
  read_office(backup.utf8_lossy()) else panic("it was refused")
}
