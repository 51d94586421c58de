// A college that's small enough to work out by hand.
import ./backup { read_office }
import ./candidate { Candidate, Rank }
import ./college { College }
import ./office { Application, Office }
import ./place { Counts, Place }

pub fn application(name: Str, rank: Rank, categories: Str, choices: Str) -> Application {
  Application { name, rank, categories: codes(categories), choices: codes(choices) }
}

pub fn with_id(office: Office, id: Int) -> Candidate {
  office.candidate(id) else panic("nobody has the id {id}")
}

pub fn holdings(office: Office) -> Text {
  office.candidates.filter_map(it => it.held.map(place => "{it.name} {place.label()}")).join(", ")
}

pub fn who_is_awaited(office: Office) -> Text {
  office.candidates.filter_map(it => it.awaited_since.map(since => "{it.name} {since}")).join(", ")
}

fn codes(text: Str) -> List<Text> { text.words().list().map(word => "{word}") }

// CSE has 2 open places, 1 SC and 1 ST, and ME has 1 open and 1 SC. The ids go from 1 to 7.
pub fn small_office() -> Office {
  var college = College {}
  college.add_branch("CSE", "Computing")
  college.add_branch("ME", "Mechanical")
  college.add_category("SC")
  college.add_category("ST")
  college.conversion_order = ["ST", "SC"]
  for (branch, category, count) in [
    ("CSE", "Open", 2), ("CSE", "SC", 1), ("CSE", "ST", 1), ("ME", "Open", 1), ("ME", "SC", 1),
  ] {
    college.counts.set(Place { branch, category }, count)
  }

  var office = Office(college)
  office.add_candidate(application("Asha", 10, "", "CSE ME"))
  office.add_candidate(application("Bala", 20, "SC", "CSE ME"))
  office.add_candidate(application("Charu", 30, "", "CSE ME"))
  office.add_candidate(application("Dev", 40, "", "CSE ME"))
  office.add_candidate(application("Esha", 50, "SC", "CSE ME"))
  office.add_candidate(application("Farid", 60, "SC", "CSE ME"))
  office.add_candidate(application("Gita", 70, "", "ME"))
  office
}

pub fn after_first_round() -> Office {
  var office = small_office()
  office.run_round()
  office
}

// Asha withdraws, Farid freezes, and the unfilled ST place converts. Charu and Dev take the two
// open places that this frees in CSE. Farid moves into Charu's in ME, and ME (SC) is left vacant.
pub fn after_second_round() -> Office {
  var office = after_first_round()
  office.decide(1, :withdraw)
  office.decide(6, :freeze)
  office.set_conversion_depth(1)
  office.run_round()
  office
}

// CE has 1 open place, 2 ST and 2 SC, and both may convert, in that order. There's a candidate for
// each item of `categories`, and their ranks and ids count from 1.
pub fn civil_office(categories: [Str]) -> Office {
  var office = Office()
  office.add_branch("CE", "Civil")
  for category in ["ST", "SC"] { office.add_category(category) }
  for (category, count) in [("Open", 1), ("ST", 2), ("SC", 2)] {
    office.set_count(Place { branch: "CE", category }, count)
  }

  office.set_conversion_depth(2)
  apply_for_civil(edit office, categories)
  office
}

pub fn apply_for_civil(edit office: Office, categories: [Str]) {
  for theirs in categories {
    office.add_candidate(application("", Rank(office.candidates.size + 1), theirs, "CE"))
  }
}

// CE's counts for Open, ST and SC.
pub fn civil_counts(counts: Counts) -> List<Size> {
  ["Open", "ST", "SC"].map(category => counts.get(Place { branch: "CE", category }))
}

// Of three holders, the first has withdrawn, the second has frozen and the third floats.
pub fn with_each_reply() -> Office {
  var office = civil_office(["", "", ""])
  office.run_round()
  office.decide(1, :withdraw)
  office.decide(2, :freeze)
  office.decide(3, :float)
  office
}

// CSE has 1 open place, and ME has 1 open and 1 SC. A to E have the ranks and ids 1 to 5, and C and
// E have SC. Round 1 has given A CSE (Open), B ME (Open) and C ME (SC), and nobody has replied.
pub fn three_offers() -> Office {
  var office = Office()
  for branch in ["CSE", "ME"] { office.add_branch(branch, "") }
  office.add_category("SC")
  for (branch, category) in [("CSE", "Open"), ("ME", "Open"), ("ME", "SC")] {
    office.set_count(Place { branch, category }, 1)
  }

  for at, (name, categories) in [("A", ""), ("B", ""), ("C", "SC"), ("D", ""), ("E", "SC")] {
    office.add_candidate(application(name, Rank(at + 1), categories, "CSE ME"))
  }

  office.run_round()
  office
}

// CSE has 1 open place, 1 SC and 1 ST, and ME has 1 open and 1 SC. A to F have the ranks and ids 1
// to 6. B, E and F have SC, and C has ST. Round 1 has filled every place, in that order, and all
// five holders are awaited.
pub fn five_awaited() -> Office {
  var office = Office()
  for branch in ["CSE", "ME"] { office.add_branch(branch, "") }
  for category in ["SC", "ST"] { office.add_category(category) }
  office.set_conversion_order(["ST", "SC"])
  for (branch, category) in [
    ("CSE", "Open"), ("CSE", "SC"), ("CSE", "ST"), ("ME", "Open"), ("ME", "SC"),
  ] {
    office.set_count(Place { branch, category }, 1)
  }

  for at, (name, categories) in [
    ("A", ""), ("B", "SC"), ("C", "ST"), ("D", ""), ("E", "SC"), ("F", "SC"),
  ] {
    office.add_candidate(application(name, Rank(at + 1), categories, "CSE ME"))
  }

  office.run_round()
  office
}

// The holders of `five_awaited` all float.
pub fn five_holders() -> Office {
  var office = five_awaited()
  for id in 1..=5 { office.decide(id, :float) }
  office
}

// Of `five_holders`, A has withdrawn from CSE (Open), and B and C have frozen their reserved
// places.
pub fn two_frozen() -> Office {
  var office = five_holders()
  office.decide(1, :withdraw)
  for id in [2, 3] { office.decide(id, :freeze) }
  office
}

pub const nine_reserved: List<Text> = [
  "EWS", "OBC", "SC", "ST", "Open-PwD", "EWS-PwD", "OBC-PwD", "SC-PwD", "ST-PwD",
]

// Each branch has one open place and one in each of `reserved`, and round 1 has filled them all in
// that order, with ranks that count up from `first_rank`.
pub fn one_place_each(branches: [Text], reserved: [Text], first_rank: Rank) -> Office {
  var office = Office()
  for category in reserved { office.add_category(category) }
  for branch in branches {
    office.add_branch(branch, "")
    for place in office.college.places_in(branch) {
      office.set_count(place, 1)
      category = if place.is_open() { "" } else { place.category }
      office.add_candidate(application("", first_rank + office.candidates.size, category, branch))
    }
  }

  office.run_round()
  office
}

// Older versions of the page wrote these backups, as old_saves.stet describes. Don't write them
// afresh, since they stand for what offices have already saved.

// This has a withdrawal, a freeze, a conversion, a late entrant and an exchange of places.
pub const first_version: [u8] = embed "old_saves/first_version.json"

// This is one round of `civil_office` with two candidates.
pub const before_settling: [u8] = embed "old_saves/before_settling.json"

// This is `three_offers`.
pub const before_awaiting: [u8] = embed "old_saves/before_awaiting.json"

// This is round 2 of `two_frozen`.
pub const before_moving_frozen: [u8] = embed "old_saves/before_moving_frozen.json"

pub fn opened(backup: [u8]) -> Office {
  read_office(backup.utf8_lossy()) else panic("it was refused")
}
