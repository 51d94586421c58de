// Reading an office from text that anyone may have edited.
import json
import ./candidate { Candidate, Status }
import ./college { College }
import ./office { Office, after_round }
import ./old_saves
import ./round { Round, entrants }

// Decoding tests the claims on Office and Round, and this checks the rest.
pub fn read_office(text: Str) -> Office? {
  // Opening moves nobody, whichever version of the page wrote the text.
  claim result is none or result == json.try_decode<Office>(text)
  claim if result is some(office) {
    every round in office.rounds {
      round.refuses_fairly() and (round.converts_correctly() or round.has_provisional_counts())
    }
  }

  found = try json.try_decode<Office>(text)
  is_sound = is_well_formed(found.college, found.candidates)
    and found.rounds.all(
      round => is_well_formed(round.college, entrants(round.list)) and is_reproducible(round)
    )
    and silences_follow_rounds(found)
  if is_sound { found } else { none }
}

// Whether it comes out the same when it's run again, which a round from a file may not.
fn is_reproducible(round: Round) -> Bool {
  claim if result {
    round.refuses_fairly() and (round.converts_correctly() or round.has_provisional_counts())
  }

  again = Round.provisional(round.college, entrants(round.list), round.freeze_rule)
  again.list == round.list
    and (old_saves.was_never_settled(round, again)
      or again.settled().counts.agree_with(round.counts))
}

// Whoever is awaited was left so by the round before, and whoever has lapsed was awaited first.
fn silences_follow_rounds(office: Office) -> Bool {
  var left = Map<Int, Candidate>()
  for at, round in office.rounds {
    if not round.list.all(line => follows(line.candidate, left)) { return false }
    left = Map.of(round.list, line => (line.candidate.id, after_round(line, at + 1)))
  }

  office.candidates.all(candidate => follows(candidate, left))
}

fn follows(now: Candidate, left: Map<Int, Candidate>) -> Bool {
  match Status.of(now) {
    :awaited => left.get(now.id)?.awaited_since == now.awaited_since
    :lapsed => left.get(now.id) is some(was) and Status.of(was) is :awaited | :lapsed
    else => true
  }
}

fn is_well_formed(college: College, candidates: [Candidate]) -> Bool {
  branches = college.branch_codes()
  are_distinct(branches)
    and are_distinct(college.categories())
    and college.conversion_order.sorted() == college.reserved.sorted()
    and college.counts.places().all(place => college.offers(place))
    and college.counts.can_be_added_up()
    and candidates.all(it => are_among(it.choices, branches))
    and candidates.all(it => are_in_order(it.categories, college.reserved))
}

fn are_distinct(codes: [Text]) -> Bool { Set.of(codes).size == codes.size }

fn are_among(codes: [Text], known: [Text]) -> Bool {
  are_distinct(codes) and codes.all(code => known.has(code))
}

fn are_in_order(codes: [Text], known: [Text]) -> Bool {
  known.filter(code => codes.has(code)) == codes
}
