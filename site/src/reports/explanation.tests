import ../rules/candidate { FreezeRule }
import ../rules/fixtures { application, small_after_round_1, small_after_round_2, with_id }
import ../rules/forgery { season_before_moving_frozen }
import ../rules/seasons { all_places, season_end }
import ../rules/model
import ../rules/round { Round }
import ./reasons { steps }

fn said_to(round: Round, id: Int) -> List<Text> {
  line = round.line_of(id) else panic("no such candidate")
  steps(round, line).flat_map(
    it => it.reasons.map(reason => "{it.branch} {reason.category}: {in_words(reason.cause)}")
  )
}

expect [1, 2, 3, 4, 11, 12, 21, 113].map(ordinal).join(" ")
  == "1st 2nd 3rd 4th 11th 12th 21st 113th"

test "a round's categories are given if today's are others, and not if they're only reordered" {
  now = Candidate { id: 1, name: "", rank: 5, categories: ["SC", "ST"], choices: [] }
  expect as_they_were(Candidate { ..now, categories: [] }, now)
    == "In this round they had no reserved category."
  expect as_they_were(now, Candidate { ..now, rank: 4, categories: ["SC"] })
    == "In this round they had rank 5, and the reserved categories SC, ST."
  expect as_they_were(Candidate { ..now, name: "K", categories: ["ST", "SC"] }, now) is none
}

test "each outcome has its own headline" {
  var office = small_after_round_2()
  expect office.rounds[1].list.map(headline) == [
    "Withdrew, and gave up CSE (Open).",
    "Kept CSE (Open), their 1st choice.",
    "Upgraded from ME (Open) to CSE (Open), their 1st choice.",
    "Got CSE (Open), their 1st choice.",
    "Kept CSE (SC), their 1st choice.",
    "Froze the branch ME, and moved from SC to Open.",
    "Got no place, since none of their choices had room at their rank.",
  ]
  expect said_to(office.rounds[1], 6) == ["ME Open: Got the only place."]
  expect said_to(office.rounds[1], 3) == ["CSE Open: Stands 2nd by rank for its 3 places."]

  office.decide(2, :withdraw)
  office.run_round()
  expect office.rounds[2].line_of(1).map(headline) == "Had withdrawn, and took no part."
  expect office.rounds[2].line_of(5).map(headline) == "Stayed in CSE, and moved from SC to Open."
  expect office.rounds[2].line_of(6).map(headline) == "Froze, and kept ME (Open), their 2nd choice."
  expect said_to(office.rounds[2], 6).is_empty()
}

test "someone who froze and stayed is told why Open had no room, and is ahead of others in line" {
  round = fixtures.two_frozen().next_round()
  expect round.line_of(3).map(headline) == "Froze, and kept CSE (ST), their 1st choice."
  expect said_to(round, 3) == [
    "CSE Open: The only place went to rank 2. This candidate was 1st in line.",
    "CSE ST: Held from an earlier round.",
  ]
  expect said_to(round, 4)[0]
    == "CSE Open: The only place went to rank 2. This candidate was 2nd in line."
}

test "a late entrant is told that lower ranks kept their places" {
  var office = small_after_round_1()
  office.set_count(Place { branch: "CSE", category: "ST" }, 0)
  office.add_candidate(application("Hari", 15, "ST SC", "CSE"))
  office.run_round()
  expect said_to(office.rounds[1], 8) == [
    "CSE Open: 1 place went to rank 10. 1 place was kept from an earlier round by a lower rank. This candidate was 1st in line.",
    "CSE SC: 1 place was kept from an earlier round by a lower rank. This candidate was 1st in line.",
    "CSE ST: There were no such places.",
  ]
}

test "someone whose only choice was removed isn't told that it had no room" {
  var office = fixtures.small_office()
  office.remove_branch("ME")
  expect office.candidate(7).map(outlook) == "Has no choices left, so can't get a place."
  expect office.next_round().line_of(7).map(headline)
    == "Got no place, since they had no choices left."
}

test "a better rank who floats in a reserved place is ahead in line for that branch's Open" {
  var office = fixtures.small_office()
  for id in [3, 4] { office.remove_candidate(with_id(office, id)) }
  office.add_candidate(application("Hari", 55, "", "CSE"))
  office.run_round()
  expect said_to(office.rounds[0], 5)[0].ends_with("closing at 20. This candidate was 1st in line.")
  expect said_to(office.rounds[0], 8)[0].ends_with("closing at 20. This candidate was 2nd in line.")

  // The next Open place does go to Esha, and Hari gets nothing.
  office.decide(1, :withdraw)
  office.run_round()
  expect office.candidate(5)?.held == Place.open_in("CSE") and office.candidate(8)?.held is none
}

test "whoever is 3rd in line gets the place or better once 3 more are added, and so on" (
  seed: Int,
) {
  office = season_end(seed)
  round = office.rounds[office.rounds.size - 1]
  for line in round.list {
    for place in all_places {
      said = said_to(round, line.candidate.id).first_where(
        it => it.starts_with("{place.branch} {place.category}:") and it.ends_with(" in line.")
      ) else continue
      position = numbers_in(said).last() else panic("it has no position")
      var grown = copy office
      grown.set_count(place, Size(round.counts.get(place) + position))
      next = grown.next_round().line_of(line.candidate.id) else panic("they have gone")
      expect next.place is some(got)
        and (got == place or line.candidate.tries_before(got, place, :keeps_branch))
    }
  }
}

test "every sentence of every explanation is true of its round" (seed: Int) {
  office = season_end(seed)
  for round in office.rounds + season_before_moving_frozen(seed).rounds[office.rounds.size - 1..] {
    for line in round.list {
      expect is_true_headline(headline(line), line)
      for step in steps(round, line) {
        for reason in step.reasons {
          place = Place { branch: step.branch, category: reason.category }
          for sentence in in_words(reason.cause).split('.') {
            expect sentence == "" or is_true_sentence(sentence.trim(), round, line, place)
          }
        }
      }
    }
  }
}

// Reads a sentence as its listener would, and checks it against the list. It has its own idea of
// who is in line, and doesn't use a Cause.
fn is_true_sentence(sentence: Str, round: Round, line: Allotment, place: Place) -> Bool {
  (rank, count) = (line.candidate.rank, Int(round.counts.get(place)))
  there = round.list.filter(it => it.place == place).map(it => it.candidate)
  better = Int(there.count(it => it.rank < rank))
  last = Int(there.last_where(it => it.rank < rank)?.rank else rank)
  kept = Int(there.count(it => it.rank > rank and it.held == place))
  queue = round.list.filter(it => would_move_to(it, place, round.freeze_rule))
  (is_theirs, numbers) = (line.place == place, numbers_in(sentence))
  match sentence.words().list().map(word => if word[0].is_digit() { "#" } else { word }).join(" ") {
    "Held from an earlier round" => is_theirs and line.candidate.held == place
    "Got the only place" => is_theirs and line.candidate.held != place and count == 1
    "Stands # by rank for its # places" => is_theirs and numbers == [better + 1, count]
    "There were no such places" => round.college.counts.get(place) == count == 0
    "The only place went to rank #" => better == count == 1 and numbers == [last]
    "Its # places went to better ranks, closing at #" =>
      better == count and numbers == [count, last]
    "# place went to rank #" | "# places went to better ranks, down to #" =>
      better < count and numbers == [better, last]
    "# place was kept from an earlier round by a lower rank" => kept == 1 and numbers == [kept]
    "# places were kept from an earlier round by lower ranks" => kept > 1 and numbers == [kept]
    "This candidate was # in line" => queue.get(numbers[0] - 1) == line
    else => false
  }
}

fn would_move_to(line: Allotment, place: Place, rule: FreezeRule) -> Bool {
  order = model.options_of(line.candidate, rule)
  at = order.find(place) else return false
  not order[..=at].any(it => line.place == it)
}

fn is_true_headline(said: Str, line: Allotment) -> Bool {
  Candidate { choices, decision, held, .. } = line.candidate
  left = held.map(it => it.label()) else "nothing"
  some(place) = line.place else {
    if said == "Withdrew, and gave up {left}." { return decision == :withdraw }
    if said.starts_with("Had withdrawn") { return decision == :withdraw and held is none }
    if said == "Didn't reply, so their place in {left} lapsed." { return decision == :lapse }
    if said.starts_with("Had lapsed") { return decision == :lapse and held is none }
    return said.starts_with("Got no place")
      and decision == :float
      and said.ends_with("had room at their rank.") != choices.is_empty()
  }

  at = choices.find(place.branch) else return false
  got = "{place.label()}, their {["1st", "2nd", "3rd"][at]} choice"
  if said == "Froze, and kept {got}." { return decision == :freeze and held == place }
  if said == "Froze the branch {place.branch}, and moved from {held?.category else ""} to Open." {
    return decision == :freeze
      and held?.branch == place.branch
      and held != place
      and place.is_open()
  }

  if decision != :float { return false }
  some(was) = held else return said == "Got {got}."
  if said == "Kept {got}." { return was == place }
  if said == "Upgraded from {left} to {got}." { return choices[at + 1..].has(was.branch) }
  said == "Stayed in {was.branch}, and moved from {was.category} to {place.category}."
    and was.branch == place.branch
    and was != place
}

fn numbers_in(text: Str) -> List<Int> {
  spaced = text.bytes.map(byte => if byte.is_digit() { byte } else { u8(' ') }).utf8_lossy()
  spaced.words().list().filter_map(word => word.to_int())
}
