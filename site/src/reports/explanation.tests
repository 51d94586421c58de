import ../rules/fixtures { after_first_round, after_second_round, application }
import ../rules/seasons { all_places, random_season }
import ../rules/round { Round }
import ./reasons { steps }

fn said_to(round: Round, id: Int) -> List<Text> {
  line = round.line_of(id) else panic("no such candidate")
  steps(round, line).flat_map(
    it => it.reasons.map(reason => "{it.branch} {reason.category}: {in_words(reason.cause)}")
  )
}

expect [1, 2, 3, 4, 11, 12, 21, 113].map(ordinal).join(" ")
  == "1st 2nd 3rd 4th 11th 12th 21st 113th"

test "each outcome has its own headline" {
  var office = after_second_round()
  expect office.rounds[1].list.map(headline) == [
    "Withdrew, and gave up CSE (Open).",
    "Kept CSE (Open), their 1st choice.",
    "Upgraded from ME (Open) to CSE (Open), their 1st choice.",
    "Got CSE (Open), their 1st choice.",
    "Kept CSE (SC), their 1st choice.",
    "Froze ME (SC), their 2nd choice, and competed for no other.",
    "Got ME (Open), their 1st choice.",
  ]
  expect said_to(office.rounds[1], 6).is_empty()
  expect said_to(office.rounds[1], 3) == ["CSE Open: Stands 2nd by rank for its 3 places."]

  office.decide(2, :withdraw)
  office.run_round()
  expect office.rounds[2].line_of(1).map(headline) == "Had withdrawn, and took no part."
  expect office.rounds[2].line_of(5).map(headline) == "Stayed in CSE, and moved from SC to Open."
}

test "a late entrant is told that lower ranks kept their places" {
  var office = after_first_round()
  office.set_count(Place { branch: "CSE", category: "ST" }, 0)
  office.add_candidate(application("Hari", 15, "ST SC", "CSE"))
  office.run_round()
  expect said_to(office.rounds[1], 8) == [
    "CSE Open: 1 place went to rank 10. 1 place was kept from an earlier round by a lower rank. 1st in line.",
    "CSE SC: 1 place was kept from an earlier round by a lower rank. 1st in line.",
    "CSE ST: There were no such places.",
  ]
}

test "a better rank who floats in a reserved place is ahead in line for that branch's Open" {
  var office = fixtures.small_office()
  for id in [3, 4] { office.remove_candidate(id) }
  office.add_candidate(application("Hari", 55, "", "CSE"))
  office.run_round()
  expect said_to(office.rounds[0], 5)[0].ends_with("closing at 20. 1st in line.")
  expect said_to(office.rounds[0], 8)[0].ends_with("closing at 20. 2nd in line.")

  // The next Open place does go to Esha, and Hari gets nothing.
  office.decide(1, :withdraw)
  office.run_round()
  expect office.candidate(5)?.held == Place.open_in("CSE") and office.candidate(8)?.held is none
}

test "whoever is 3rd in line gets the place or better once 3 more are added, and so on" (
  seed: Int,
) {
  office = random_season(seed).last() else panic("a season is never empty")
  round = office.rounds[office.rounds.size - 1]
  for line in round.list {
    for place in all_places {
      said = said_to(round, line.candidate.id).first_where(
        it => it.starts_with("{place.branch} {place.category}:") and it.ends_with(" in line.")
      ) else continue
      position = numbers_in(said).last() else panic("it has no position")
      var grown = copy office
      grown.set_count(place, Size(round.counts.get(place) + position))
      next = grown.next_round().line_of(line.candidate.id) else panic("they have gone")
      expect next.place is some(got) and (got == place or line.candidate.tries_before(got, place))
    }
  }
}

fn numbers_in(text: Str) -> List<Int> {
  spaced = text.bytes.map(byte => if byte.is_digit() { byte } else { u8(' ') }).utf8_lossy()
  spaced.words().list().filter_map(word => word.to_int())
}
