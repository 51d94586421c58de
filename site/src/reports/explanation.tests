import ../rules/fixtures { after_first_round, after_second_round, application }

fn reasons(round: Round, id: Int) -> List<Text> {
  line = round.line_of(id) else panic("no such candidate")
  steps(round, line)
    .flat_map(it => it.reasons.map(reason => "{it.branch} {reason.category}: {reason.text}"))
}

expect [1, 2, 3, 4, 11, 12, 21, 113].map(ordinal).join(" ")
  == "1st 2nd 3rd 4th 11th 12th 21st 113th"

test "each outcome has its own headline" {
  var office = after_second_round()
  expect office.rounds[1].list.map(headline) == [
    "Withdrew, and gave up CSE (Open).",
    "Kept CSE (Open), their 1st choice.",
    "Upgraded from ME (Open) to CSE (Open), their 1st choice.",
    "Got CSE (Open), their 1st choice.",
    "Kept CSE (SC), their 1st choice.",
    "Froze ME (SC), their 2nd choice, and competed for no other.",
    "Got ME (Open), their 1st choice.",
  ]
  expect reasons(office.rounds[1], 6).is_empty()
  expect reasons(office.rounds[1], 3) == ["CSE Open: Stands 2nd by rank for its 3 places."]

  office.decide(2, :withdraw)
  office.run_round()
  expect office.rounds[2].line_of(1).map(headline) == "Had withdrawn, and took no part."
  expect office.rounds[2].line_of(5).map(headline) == "Stayed in CSE, and moved from SC to Open."
}

test "a late entrant is told that lower ranks kept their places" {
  var office = after_first_round()
  office.set_count(Place { branch: "CSE", category: "ST" }, 0)
  office.add_candidate(application("Hari", 15, "ST SC", "CSE"))
  office.run_round()
  expect reasons(office.rounds[1], 8) == [
    "CSE Open: 1 place went to rank 10. 1 place was kept from an earlier round by a lower rank. 1st in line.",
    "CSE SC: 1 place was kept from an earlier round by a lower rank. 1st in line.",
    "CSE ST: There were no such places.",
  ]
}
