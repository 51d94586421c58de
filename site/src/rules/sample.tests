test "the sample has 100 places, 140 candidates and one round behind it" {
  office = sample_office()
  expect (office.college.counts.total(), office.candidates.size, office.rounds.size)
    == (100, 140, 1)
}

test "candidates can be made up for a college with one branch and no places yet" {
  var office = Office(), rng = random.new(1)
  expect add_made_up(edit office, 3, edit rng) fails Refusal { reason: "Add a branch first." }
  office.add_branch("CSE", "")
  add_made_up(edit office, 3, edit rng)
  expect office.candidates.map(candidate => candidate.choices.join(" ")) == ["CSE", "CSE", "CSE"]
}

test "a few of the sample's holders are awaited" {
  expect 3 <= sample_office().candidates.count(it => it.awaited_since == 1) <= 9
}
