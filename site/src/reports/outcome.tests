import ../rules/fixtures { after_second_round }

test "each candidate's outcome, and the totals" {
  round = after_second_round().rounds[1]
  expect round.list.map(Outcome.of)
    == [:withdrawn, :kept, :upgraded, :admitted, :kept, :kept, :admitted]
  expect Totals.of(round)
    == Totals { places: 6, filled: 6, admitted: 2, upgraded: 1, waiting: 0, converted: 1 }
}

test "moving to an open place in the same branch isn't an upgrade" {
  var office = after_second_round()
  office.decide(2, :withdraw)
  office.run_round()
  expect office.rounds[2].line_of(5).map(Outcome.of) == :shifted
}
