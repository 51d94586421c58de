import ../rules/fixtures { small_after_round_2 }
import ../rules/seasons { all_places, random_season }

test "each candidate's outcome, and the totals" {
  round = small_after_round_2().rounds[1]
  expect round.list.map(Outcome.of)
    == [:withdrawn, :kept, :upgraded, :admitted, :kept, :shifted, :waiting]
  expect Totals.of(round)
    == Totals { places: 6, filled: 5, admitted: 1, upgraded: 1, waiting: 1, converted: 1 }
}

test "moving to an open place in the same branch isn't an upgrade" {
  var office = small_after_round_2()
  office.decide(2, :withdraw)
  office.run_round()
  expect office.rounds[2].line_of(5).map(Outcome.of) == :shifted
}

test "a round's totals agree with the office before and after it" (seed: Int) {
  season = random_season(seed)
  (before, after) = (season[season.size - 2], season[season.size - 1])
  var expected = Totals { places: 0, filled: 0, admitted: 0, upgraded: 0, waiting: 0, converted: 0 }
  for place in all_places {
    had = Int(before.college.counts.get(place))
    expected.places += had
    if place.is_open() {
      expected.converted += Int(after.college.counts.get(place)) - had
    }
  }

  for at, now in after.candidates {
    if now.held is not none { expected.filled += 1 }
    match (before.candidates[at].held, now.held) {
      (none, some(_)) => expected.admitted += 1
      (some(left), some(got)) =>
        expected.upgraded += Int(now.preference(got) < now.preference(left))
      (_, none) => expected.waiting += Int(now.decision == :float)
    }
  }

  expect after.rounds.last().map(Totals.of) == expected
}
