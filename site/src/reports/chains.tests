import random
import ../rules/candidate { Decision }
import ../rules/fixtures { application, small_after_round_1, with_id }
import ../rules/sample { sample_office }
import ../rules/seasons { all_places, season_end }

test "two who exchange places make one chain, which frees nothing" {
  var office = small_after_round_1()
  office.update_candidate(with_id(office, 1), application("Asha", 10, "", "ME CSE"))
  round = office.next_round()
  [ring] = chains(round) else panic("there should be one chain")
  expect ring.map(move => move.candidate.name) == ["Asha", "Charu"]
    and left_overs(round, [ring]) == [none]
}

test "every move is in one chain, and takes the place that the one before it left" {
  var office = sample_office(), rng = random.new(each(0..3))
  for holder in office.candidates.filter(it => it.held is not none) {
    office.decide(holder.id, Decision.all[rng.below(3)])
  }

  round = office.next_round()
  found = chains(round)
  expect found.flat_map(chain => chain).sorted_by(move => move.candidate.rank)
    == round.list.filter(line => line.place != line.candidate.held)
  for chain in found {
    for at in 1..chain.size { expect chain[at].place == chain[at - 1].candidate.held }
  }
}

test "each place that's left over at the end of a chain is vacant or converted, as is said" (
  seed: Int,
) {
  office = season_end(seed)
  for round in office.rounds {
    ends = left_overs(round, chains(round)).filter_map(end => end)
    for place in all_places {
      (had, has) = (round.college.counts.get(place), round.counts.get(place))
      vacant = ends.count(it => it == :vacant(place))
      converted = ends.count(it => it == :converted(place))
      filled = round.lines_at(place).size
      expect vacant <= has - filled and converted <= had - min(had, has)
      held = round.list.count(line => line.candidate.held == place)
      expect vacant + converted == held - min(held, filled)
    }
  }
}
