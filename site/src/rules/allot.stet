// Works out a round's list, and proves that it keeps the office's promises.
import ./candidate { Candidate, FreezeRule }
import ./conversion { is_conversion, spares_wanted_places }
import ./matching {
  Applicant, are_in_range, holders_fit, is_fair, is_fair_refusal, total_at, wastes_nothing,
}
import ./place { Counts, Place }
import ./promises {
  Allotment, filled, nobody_is_passed_over, refusals_are_justified, wanted_places_are_filled,
}

part proofs/allot

pub fn allot(
  candidates: [Candidate],
  edit counts: Counts,
  convertible: [Place],
  rule: FreezeRule,
) -> List<Allotment> {
  proved require is_merit_list(candidates), holdings_are_valid(candidates, counts)
  claim terminates
  claim result.size == candidates.size
  claim every who in 0..result.size { result[who].candidate == candidates[who] }
  claim every place: Place { filled(result, place) <= counts.get(place) }
  claim every line in result { line.respects_decision(rule) }
  claim nobody_is_passed_over(result)
  claim wanted_places_are_filled(result, old counts, counts)
  claim refusals_are_justified(result, old counts, counts, rule)
  claim is_conversion(old counts, counts, convertible)
  claim every place in convertible {
    place.is_open() or filled(result, place) == counts.get(place)
  }

  applicants = candidates.map(candidate => applicant_for(candidate, rule))
  proof holders_are_counted(candidates, applicants, counts, rule)
  refusals = conversion.match_and_convert(applicants, edit counts, convertible)
  list = List.filled_by(candidates.size, who => Allotment {
    candidate: candidates[who],
    place: applicants[who].options.get(refusals[who]),
  })

  proof promises_follow(list, applicants, refusals, old counts, counts, rule)
  list
}

fn applicant_for(candidate: Candidate, rule: FreezeRule) -> Applicant {
  claim stands_for(result, candidate, rule)

  match (candidate.decision, candidate.held) {
    (:float, held) => Applicant { options: candidate.wish_list(), held }
    (:freeze, some(held)) if candidate.is_frozen_in_line(rule) => Applicant {
      options: [Place.open_in(held.branch), held],
      held,
    }
    (:freeze, some(held)) => Applicant { options: [held], held }
    (:freeze, none) | (:withdraw | :lapse, _) => Applicant { options: [], held: none }
  }
}

// The candidates are in order of rank, with no ties, and nobody is there twice.
pub fn is_merit_list(candidates: [Candidate]) -> Bool {
  every later in 0..candidates.size {
    every earlier in 0..later {
      candidates[earlier].rank < candidates[later].rank
        and candidates[earlier].id != candidates[later].id
    }
  }
}

pub fn holders(candidates: [Candidate], place: Place) -> Size {
  candidates.count(candidate => candidate.held == place)
}

pub fn holdings_are_valid(candidates: [Candidate], counts: Counts) -> Bool {
  candidates.all(candidate => {
    place = candidate.held else return true
    candidate.may_hold(place) and holders(candidates, place) <= counts.get(place)
  })
}
