part of allot

spec fn stands_for(applicant: Applicant, candidate: Candidate) -> Bool {
  match candidate.decision {
    :float => applicant.held == candidate.held
      and candidate.is_best_first(applicant.options)
      and candidate.skips_no_category(applicant.options)
      and every place: Place { applicant.options.has(place) == candidate.may_hold(place) }
    :freeze => applicant.held == candidate.held and applicant.options.first() == candidate.held
    :withdraw | :lapse => applicant.held is none and applicant.options.is_empty()
  }
}

// The list says in the office's terms what the matching says in its own.
spec fn mirrors(list: [Allotment], applicants: [Applicant], refusals: [Size]) -> Bool {
  list.size == applicants.size
    and are_in_range(applicants, refusals)
    and every who in 0..list.size {
      stands_for(applicants[who], list[who].candidate)
        and list[who].place == applicants[who].options.get(refusals[who])
    }
}

proof fn no_more_holders(
  candidates: [Candidate],
  applicants: [Applicant],
  place: Place,
  among: Int,
) {
  require 0 <= among <= candidates.size, candidates.size == applicants.size
  require every who in 0..candidates.size { stands_for(applicants[who], candidates[who]) }
  claim applicants[..among].count(it => it.held == place) <= holders(candidates[..among], place)

  if among > 0 { no_more_holders(candidates, applicants, place, among - 1) }
}

proof fn holders_are_counted(candidates: [Candidate], applicants: [Applicant], counts: Counts) {
  require holdings_are_valid(candidates, counts), candidates.size == applicants.size
  require every who in 0..candidates.size { stands_for(applicants[who], candidates[who]) }
  claim holders_fit(applicants, counts)

  prove every place: Place {
    applicants.count(it => it.held == place) <= counts.get(place)
  } by {
    no_more_holders(candidates, applicants, place, candidates.size)
    prove holders(candidates, place) <= counts.get(place)
  }
}

// Options are tried from the best down, so one that comes before their place has refused them.
proof fn earlier_has_refused(line: Allotment, applicant: Applicant, refused: Size, place: Place) {
  require stands_for(applicant, line.candidate), refused <= applicant.options.size
  require line.place == applicant.options.get(refused)
  claim if line.was_refused(place) {
    any at in 0..refused { applicant.options[at] == place }
  }
}

proof fn promises_follow(
  list: [Allotment],
  applicants: [Applicant],
  refusals: [Size],
  before: Counts,
  after: Counts,
) {
  require mirrors(list, applicants, refusals)
  require is_fair(applicants, after, refusals), wastes_nothing(applicants, after, refusals)
  require spares_wanted_places(applicants, before, after, refusals)
  require every line in list {
    if line.candidate.held is some(held) { line.candidate.may_hold(held) }
  }

  require every later in 0..list.size {
    every earlier in 0..later { list[earlier].candidate.rank < list[later].candidate.rank }
  }

  claim every place: Place { filled(list, place) == total_at(applicants, refusals, place) }
  claim every line in list { line.respects_decision() }
  claim nobody_is_passed_over(list)
  claim wanted_places_are_filled(list, before, after)
  claim refusals_are_justified(list, before, after)

  prove every who in 0..list.size {
    every place: Place {
      if list[who].was_refused(place) {
        is_fair_refusal(applicants, refusals, who, place)
          and total_at(applicants, refusals, place) == after.get(place) >= before.get(place)
      }
    }
  } by {
    // So what the matching promises of its refusals holds of this place.
    earlier_has_refused(list[who], applicants[who], refusals[who], place)
  }
}
