part of allot

spec fn stands_for(applicant: Applicant, candidate: Candidate, rule: FreezeRule) -> Bool {
  match candidate.decision {
    :float => applicant.held == candidate.held
      and candidate.is_best_first(applicant.options)
      and candidate.skips_no_category(applicant.options)
      and every place: Place { applicant.options.has(place) == candidate.may_hold(place) }
    :freeze => applicant.held == candidate.held
      and if candidate.is_frozen_in_line(rule) and candidate.held is some(held) {
        applicant.options == [Place.open_in(held.branch), held]
      } else {
        applicant.options.first() == candidate.held
      }
    :withdraw | :lapse => applicant.held is none and applicant.options.is_empty()
  }
}

// The list says in the office's terms what the matching says in its own.
spec fn mirrors(
  list: [Allotment],
  applicants: [Applicant],
  refusals: [Size],
  rule: FreezeRule,
) -> Bool {
  list.size == applicants.size
    and are_in_range(applicants, refusals)
    and every who in 0..list.size {
      stands_for(applicants[who], list[who].candidate, rule)
        and list[who].place == applicants[who].options.get(refusals[who])
    }
}

proof fn no_more_holders(
  candidates: [Candidate],
  applicants: [Applicant],
  place: Place,
  among: Int,
  rule: FreezeRule,
) {
  require 0 <= among <= candidates.size, candidates.size == applicants.size
  require every who in 0..candidates.size { stands_for(applicants[who], candidates[who], rule) }
  claim applicants[..among].count(it => it.held == place) <= holders(candidates[..among], place)

  if among > 0 {
    no_more_holders(candidates, applicants, place, among - 1, rule)
  }
}

proof fn holders_are_counted(
  candidates: [Candidate],
  applicants: [Applicant],
  counts: Counts,
  rule: FreezeRule,
) {
  require holdings_are_valid(candidates, counts), candidates.size == applicants.size
  require every who in 0..candidates.size { stands_for(applicants[who], candidates[who], rule) }
  claim holders_fit(applicants, counts)

  prove every place: Place {
    applicants.count(it => it.held == place) <= counts.get(place)
  } by {
    no_more_holders(candidates, applicants, place, candidates.size, rule)
    prove holders(candidates, place) <= counts.get(place)
  }
}

// Options are tried from the best down, so one that comes before their place has refused them.
proof fn earlier_has_refused(
  line: Allotment,
  applicant: Applicant,
  refused: Size,
  place: Place,
  rule: FreezeRule,
) {
  require stands_for(applicant, line.candidate, rule), refused <= applicant.options.size
  require line.place == applicant.options.get(refused)
  claim if line.was_refused(place, rule) {
    any at in 0..refused { applicant.options[at] == place }
  }
}

proof fn promises_follow(
  list: [Allotment],
  applicants: [Applicant],
  refusals: [Size],
  before: Counts,
  after: Counts,
  rule: FreezeRule,
) {
  require mirrors(list, applicants, refusals, rule)
  require is_fair(applicants, after, refusals), wastes_nothing(applicants, after, refusals)
  require spares_wanted_places(applicants, before, after, refusals)
  require every line in list {
    if line.candidate.held is some(held) { line.candidate.may_hold(held) }
  }

  require every later in 0..list.size {
    every earlier in 0..later { list[earlier].candidate.rank < list[later].candidate.rank }
  }

  claim every place: Place { filled(list, place) == total_at(applicants, refusals, place) }
  claim every line in list { line.respects_decision(rule) }
  claim nobody_is_passed_over(list)
  claim wanted_places_are_filled(list, before, after)
  claim refusals_are_justified(list, before, after, rule)

  prove every who in 0..list.size {
    every place: Place {
      if list[who].was_refused(place, rule) {
        is_fair_refusal(applicants, refusals, who, place)
          and total_at(applicants, refusals, place) == after.get(place) >= before.get(place)
      }
    }
  } by {
    // So what the matching promises of its refusals holds of this place.
    earlier_has_refused(list[who], applicants[who], refusals[who], place, rule)
  }
}
