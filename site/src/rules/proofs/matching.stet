part of matching

// Each place that has refused someone is still full of applicants who are stronger than they are.
spec fn are_justified(applicants: [Applicant], counts: Counts, refusals: [Size]) -> Bool {
  are_in_range(applicants, refusals) and every who in 0..applicants.size {
    every at in 0..refusals[who] {
      is_outranked(applicants, counts, refusals, who, applicants[who].options[at])
    }
  }
}

spec fn is_outranked(
  applicants: [Applicant],
  counts: Counts,
  refusals: [Size],
  who: Int,
  place: Place,
) -> Bool {
  0 <= who < applicants.size
    and applicants[who].held != place
    and ahead(applicants, refusals, place, who) >= counts.get(place)
}

// Every refusal uses up an option, so the passes come to an end.
spec fn options_left(applicants: [Applicant], refusals: [Size], among: Int) -> Int {
  claim result >= 0

  if among <= 0 or among > applicants.size or among > refusals.size { return 0 }
  last = among - 1
  options_left(applicants, refusals, last) + max(applicants[last].options.size - refusals[last], 0)
}

spec fn differ_only_at(before: [Size], after: [Size], mover: Int) -> Bool {
  0 <= mover < before.size
    and before.size == after.size
    and every who in 0..before.size { who == mover or before[who] == after[who] }
}

// Whoever is ahead of one applicant is ahead of a later one too, and so is that applicant.
proof fn later_has_more_ahead(
  applicants: [Applicant],
  refusals: [Size],
  place: Place,
  who: Int,
  later: Int,
  among: Int,
) {
  require who < later

  spec is_between =
    who < among and is_at(applicants, refusals, who, place) and applicants[who].held != place
  spec least = ahead_among(applicants, refusals, place, who, among) + Int(is_between)
  claim ahead_among(applicants, refusals, place, later, among) >= least
  claim if later == who + 1 {
    ahead_among(applicants, refusals, place, later, among) == least
  }

  if among > 0 {
    later_has_more_ahead(applicants, refusals, place, who, later, among - 1)
  }
}

proof fn next_rank(applicants: [Applicant], refusals: [Size], who: Int) {
  claim every place: Place {
    is_new = is_at(applicants, refusals, who, place) and applicants[who].held != place
    ahead(applicants, refusals, place, who + 1)
      == ahead(applicants, refusals, place, who) + Int(is_new)
  }
}

// Whoever has fallen back on their own place has it in every fair allotment, so they all fit.
proof fn holders_at_home_fit(applicants: [Applicant], counts: Counts, refusals: [Size]) {
  require has_room_for_holders(applicants, counts), is_best_possible(applicants, counts, refusals)
  claim every place: Place { ahead(applicants, refusals, place, 0) <= counts.get(place) }
}

// The mover goes past one or more options, each of which is full of stronger applicants.
spec fn is_refusal(
  applicants: [Applicant],
  counts: Counts,
  before: [Size],
  after: [Size],
  mover: Int,
) -> Bool {
  differ_only_at(before, after, mover)
    and before.size == applicants.size
    and before[mover] < after[mover] <= applicants[mover].options.size
    and every at in before[mover]..after[mover] {
      is_outranked(applicants, counts, before, mover, applicants[mover].options[at])
    }
}

// A place only lets someone go when it's full without them, so its earlier refusals still stand.
proof fn stays_outranked(
  applicants: [Applicant],
  counts: Counts,
  before: [Size],
  after: [Size],
  mover: Int,
  who: Int,
  place: Place,
) {
  require is_refusal(applicants, counts, before, after, mover)
  require is_outranked(applicants, counts, before, who, place)
  claim is_outranked(applicants, counts, after, who, place)

  if mover < who {
    later_has_more_ahead(applicants, before, place, mover, who, applicants.size)
  }
}

// A fair allotment that gave the mover this place would have to give it to all who are ahead of
// them too, which would overfill it. So every fair allotment makes this refusal.
proof fn refusal_is_forced(
  applicants: [Applicant],
  counts: Counts,
  before: [Size],
  after: [Size],
  mover: Int,
  other: [Size],
) {
  require is_refusal(applicants, counts, before, after, mover)
  require is_fair(applicants, counts, other), is_as_good(before, other)
  claim is_as_good(after, other)

  if other[mover] < after[mover] {
    place = applicants[mover].options[other[mover]]
    prove is_outranked(applicants, counts, before, mover, place)
  }
}

proof fn refusal_is_safe(
  applicants: [Applicant],
  counts: Counts,
  before: [Size],
  after: [Size],
  mover: Int,
) {
  require is_refusal(applicants, counts, before, after, mover)
  require are_justified(applicants, counts, before), is_best_possible(applicants, counts, before)
  claim are_justified(applicants, counts, after) by {
    prove every who in 0..applicants.size {
      every at in 0..after[who] {
        is_outranked(applicants, counts, after, who, applicants[who].options[at])
      }
    } by {
      stays_outranked(applicants, counts, before, after, mover, who, applicants[who].options[at])
    }
  }

  claim is_best_possible(applicants, counts, after) by {
    prove every other: List<Size> {
      if is_fair(applicants, counts, other) { is_as_good(after, other) }
    } by {
      refusal_is_forced(applicants, counts, before, after, mover, other)
    }
  }

  claim options_left(applicants, after, applicants.size)
    < options_left(applicants, before, applicants.size)

  claim every place: Place {
    is_home = is_at(applicants, after, mover, place) and applicants[mover].held == place
    ahead(applicants, after, place, mover) == ahead(applicants, before, place, mover) + Int(is_home)
  }
}

// A place that's full of stronger applicants, and isn't overfilled, has no room for a weaker one.
proof fn settled_is_fair(applicants: [Applicant], counts: Counts, refusals: [Size]) {
  require fits(applicants, counts, refusals), are_justified(applicants, counts, refusals)
  claim is_fair(applicants, counts, refusals)
  claim wastes_nothing(applicants, counts, refusals)
}
