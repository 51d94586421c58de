// Turning unfilled reserved places into open ones. Every round does that in two stages.
//
// 1. `match_and_convert` decides who gets what, as if every unfilled place that may convert were
//    open. The counts that it leaves are only provisional.
// 2. `settle_counts` moves nobody. It starts again from the college's counts, and converts only as
//    many places as the open holders need.
import ./college { College }
import ./matching { Applicant, are_in_range, holders_fit, is_fair, total_at, wastes_nothing }
import ./place { Counts, Place }

// The first stage matches the applicants, converts whatever is unfilled among `convertible`, and
// matches them again. Those who then move up may leave more unfilled, so it goes on until none do.
pub fn match_and_convert(
  applicants: [Applicant],
  edit counts: Counts,
  convertible: [Place],
) -> List<Size> {
  proved require holders_fit(applicants, counts)
  claim terminates
  claim is_fair(applicants, counts, result)
  claim wastes_nothing(applicants, counts, result)
  claim spares_wanted_places(applicants, old counts, counts, result)
  claim is_conversion(old counts, counts, convertible)
  claim every place in convertible {
    place.is_open() or total_at(applicants, result, place) == counts.get(place)
  }

  var refusals = matching.match_applicants(applicants, counts)
  loop {
    invariant is_fair(applicants, counts, refusals)
    invariant wastes_nothing(applicants, counts, refusals)
    invariant spares_wanted_places(applicants, old counts, counts, refusals)
    invariant is_conversion(old counts, counts, convertible)
    decreases counts.total_reserved()

    filled = count_filled(applicants, refusals)
    if not convert_unfilled(edit counts, filled, convertible) { return refusals }

    // The last matching is still fair, so the next is at least as good for everyone. That's why
    // nobody can turn out to need a place that has just been converted.
    prove is_fair(applicants, counts, refusals)
    refusals = matching.match_applicants(applicants, counts)
  }
}

fn count_filled(applicants: [Applicant], refusals: [Size]) -> Counts {
  proved require refusals.size == applicants.size
  claim every place: Place { result.get(place) == total_at(applicants, refusals, place) }

  var filled = Counts()
  for who, applicant in applicants {
    if applicant.options.get(refusals[who]) is some(place) { filled.add_one(place) }
  }

  filled
}

// Returns whether anything was converted.
fn convert_unfilled(edit counts: Counts, filled: Counts, convertible: [Place]) -> Bool {
  proved require every place: Place { filled.get(place) <= counts.get(place) }
  claim every place: Place { filled.get(place) <= counts.get(place) }
  claim is_conversion(old counts, counts, convertible)
  claim if result { counts.total_reserved() < old counts.total_reserved() }
  claim if not result {
    identical(counts, old counts)
      and every place in convertible { place.is_open() or filled.get(place) == counts.get(place) }
  }

  var has_converted = false
  for at, place in convertible {
    invariant every other: Place { filled.get(other) <= counts.get(other) }
    invariant counts.total_reserved() + Int(has_converted) <= old counts.total_reserved()
    invariant has_converted
      or every done in convertible[..at] { done.is_open() or filled.get(done) == counts.get(done) }

    if not place.is_open() and filled.get(place) < counts.get(place) {
      counts.convert(place, counts.get(place) - filled.get(place))
      has_converted = true
    }
  }

  has_converted
}

// In the second stage, each branch converts just enough for its open holders, in staff's order.
pub fn settle_counts(college: College, filled: Counts) -> Counts {
  claim terminates
  claim converts_no_extra(college.counts, result, filled)
  claim every place: Place {
    if college.lets_convert(place) {
      has_given_enough(place, result, filled)
    } else {
      result.get(place) >= college.counts.get(place)
    }
  }

  claim is_in_order(college, result, filled)

  var counts = copy college.counts
  for at, category in college.converting() {
    invariant every place: Place {
      if college.lets_convert(place) and college.conversion_order[..at].has(place.category) {
        has_given_enough(place, counts, filled)
      } else {
        counts.get(place) >= college.counts.get(place)
      }
    }

    cover_shortfall(edit counts, filled, college.places_of(category))
  }

  counts
}

// Each of `places` gives its branch the open places that it still lacks, from those that are
// unfilled.
fn cover_shortfall(edit counts: Counts, filled: Counts, places: [Place]) {
  claim terminates
  claim converts_no_extra(old counts, counts, filled)
  claim every place in places { has_given_enough(place, counts, filled) }
  claim every place: Place {
    counts.get(place) >= old counts.get(place)
      or (places.has(place) and not has_given_enough(place, old counts, filled))
  }

  for place in places {
    open = Place.open_in(place.branch)
    needed = Int(filled.get(open)) - counts.get(open)
    unfilled = Int(counts.get(place)) - filled.get(place)
    if needed > 0 and unfilled > 0 { counts.convert(place, Size(min(needed, unfilled))) }
  }
}

// Every branch keeps its total. No open count grows past its holders, and no reserved one shrinks
// below them.
pub spec fn converts_no_extra(before: Counts, after: Counts, filled: Counts) -> Bool {
  (every branch: Text { after.total_in(branch) == before.total_in(branch) })
    and every place: Place {
      (had, has, held) = (before.get(place), after.get(place), filled.get(place))
      if place.is_open() { had <= has <= max(had, held) } else { min(had, held) <= has <= had }
    }
}

// It has no unfilled place left, or its branch needs no more.
pub spec fn has_given_enough(place: Place, counts: Counts, filled: Counts) -> Bool {
  open = Place.open_in(place.branch)
  counts.get(place) <= filled.get(place) or filled.get(open) <= counts.get(open)
}

pub spec fn is_in_order(college: College, after: Counts, filled: Counts) -> Bool {
  every at, category in college.conversion_order {
    every place: Place {
      earlier = Place { branch: place.branch, category }
      after.get(place) >= college.counts.get(place)
        or college.conversion_order[..=at].has(place.category)
        or after.get(earlier) <= filled.get(earlier)
    }
  }
}

// Every branch has as many places as it had. Only an open count has grown, and only a convertible
// one has shrunk.
pub spec fn is_conversion(before: Counts, after: Counts, convertible: [Place]) -> Bool {
  (every branch: Text { after.total_in(branch) == before.total_in(branch) })
    and every place: Place {
      if place.is_open() {
        after.get(place) >= before.get(place)
      } else if convertible.has(place) {
        after.get(place) <= before.get(place)
      } else {
        after.get(place) == before.get(place)
      }
    }
}

// A kind of place that has refused someone hasn't lost any to conversion.
pub spec fn spares_wanted_places(
  applicants: [Applicant],
  before: Counts,
  after: Counts,
  refusals: [Size],
) -> Bool {
  are_in_range(applicants, refusals) and every who in 0..applicants.size {
    every at in 0..refusals[who] {
      place = applicants[who].options[at]
      after.get(place) >= before.get(place)
    }
  }
}
