// Deferred acceptance. Everyone applies for their best option, and each kind of place keeps its
// strongest applicants for the time being. Those it refuses apply for their next option, which may
// push out somebody weaker, and so on until nobody is refused.
//
// Applicants are listed by rank, and the earlier one is the stronger, except that nobody can be
// pushed out of a place that they already hold. The whole state is a list of `refusals`, which says
// how many of each applicant's options have refused them.
import ./place { Counts, Place }

part proofs/matching

pub data Applicant { options: List<Place>, held: Place? }

// Returns the position of the option that each applicant gets, which is past the end of their list
// if they get none.
pub fn match_applicants(applicants: [Applicant], counts: Counts) -> List<Size> {
  proved require has_room_for_holders(applicants, counts)
  claim terminates
  claim is_fair(applicants, counts, result)
  claim wastes_nothing(applicants, counts, result)
  claim is_best_possible(applicants, counts, result)

  var refusals = List.filled(applicants.size, Size(0))
  loop {
    // No refusal is ever regretted, so the result is fair once no place is overfilled.
    invariant are_justified(applicants, counts, refusals)

    // Every fair allotment makes these refusals too, so none is better for anyone.
    invariant is_best_possible(applicants, counts, refusals)
    decreases options_left(applicants, refusals, applicants.size)

    if not refuse_the_weakest(applicants, counts, edit refusals) {
      proof settled_is_fair(applicants, counts, refusals)
      return refusals
    }
  }
}

// Goes down the ranks once, and moves on each applicant whose place is full of stronger ones.
// Returns whether anyone moved. One who falls back on the place that they hold can overfill it,
// which is why it may take another pass.
fn refuse_the_weakest(applicants: [Applicant], counts: Counts, edit refusals: List<Size>) -> Bool {
  proved require has_room_for_holders(applicants, counts)
  proved require are_justified(applicants, counts, refusals)
  proved require is_best_possible(applicants, counts, refusals)
  claim are_justified(applicants, counts, refusals)
  claim is_best_possible(applicants, counts, refusals)
  spec were_left = options_left(applicants, old refusals, applicants.size)
  claim if result {
    options_left(applicants, refusals, applicants.size) < were_left
  }

  claim if not result { fits(applicants, counts, refusals) }

  var taken = count_holders_at_home(applicants, refusals), has_moved = false
  proof holders_at_home_fit(applicants, counts, refusals)
  for who, applicant in applicants {
    invariant are_justified(applicants, counts, refusals)
    invariant is_best_possible(applicants, counts, refusals)
    invariant every place: Place { taken.get(place) == ahead(applicants, refusals, place, who) }
    invariant has_moved or every place: Place { taken.get(place) <= counts.get(place) }
    invariant options_left(applicants, refusals, applicants.size) + Int(has_moved) <= were_left

    next = first_with_room(applicant, refusals[who], taken, counts)
    is_moving = next != refusals[who]
    if is_moving {
      spec before = refusals
      refusals[who] = next
      proof refusal_is_safe(applicants, counts, before, refusals, who)
      has_moved = true
    }

    proof next_rank(applicants, refusals, who)

    // Someone who began this pass at the place that they hold has been counted already.
    if applicant.options.get(next) is some(place) and (is_moving or applicant.held != place) {
      taken.add_one(place)
    }
  }

  has_moved
}

// Counts those who are applying for the place that they already hold, and so come before everyone.
fn count_holders_at_home(applicants: [Applicant], refusals: [Size]) -> Counts {
  proved require refusals.size == applicants.size
  claim every place: Place { result.get(place) == ahead(applicants, refusals, place, 0) }

  var taken = Counts()
  for who, applicant in applicants {
    if applicant.options.get(refusals[who]) is some(place) and applicant.held == place {
      taken.add_one(place)
    }
  }

  taken
}

fn first_with_room(applicant: Applicant, from: Size, taken: Counts, counts: Counts) -> Size {
  proved require from <= applicant.options.size
  claim from <= result <= applicant.options.size
  claim every at in from..result { is_refused(applicant, applicant.options[at], taken, counts) }
  claim if applicant.options.get(result) is some(place) {
    not is_refused(applicant, place, taken, counts)
  }

  for at in from..applicant.options.size {
    if not is_refused(applicant, applicant.options[at], taken, counts) { return at }
  }

  applicant.options.size
}

fn is_refused(applicant: Applicant, place: Place, taken: Counts, counts: Counts) -> Bool {
  applicant.held != place and taken.get(place) >= counts.get(place)
}

// A place that its holder is sure to leave may have been converted, so that the holders don't all
// fit. It's then enough to know that some fair allotment exists.
pub spec fn has_room_for_holders(applicants: [Applicant], counts: Counts) -> Bool {
  holders_fit(applicants, counts) or any known: List<Size> { is_fair(applicants, counts, known) }
}

pub spec fn holders_fit(applicants: [Applicant], counts: Counts) -> Bool {
  every place: Place {
    applicants.count(it => it.held == place) <= counts.get(place)
  }
}

pub spec fn is_at(applicants: [Applicant], refusals: [Size], who: Int, place: Place) -> Bool {
  0 <= who < applicants.size
    and who < refusals.size
    and refusals[who] < applicants[who].options.size
    and applicants[who].options[refusals[who]] == place
}

// How many of the first `among` applicants are at `place`, and are stronger there than `who`.
pub spec fn ahead_among(
  applicants: [Applicant],
  refusals: [Size],
  place: Place,
  who: Int,
  among: Int,
) -> Int {
  claim result >= 0

  if among <= 0 { return 0 }
  last = among - 1
  is_ahead =
    is_at(applicants, refusals, last, place) and (last < who or applicants[last].held == place)
  ahead_among(applicants, refusals, place, who, last) + Int(is_ahead)
}

pub spec fn ahead(applicants: [Applicant], refusals: [Size], place: Place, who: Int) -> Int {
  ahead_among(applicants, refusals, place, who, applicants.size)
}

pub spec fn total_at(applicants: [Applicant], refusals: [Size], place: Place) -> Int {
  ahead(applicants, refusals, place, applicants.size)
}

pub spec fn fits(applicants: [Applicant], counts: Counts, refusals: [Size]) -> Bool {
  every place: Place { total_at(applicants, refusals, place) <= counts.get(place) }
}

pub spec fn are_in_range(applicants: [Applicant], refusals: [Size]) -> Bool {
  refusals.size == applicants.size
    and every who in 0..applicants.size { refusals[who] <= applicants[who].options.size }
}

// No place is overfilled, nobody is refused the place that they hold, and nobody is refused one
// that's newly given to a later applicant.
pub spec fn is_fair(applicants: [Applicant], counts: Counts, refusals: [Size]) -> Bool {
  are_in_range(applicants, refusals)
    and fits(applicants, counts, refusals)
    and every who in 0..applicants.size {
      every at in 0..refusals[who] {
        is_fair_refusal(applicants, refusals, who, applicants[who].options[at])
      }
    }
}

pub spec fn is_fair_refusal(
  applicants: [Applicant],
  refusals: [Size],
  who: Int,
  place: Place,
) -> Bool {
  0 <= who < applicants.size
    and applicants[who].held != place
    and every later in who + 1..applicants.size {
      if is_at(applicants, refusals, later, place) { applicants[later].held == place }
    }
}

// Nobody is refused a place that has room.
pub spec fn wastes_nothing(applicants: [Applicant], counts: Counts, refusals: [Size]) -> Bool {
  are_in_range(applicants, refusals) and every who in 0..applicants.size {
    every at in 0..refusals[who] {
      place = applicants[who].options[at]
      total_at(applicants, refusals, place) >= counts.get(place)
    }
  }
}

// No fair allotment gives anyone an earlier option.
pub spec fn is_best_possible(applicants: [Applicant], counts: Counts, refusals: [Size]) -> Bool {
  every other: List<Size> {
    if is_fair(applicants, counts, other) { is_as_good(refusals, other) }
  }
}

pub spec fn is_as_good(refusals: [Size], other: [Size]) -> Bool {
  refusals.size == other.size and every who in 0..refusals.size { refusals[who] <= other[who] }
}
