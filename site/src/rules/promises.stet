// What the office promises of every round. These say nothing about how a round is worked out.
import json { Json }
import ./candidate { Candidate }
import ./place { Counts, Place }

// One line of a round's list: a candidate as they entered the round, and the place that they got.
pub data Allotment is Json { candidate: Candidate, place: Place? }

// A line has room for one place, so nobody holds two as long as nobody has two lines.
pub fn nobody_holds_two(list: [Allotment]) -> Bool {
  every later in 0..list.size {
    every earlier in 0..later { list[earlier].candidate.id != list[later].candidate.id }
  }
}

pub fn filled(list: [Allotment], place: Place) -> Size { list.count(line => line.place == place) }

pub fn no_count_is_exceeded(list: [Allotment], counts: Counts) -> Bool {
  list.all(line => {
    place = line.place else return true
    filled(list, place) <= counts.get(place)
  })
}

// Someone who floats gets a place that they asked for and qualify for, and never a worse choice
// than they held. Someone who freezes keeps just what they held, and a withdrawal or a lapse holds
// nothing.
pub fn Allotment.respects_decision(self) -> Bool {
  match @candidate.decision {
    :float => match @place {
      some(place) => @candidate.may_hold(place)
        and @candidate.preference(place) <= @candidate.preference(@candidate.held)
      none => @candidate.held is none
    }
    :freeze => @place == @candidate.held
    :withdraw | :lapse => @place is none
  }
}

// A place that's newly given isn't wanted by anyone who has a better rank.
pub fn nobody_is_passed_over(list: [Allotment]) -> Bool {
  list.all(winner => {
    place = winner.place else return true
    winner.candidate.held == place
      or not list.any(rival => rival.candidate.rank < winner.candidate.rank and rival.wants(place))
  })
}

pub fn Allotment.wants(self, place: Place) -> Bool { @candidate.wants(place, @place) }

pub fn Allotment.was_refused(self, place: Place) -> Bool { @candidate.tries_before(place, @place) }

// A kind of place is full, and whoever is there has a better rank than `line` or held it already.
pub spec fn has_no_room_for(
  line: Allotment,
  place: Place,
  list: [Allotment],
  counts: Counts,
) -> Bool {
  filled(list, place) == counts.get(place) and every other in list {
    if other.place == place {
      other.candidate.rank < line.candidate.rank or other.candidate.held == place
    }
  }
}

// Someone who floats is in a reserved place only if the branch's Open places have no room for them.
pub spec fn open_places_come_first(list: [Allotment], counts: Counts) -> Bool {
  every line in list {
    if line.candidate.decision == :float and line.place is some(place) and not place.is_open() {
      has_no_room_for(line, Place.open_in(place.branch), list, counts)
    }
  }
}

// Whatever someone tried before the place that they got had no room for them, and lost nothing to
// conversion.
pub spec fn refusals_are_justified(list: [Allotment], before: Counts, after: Counts) -> Bool {
  every line in list {
    every place: Place {
      if line.was_refused(place) {
        has_no_room_for(line, place, list, after) and after.get(place) >= before.get(place)
      }
    }
  }
}

// No branch that has lost a reserved place is left with an empty open one.
pub spec fn loses_no_reservation_for_nothing(
  list: [Allotment],
  before: Counts,
  after: Counts,
) -> Bool {
  every place: Place {
    open = Place.open_in(place.branch)
    if after.get(place) < before.get(place) { filled(list, open) == after.get(open) }
  }
}

// If a category ends with an unfilled place in a branch, no later one has lost a place there.
pub spec fn follows_order(order: [Text], before: Counts, after: Counts, list: [Allotment]) -> Bool {
  every at, category in order {
    every place: Place {
      earlier = Place { branch: place.branch, category }
      if after.get(place) < before.get(place) and not order[..=at].has(place.category) {
        filled(list, earlier) >= after.get(earlier)
      }
    }
  }
}
