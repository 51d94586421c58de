// What the office promises of every round. These say nothing about how a round is worked out.
import json { Json }
import ./candidate { Candidate, FreezeRule }
import ./place { Counts, Place }

// One line of a round's list: a candidate as they entered the round, and the place that they got.
pub data Allotment is Json { candidate: Candidate, place: Place? }

// A line has room for one place, so nobody holds two as long as nobody has two lines.
pub fn nobody_holds_two(list: [Allotment]) -> Bool {
  every later in 0..list.size {
    every earlier in 0..later { list[earlier].candidate.id != list[later].candidate.id }
  }
}

pub fn filled(list: [Allotment], place: Place) -> Size { list.count(line => line.place == place) }

pub fn no_count_is_exceeded(list: [Allotment], counts: Counts) -> Bool {
  list.all(line => {
    place = line.place else return true
    filled(list, place) <= counts.get(place)
  })
}

// Someone who floats gets a place that they asked for and qualify for, and never a worse choice
// than they held. Someone who freezes keeps what they held or gets Open in that branch, and a
// withdrawal or a lapse holds nothing.
pub fn Allotment.respects_decision(self, rule: FreezeRule) -> Bool {
  match @candidate.decision {
    :float => match @place {
      some(place) => @candidate.may_hold(place)
        and @candidate.preference(place) <= @candidate.preference(@candidate.held)
      none => @candidate.held is none
    }
    :freeze => @place == @candidate.held
      or (rule == :keeps_branch
        and @candidate.held is some(held)
        and @place == Place.open_in(held.branch))
    :withdraw | :lapse => @place is none
  }
}

// A place that's newly given isn't wanted by anyone who has a better rank.
pub fn nobody_is_passed_over(list: [Allotment]) -> Bool {
  list.all(winner => {
    place = winner.place else return true
    winner.candidate.held == place
      or not list.any(rival => rival.candidate.rank < winner.candidate.rank and rival.wants(place))
  })
}

pub fn Allotment.wants(self, place: Place) -> Bool { @candidate.wants(place, @place) }

pub fn Allotment.was_refused(self, place: Place, rule: FreezeRule) -> Bool {
  @candidate.tries_before(place, @place, rule)
}

// A kind of place is full, and whoever is there has a better rank than `line` or held it already.
pub spec fn has_no_room_for(
  line: Allotment,
  place: Place,
  list: [Allotment],
  counts: Counts,
) -> Bool {
  filled(list, place) == counts.get(place) and every other in list {
    if other.place == place {
      other.candidate.rank < line.candidate.rank or other.candidate.held == place
    }
  }
}

// Someone is in a reserved place only if the branch's Open places have no room for them. Under
// `:keeps_place`, that's promised just to those who floated.
pub spec fn open_places_come_first(list: [Allotment], counts: Counts, rule: FreezeRule) -> Bool {
  every line in list {
    is_promised = rule == :keeps_branch or line.candidate.decision == :float
    if is_promised and line.place is some(place) and not place.is_open() {
      has_no_room_for(line, Place.open_in(place.branch), list, counts)
    }
  }
}

// If anyone still wants a kind of place, none of those is empty, and none was converted.
pub spec fn wanted_places_are_filled(list: [Allotment], before: Counts, after: Counts) -> Bool {
  every line in list {
    every place: Place {
      if line.wants(place) { filled(list, place) == after.get(place) >= before.get(place) }
    }
  }
}

// Whatever someone tried before the place that they got had no room for them, and lost nothing to
// conversion.
pub spec fn refusals_are_justified(
  list: [Allotment],
  before: Counts,
  after: Counts,
  rule: FreezeRule,
) -> Bool {
  every line in list {
    every place: Place {
      if line.was_refused(place, rule) {
        has_no_room_for(line, place, list, after) and after.get(place) >= before.get(place)
      }
    }
  }
}

// No branch that has lost a reserved place is left with an empty open one.
pub spec fn loses_no_reservation_for_nothing(
  list: [Allotment],
  before: Counts,
  after: Counts,
) -> Bool {
  every place: Place {
    open = Place.open_in(place.branch)
    if after.get(place) < before.get(place) { filled(list, open) == after.get(open) }
  }
}

// If a category ends with an unfilled place in a branch, no later one has lost a place there.
pub spec fn follows_order(order: [Text], before: Counts, after: Counts, list: [Allotment]) -> Bool {
  every at, category in order {
    every place: Place {
      earlier = Place { branch: place.branch, category }
      if after.get(place) < before.get(place) and not order[..=at].has(place.category) {
        filled(list, earlier) >= after.get(earlier)
      }
    }
  }
}
