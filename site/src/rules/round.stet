// A round that has been run. It has its own copy of all that went into it, so its lists and its
// explanations stay true whatever staff change later.
import json { Json }
import ./allot { holdings_are_valid, is_merit_list }
import ./candidate { Candidate, FreezeRule }
import ./college { College }
import ./conversion { settle_counts }
import ./place { Counts, Place, others_add_up_to_no_more }
import ./promises {
  Allotment, filled, follows_order, loses_no_reservation_for_nothing, no_count_is_exceeded,
  nobody_holds_two, nobody_is_passed_over, open_places_come_first, refusals_are_justified,
  wanted_places_are_filled,
}

// A round that's read from a file is tested against these claims too.
pub type Round {
  pub readonly college: College,  // Its counts are those from before this round's conversions.
  pub readonly counts: Counts,
  pub readonly list: List<Allotment>,
  pub readonly freeze_rule: FreezeRule = :keeps_place,  // The default is for old_saves.stet.
}
  claim nobody_holds_two(@list)
  claim no_count_is_exceeded(@list, @counts)
  claim every line in @list { line.respects_decision(@freeze_rule) }
  claim nobody_is_passed_over(@list)
  // What it started from is sound, so the office can go back to that.
  claim is_merit_list(entrants(@list)) and holdings_are_valid(entrants(@list), @college.counts)

pub Round is Json

pub fn Round.run(college: College, candidates: [Candidate]) -> Round {
  proved require is_merit_list(candidates), holdings_are_valid(candidates, college.counts)
  claim terminates
  claim entrants(result.list) == candidates and identical(result.college, college)
  claim result.freeze_rule == :keeps_branch
  claim result.refuses_fairly()
  claim result.converts_correctly()
  claim loses_no_reservation_for_nothing(result.list, college.counts, result.counts)

  round = Round.provisional(college, candidates, :keeps_branch).settled()

  // A branch keeps its total, so one whose open count hasn't grown has lost nothing.
  prove every place: Place {
    open = Place.open_in(place.branch)
    if round.counts.get(open) == college.counts.get(open) {
      round.counts.get(place) >= college.counts.get(place)
    }
  } by {
    others_add_up_to_no_more(round.counts, college.counts, place)
  }

  round
}

// The first of a round's two stages, which conversion.stet describes. It decides who gets what.
pub fn Round.provisional(
  college: College,
  candidates: [Candidate],
  freeze_rule: FreezeRule,
) -> Round {
  proved require is_merit_list(candidates), holdings_are_valid(candidates, college.counts)
  claim terminates
  claim entrants(result.list) == candidates and identical(result.college, college)
  claim result.freeze_rule == freeze_rule
  claim result.refuses_fairly()
  claim result.has_provisional_counts()

  var counts = copy college.counts
  list = allot.allot(candidates, edit counts, college.convertible(), freeze_rule)
  Round { college, counts, list, freeze_rule }
}

// The second stage keeps the list, but the places that nobody took stay reserved.
pub fn Round.settled(take self) -> Round {
  proved require @refuses_fairly(), @has_provisional_counts()
  claim terminates
  claim identical(result.list, @list) and identical(result.college, @college)
  claim result.freeze_rule == @freeze_rule
  claim result.refuses_fairly()
  claim result.converts_correctly()

  var taken = Counts()
  for line in @list {
    if line.place is some(place) { taken.add_one(place) }
  }

  prove every place: Place {
    taken.get(place) == filled(@list, place) <= @counts.get(place)
  }

  counts = settle_counts(@college, taken)

  // A branch that was still short would have converted everything, and that was enough.
  prove every place: Place { taken.get(place) <= counts.get(place) } by {
    if place.is_open() and counts.get(place) < taken.get(place) {
      others_add_up_to_no_more(counts, @counts, place)
    }
  }

  Round { ..self, counts }
}

pub spec fn Round.refuses_fairly(self) -> Bool {
  open_places_come_first(@list, @counts, @freeze_rule)
    and wanted_places_are_filled(@list, @college.counts, @counts)
    and refusals_are_justified(@list, @college.counts, @counts, @freeze_rule)
}

// Every branch keeps its total, and its open count grows only as far as its holders need. A
// reserved count can only shrink, if staff have let it convert, and in their order.
pub spec fn Round.converts_correctly(self) -> Bool {
  (every branch: Text { @counts.total_in(branch) == @college.counts.total_in(branch) })
    and follows_order(@college.conversion_order, @college.counts, @counts, @list)
    and every place: Place {
      (had, has) = (@college.counts.get(place), @counts.get(place))
      if place.is_open() {
        has == max(had, filled(@list, place))
      } else if @college.lets_convert(place) {
        has <= had
      } else {
        has == had
      }
    }
}

// The counts after the first stage. Every branch keeps its total. A reserved count that staff have
// let convert has shrunk to just the places that were filled, and any other is as it was.
pub spec fn Round.has_provisional_counts(self) -> Bool {
  (every branch: Text { @counts.total_in(branch) == @college.counts.total_in(branch) })
    and every place: Place {
      place.is_open()
        or if @college.lets_convert(place) {
          filled(@list, place) == @counts.get(place) <= @college.counts.get(place)
        } else {
          @counts.get(place) == @college.counts.get(place)
        }
    }
}

pub fn entrants(list: [Allotment]) -> List<Candidate> { list.map(line => line.candidate) }

pub fn Round.line_of(self, id: Int) -> Allotment? {
  claim match result {
    some(line) => @list.has(line) and line.candidate.id == id
    none => every line in @list { line.candidate.id != id }
  }

  @list.first_where(line => line.candidate.id == id)
}

// Those who got a kind of place, from the best rank down.
pub fn Round.lines_at(self, place: Place) -> List<Allotment> {
  @list.filter(line => line.place == place)
}
