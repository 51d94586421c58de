// A candidate, and the places that they ask for in a round.
import json { Json }
import ./place { Place, open_category }
import ./refusal { Refusal }

part candidate/status

pub type Rank = Int where 1 <= it

pub fn parse_rank(typed: Str) -> Rank {
  if typed.trim().to_int() is some(number) and Rank.of(number) is some(rank) { return rank }
  fail Refusal("A rank is a whole number, from 1 up.")
}

// What a candidate has told the office to do in the next round. To float is to keep any place that
// they hold while they try for a better one. A lapse is the office's own decision, for someone who
// didn't reply, and works as a withdrawal does.
pub type Decision = float | freeze | withdraw | lapse
pub Decision is Json

// What a freeze keeps. Someone who keeps their branch moves into an open place there when they can.
// Every new round is `:keeps_branch`, and `:keeps_place` is only for old_saves.stet.
pub type FreezeRule = keeps_place | keeps_branch
pub FreezeRule is Json

pub type Reply = Decision where it != :lapse
pub const all_replies: [Reply; 3] = [:float, :freeze, :withdraw]

pub data Candidate is Json {
  key id: Int,
  name: Text,
  rank: Rank,
  categories: List<Text>,  // These are the reserved ones, in the order in which they're tried.
  choices: List<Text>,     // These are branches, with the favourite first.
  held: Place? = none,
  decision: Decision = :float,
  awaited_since: Int? = none,  // The number of the round that placed them, until they reply.
}

pub fn Candidate.label(self) -> Text {
  if @name.is_blank() { "Candidate {@id}" } else { @name }
}

pub fn Candidate.has_frozen_nothing(self) -> Bool { @decision == :freeze and @held is none }

pub fn Candidate.is_wrongly_awaited(self) -> Bool {
  @awaited_since is not none and (@held is none or @decision != :float)
}

pub fn Candidate.qualifies_for(self, category: Str) -> Bool {
  category == open_category or @categories.has(category)
}

// Returns 0 for a place in their favourite branch, 1 for the next, and so on. Having no place comes
// after all of their choices, and so does a branch that they didn't list.
pub fn Candidate.preference(self, place: Place?) -> Size {
  claim result == @choices.size or (result < @choices.size and place?.branch == @choices[result])
  claim every earlier in 0..min(result, @choices.size) { place?.branch != @choices[earlier] }

  some(known) = place else return @choices.size
  @choices.find(known.branch) else @choices.size
}

// Whether they're still competing, qualify for `place`, and would rather have it than `given`.
pub fn Candidate.wants(self, place: Place, given: Place?) -> Bool {
  @decision == :float and @qualifies_for(place.category) and @preference(place) < @preference(given)
}

// Whether they've frozen a reserved place, and so are in line for an open one in that branch.
pub fn Candidate.is_frozen_in_line(self, rule: FreezeRule) -> Bool {
  rule == :keeps_branch and @decision == :freeze and @held is some(held) and not held.is_open()
}

// Within a branch they try Open, whose turn is 0, and then their own categories in order.
pub fn Candidate.turn(self, category: Str) -> Int {
  if category == open_category { return 0 }
  1 + Int(@categories.find(category) else @categories.size)
}

// Whether they apply for `place` before they settle for `given`. Unlike `wants`, this also holds
// between two categories of one branch.
pub fn Candidate.tries_before(self, place: Place, given: Place?, rule: FreezeRule) -> Bool {
  if given is some(got) and got.branch == place.branch {
    (@decision == :float or (@is_frozen_in_line(rule) and place.is_open()))
      and @turn(place.category) < @turn(got.category)
  } else {
    @wants(place, given)
  }
}

pub fn Candidate.may_hold(self, place: Place) -> Bool {
  @choices.has(place.branch) and @qualifies_for(place.category)
}

// The open place comes first, so that someone who gets in on merit doesn't use up a reserved one.
pub fn Candidate.places_in(self, branch: Str) -> List<Place> {
  claim every place: Place {
    result.has(place) == (place.branch == branch and @qualifies_for(place.category))
  }

  claim @skips_no_category(result)

  [Place.open_in(branch)] + @categories.map(category => Place { branch, category })
}

// Every place that they could hold, from the best to the worst.
pub fn Candidate.wish_list(self) -> List<Place> {
  claim every place: Place { result.has(place) == @may_hold(place) }
  claim @is_best_first(result)
  claim @skips_no_category(result)

  var places = List<Place>()
  for at, branch in @choices {
    invariant every place in places { @preference(place) < at }

    if @choices.find(branch) == at { places.append(@places_in(branch)) }
  }

  places
}

pub spec fn Candidate.is_best_first(self, places: [Place]) -> Bool {
  every later in 0..places.size {
    every earlier in 0..later { @preference(places[earlier]) <= @preference(places[later]) }
  }
}

// Each place comes after those of its branch that have an earlier turn.
pub spec fn Candidate.skips_no_category(self, places: [Place]) -> Bool {
  every at in 0..places.size {
    every place: Place {
      if place.branch == places[at].branch and @turn(place.category) < @turn(places[at].category) {
        any earlier in 0..at { places[earlier] == place }
      }
    }
  }
}
