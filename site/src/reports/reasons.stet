// The facts behind an explanation, which are proved true of the round. They get their words in
// explanation.stet.
import ../rules/candidate { FreezeRule }
import ../rules/place { Place }
import ../rules/promises { Allotment, filled }
import ../rules/round { Round }

// Why a kind of place was given to a candidate, or wasn't.
pub type Cause = held | given(position: Int, count: Int) | no_such_places | full(Crowd)

// Better ranks have some of the places, down to `last_better`, and lower ranks kept the rest.
pub data Crowd { better: Int, last_better: Int?, kept: Int, in_line: Int }

pub spec fn Cause.is_true(self, round: Round, line: Allotment, place: Place) -> Bool {
  rank = line.candidate.rank
  count = round.counts.get(place)
  better = round.list.count(it => it.place == place and it.candidate.rank < rank)
  kept = round.list.count(
    it => it.place == place and it.candidate.rank > rank and it.candidate.held == place
  )
  ahead =
    round.list.count(it => it.was_refused(place, round.freeze_rule) and it.candidate.rank < rank)
  match self {
    :held => line.place == place and line.candidate.held == place
    :given(position, among) => line.place == place
      and line.candidate.held != place
      and better + 1 == position <= among == count
    :no_such_places =>
      line.was_refused(place, round.freeze_rule) and count == round.college.counts.get(place) == 0
    :full(crowd) => line.was_refused(place, round.freeze_rule)
      and crowd.better == better
      and crowd.kept == kept
      and better + kept == count > 0
      and is_last_better(crowd.last_better, round, line, place)
      and crowd.in_line == ahead + 1
  }
}

pub spec fn is_last_better(found: Int?, round: Round, line: Allotment, place: Place) -> Bool {
  rank = line.candidate.rank
  match found {
    some(last) => last < rank
      and (any it in round.list { it.place == place and it.candidate.rank == last })
      and every it in round.list { not (it.place == place and last < it.candidate.rank < rank) }
    none => every it in round.list { not (it.place == place and it.candidate.rank < rank) }
  }
}

pub table Verdict | label: Str {
  refused         | "No room"
  given           | "Allotted"
  not_tried       | "Not tried"
}

pub data Reason { key category: Text, cause: Cause }

// What became of one of a candidate's choices, with a reason for each category that was tried.
pub data Step { key branch: Text, verdict: Verdict, reasons: List<Reason> = [] }

// The verdict is right, each reason is true, and no place that was tried is left without one.
pub spec fn Step.is_true(self, round: Round, line: Allotment) -> Bool {
  (@verdict == :given) == (line.place?.branch == @branch)
    and (@verdict == :refused) == line.wants(Place.open_in(@branch))
    and (every reason in @reasons {
      reason.cause.is_true(round, line, Place { branch: @branch, category: reason.category })
    })
    and every place: Place {
      was_tried = line.was_refused(place, round.freeze_rule)
        or (line.place == place
          and (line.candidate.decision == :float
            or line.candidate.is_frozen_in_line(round.freeze_rule)))
      if was_tried and place.branch == @branch {
        any reason in @reasons { reason.category == place.category }
      }
    }
}

// Every round that's run or opened is proved to refuse fairly.
pub spec fn is_explainable(round: Round, line: Allotment) -> Bool {
  round.refuses_fairly() and round.list.has(line)
}

pub fn steps(round: Round, line: Allotment) -> List<Step> {
  claim result.map(it => it.branch) == line.candidate.choices
  claim if is_explainable(round, line) {
    every it in result { it.is_true(round, line) }
  }

  line.candidate.choices.map(branch => step(round, line, branch))
}

fn step(round: Round, line: Allotment, branch: Str) -> Step {
  claim result.branch == branch
  claim if is_explainable(round, line) { result.is_true(round, line) }

  is_given = line.place?.branch == branch
  if not is_given and not line.wants(Place.open_in(branch)) {
    return Step { branch, verdict: :not_tried }
  }

  if line.candidate.decision == :freeze
      and not line.candidate.is_frozen_in_line(round.freeze_rule) {
    return Step { branch, verdict: :given }
  }

  reasons = places_tried(line, branch, round.freeze_rule)
    .map(place => Reason { category: place.category, cause: cause(round, line, place) })
  Step { branch, verdict: if is_given { :given } else { :refused }, reasons }
}

// Their places in a branch that they applied to, as far as the one that they got.
fn places_tried(line: Allotment, branch: Str, rule: FreezeRule) -> List<Place> {
  claim if (line.candidate.decision == :float or line.candidate.is_frozen_in_line(rule))
      and line.respects_decision(rule)
      and (line.place?.branch == branch or line.wants(Place.open_in(branch))) {
    every place: Place {
      result.has(place)
        == (place.branch == branch and (line.place == place or line.was_refused(place, rule)))
    }
  }

  places: List<Place> = match (line.candidate.decision, line.candidate.held) {
    (:freeze, some(held)) => [Place.open_in(branch), held]
    else => line.candidate.places_in(branch)
  }

  got = places.find_where(place => line.place == place) else return places
  places[..=got]
}

fn cause(round: Round, line: Allotment, place: Place) -> Cause {
  claim if is_explainable(round, line)
      and (line.place == place or line.was_refused(place, round.freeze_rule)) {
    result.is_true(round, line, place)
  }

  rank = line.candidate.rank
  count = round.counts.get(place)
  better = round.list.filter(it => it.place == place and it.candidate.rank < rank)
  if line.place == place {
    return if line.candidate.held == place { :held } else { :given(better.size + 1, count) }
  }

  if count == 0 { return :no_such_places }

  proof the_rest_were_kept(round, line, place)

  // A holder in a later category of the branch is in line too, if they would move up.
  :full(Crowd {
    better: better.size,
    last_better: better.map(it => Int(it.candidate.rank)).max(),
    kept: Int(count) - better.size,
    in_line: round.list.count(
      it => it.candidate.rank < rank and it.was_refused(place, round.freeze_rule)
    ) + 1,
  })
}

// A place that refuses someone is full, and a lower rank can only be there by having held it.
proof fn the_rest_were_kept(round: Round, line: Allotment, place: Place) {
  spec rank = line.candidate.rank
  claim if is_explainable(round, line) and line.was_refused(place, round.freeze_rule) {
    round.list.count(it => it.place == place and it.candidate.rank < rank) + round.list.count(
      it => it.place == place and it.candidate.rank > rank and it.candidate.held == place
    ) == filled(round.list, place)
  }

  if is_explainable(round, line) and line.was_refused(place, round.freeze_rule) {
    prove every it in round.list {
      if it.place == place {
        it.candidate.rank < rank or (it.candidate.rank > rank and it.candidate.held == place)
      }
    }
  }
}
