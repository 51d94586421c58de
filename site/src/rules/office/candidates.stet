part of office

// What staff enter about a candidate.
pub data Application { name: Text, rank: Rank, categories: List<Text>, choices: List<Text> }

spec fn Application.describes(self, candidate: Candidate, college: College) -> Bool {
  candidate.rank == @rank
    and candidate.choices == @choices
    and candidate.categories == college.reserved.filter(code => @categories.has(code))
    and every code: Text { candidate.categories.has(code) == @categories.has(code) }
}

spec fn Application.asks_for(self, place: Place) -> Bool {
  @choices.has(place.branch) and (place.is_open() or @categories.has(place.category))
}

// An application needs a rank that nobody else has, a choice, and codes that the college knows.
spec fn Office.accepts(self, application: Application, id: Int) -> Bool {
  (every other in @candidates { other.id == id or other.rank != application.rank })
    and not application.choices.is_empty()
    and are_known_once(application.choices, @college.branch_codes())
    and are_known_once(application.categories, @college.reserved)
}

spec fn are_known_once(codes: [Text], known: [Text]) -> Bool {
  every at, code in codes { known.has(code) and not codes[..at].has(code) }
}

// Whether `seen` shows all that staff have entered about them. A round or a reply may come between.
spec fn is_shown_by(candidate: Candidate, seen: Candidate) -> Bool {
  (candidate.id, candidate.name, candidate.rank) == (seen.id, seen.name, seen.rank)
    and (candidate.categories, candidate.choices) == (seen.categories, seen.choices)
}

pub fn Office.candidate(self, id: Int) -> Candidate? {
  @candidates.first_where(candidate => candidate.id == id)
}

pub fn Office.add_candidate(edit self, application: Application) {
  claim succeeds
    == ((old self).accepts(application, old @next_id) and old @next_id < Int.max_value())
  claim if fails { identical(self, old self) }
  claim identical(@college, old @college)
  claim every was in old @candidates { @candidates.has(was) }
  claim if succeeds {
    @candidates.size == old @candidates.size + 1 and any now in @candidates {
      now.id == old @next_id
        and application.describes(now, @college)
        and now.held is none
        and now.decision == :float
    }
  }

  if @next_id == Int.max_value() { fail Refusal("There are no candidate numbers left.") }
  candidate = @checked(application, @next_id)
  insert_by_rank(edit @candidates, candidate)
  @next_id += 1
}

// `seen` is the candidate as staff were shown them, which another tab may have changed since.
pub fn Office.update_candidate(edit self, seen: Candidate, application: Application) {
  claim succeeds
    == ((old self).accepts(application, seen.id) and any was in old @candidates {
      is_shown_by(was, seen) and if was.held is some(place) { application.asks_for(place) }
    })

  claim if fails { identical(self, old self) }
  claim identical(@college, old @college) and @candidates.size == old @candidates.size
  claim every was in old @candidates { is_shown_by(was, seen) or @candidates.has(was) }
  claim if succeeds {
    any now in @candidates { now.id == seen.id and application.describes(now, @college) }
  }

  at = @position_if_unchanged(seen)
  candidate = with_place_and_reply_of(@checked(application, seen.id), @candidates[at])
  if candidate.held is some(place) and not candidate.may_hold(place) {
    needed = if candidate.choices.has(place.branch) { place.category } else { place.branch }
    fail Refusal("{candidate.label()} holds a place in {place.label()}, so {needed} has to stay.")
  }

  _ = @candidates.remove(at)
  insert_by_rank(edit @candidates, candidate)
  prove every place: Place {
    holders(@candidates, place) == holders(old @candidates, place)
  }
}

pub fn Office.remove_candidate(edit self, seen: Candidate) {
  claim succeeds == any was in old @candidates { is_shown_by(was, seen) and was.held is none }
  claim if fails { identical(self, old self) }
  claim identical(@college, old @college)
  claim every was in old @candidates { is_shown_by(was, seen) or @candidates.has(was) }
  claim if succeeds {
    every now in @candidates { now.id != seen.id and (old @candidates).has(now) }
  }

  at = @position_if_unchanged(seen)
  if @candidates[at].held is not none {
    name = @candidates[at].label()
    if @candidates[at].decision == :lapse {
      fail Refusal("{name} has lapsed, but holds a place until the next round frees it.")
    }

    fail Refusal("{name} holds a place. Record a withdrawal, and the next round will free it.")
  }

  _ = @candidates.remove(at)
}

// A decision takes effect in the next round, so one that's recorded by mistake costs nothing yet.
pub fn Office.decide(edit self, id: Int, decision: Reply) {
  claim succeeds == any was in old @candidates {
    was.id == id and (decision != :freeze or was.held is not none)
  }

  claim identical(@college, old @college)
  claim if fails { identical(self, old self) }
  claim if succeeds {
    @candidates == (old @candidates).map(it => if it.id == id {
      Candidate { ..it, decision, awaited_since: none }
    } else {
      it
    })
  }

  at = @position_of(id)
  if decision == :freeze and @candidates[at].held is none {
    fail Refusal("{@candidates[at].label()} has no place to freeze.")
  }

  @candidates[at].set_decision(decision)
}

// Those of `seen` who are awaited, and haven't changed since, lose their place in the next round.
// `Release.record` passes only such candidates. This tests them again because the office's claim
// that nobody who has replied ever lapses has to hold for any caller.
pub fn Office.lapse(edit self, seen: [Candidate]) {
  claim identical(@college, old @college)
  claim @candidates
    == (old @candidates).map(it => if it.awaited_since is not none and seen.has(it) {
      Candidate { ..it, decision: :lapse, awaited_since: none }
    } else {
      it
    })

  for edit candidate in @candidates {
    if candidate.is_awaited() and seen.has(candidate) { candidate.set_decision(:lapse) }
  }
}

fn Office.position_of(self, id: Int) -> Size {
  @candidates.find_where(candidate => candidate.id == id)
    else fail Refusal("That candidate has been removed.")
}

fn Office.position_if_unchanged(self, seen: Candidate) -> Size {
  at = @position_of(seen.id)
  if seen != with_place_and_reply_of(@candidates[at], seen) {
    fail Refusal("{seen.label()} has been changed in another tab. Check them, and start again.")
  }

  at
}

// What was entered about one candidate, with all that rounds and replies have made of `other`.
fn with_place_and_reply_of(entered: Candidate, other: Candidate) -> Candidate {
  Candidate { held, decision, awaited_since, .. } = other
  Candidate { ..entered, held, decision, awaited_since }
}

fn Office.checked(self, application: Application, id: Int) -> Candidate {
  claim succeeds == @accepts(application, id)
  claim if succeeds {
    result.id == id
      and application.describes(result, @college)
      and result.held is none
      and result.decision == :float
      and every other in @candidates { other.id == id or other.rank != result.rank }
  }

  Application { name, rank, categories, choices } = application
  if @candidates.first_where(other => other.rank == rank and other.id != id) is some(other) {
    fail Refusal("Rank {rank} already belongs to {other.label()}.")
  }

  if choices.is_empty() { fail Refusal("Choose at least one branch.") }
  check_codes(choices, @college.branch_codes(), "branch")
  check_codes(categories, @college.reserved, "category")
  in_college_order = @college.reserved.filter(category => categories.has(category))
  Candidate { id, name: name.trim(), rank, categories: in_college_order, choices }
}

fn check_codes(codes: [Text], known: [Text], kind: Str) {
  for at, code in codes {
    if not known.has(code) { fail Refusal("There's no {kind} called {code}.") }
    if codes[..at].has(code) { fail Refusal("{code} is listed twice.") }
  }
}

fn insert_by_rank(edit candidates: List<Candidate>, candidate: Candidate) {
  proved require is_merit_list(candidates)
  proved require every other in candidates {
    other.rank != candidate.rank and other.id != candidate.id
  }

  claim is_merit_list(candidates)
  claim is_permutation(candidates, old candidates + [candidate])

  at = candidates.find_where(other => other.rank > candidate.rank) else candidates.size
  candidates.insert(at, candidate)
}
