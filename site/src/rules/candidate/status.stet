part of candidate

// Where a candidate's reply stands between two rounds. It's stored in `decision` and
// `awaited_since`, which `Status.of` decodes. A round starts a wait, and `set_decision` ends one.
// The office's claims read those fields for themselves, so that a slip here can't change what they
// say.
//
// `is_recorded` is false for the two that can come about with no reply or release. So a round that
// leaves someone awaited who was waiting doesn't change what's recorded.
pub table Status | label: Str  | is_recorded: Bool {
  awaited        | "Awaited"   | false
  frozen         | "Frozen"    | true
  floating       | "Floating"  | true
  waiting        | "Waiting"   | false
  withdrawn      | "Withdrawn" | true
  lapsed         | "Lapsed"    | true
}

pub fn Status.of(candidate: Candidate) -> Status {
  match candidate.decision {
    :float if candidate.awaited_since is not none => :awaited
    :float => if candidate.held is none { :waiting } else { :floating }
    :freeze => :frozen
    :withdraw => :withdrawn
    :lapse => :lapsed
  }
}

pub fn Candidate.is_awaited(self) -> Bool { Status.of(self) == :awaited }

// Whoever is awaited competes as if floating, but hasn't said so.
pub fn Candidate.has_replied(self, reply: Reply) -> Bool {
  @decision == reply and not @is_awaited()
}

// Any decision ends a wait.
pub fn Candidate.set_decision(edit self, decision: Decision) {
  @decision = decision
  @awaited_since = none
}

// These two are for comparing candidates, apart from their waits or from their whole replies.
pub fn Candidate.without_wait(self) -> Candidate { Candidate { ..self, awaited_since: none } }

pub fn Candidate.without_reply(self) -> Candidate {
  Candidate { ..self, decision: :float, awaited_since: none }
}
