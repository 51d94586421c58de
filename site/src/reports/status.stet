// Where a candidate's reply stands between two rounds.
import ../rules/candidate { Candidate, Reply }

pub table Status | label: Str {
  awaited        | "Awaited"
  frozen         | "Frozen"
  floating       | "Floating"
  waiting        | "Waiting"
  withdrawn      | "Withdrawn"
  lapsed         | "Lapsed"
}

pub fn Status.of(candidate: Candidate) -> Status {
  match candidate.decision {
    :float if candidate.awaited_since is not none => :awaited
    :float => if candidate.held is none { :waiting } else { :floating }
    :freeze => :frozen
    :withdraw => :withdrawn
    :lapse => :lapsed
  }
}

pub fn statuses_by_id(candidates: [Candidate]) -> Map<Int, Status> {
  Map.of(candidates, it => (it.id, Status.of(it)))
}

// What's said in place of a reply, for someone who hasn't given one.
pub fn silence(candidate: Candidate) -> Text? {
  if candidate.decision == :lapse { return "Lapsed" }
  candidate.awaited_since.map(since => "Awaited since round {since}")
}

pub fn reply_label(decision: Reply, has_place: Bool) -> Str {
  match decision {
    :float => if has_place { "Float" } else { "Wait" }
    :freeze => "Freeze"
    :withdraw => "Withdraw"
    :lapse => panic("a lapse isn't a reply")
  }
}
