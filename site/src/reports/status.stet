// What's shown of candidates' replies.
import ../rules/candidate { Candidate, Reply, Status }

pub fn statuses_by_id(candidates: [Candidate]) -> Map<Int, Status> {
  Map.of(candidates, it => (it.id, Status.of(it)))
}

// What's said in place of a reply, for someone who hasn't given one.
pub fn silence(candidate: Candidate) -> Text? {
  match Status.of(candidate) {
    :awaited => candidate.awaited_since.map(since => "Awaited since round {since}")
    :lapsed => Status.lapsed.label
    else => none
  }
}

pub fn reply_label(decision: Reply, has_place: Bool) -> Str {
  match decision {
    :float => if has_place { "Float" } else { "Wait" }
    :freeze => "Freeze"
    :withdraw => "Withdraw"
    :lapse => panic("a lapse isn't a reply")
  }
}
