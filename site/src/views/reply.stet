// The buttons that record what a candidate has decided.
import ../desk
import ../rules/candidate { Candidate, Decision }

pub view ReplyButtons(candidate: Candidate) {
  live has_place = candidate.held is not none

  <div class="segmented reply" role="group" aria-label="Reply of {candidate.label()}">
    for decision in Decision.all if @has_place or decision != :freeze {
      <button
        class="small {decision.name}"
        aria-pressed={candidate.decision == decision}
        on.click={desk.attempt((edit office) => office.decide(candidate.id, decision))}
      >
        {reply_label(decision, @has_place)}
      </button>
    }
  </div>
}

pub table reply_label(decision: Decision, has_place: Bool) -> Str {
  :float    | true  => "Float"
  :float    | false => "Wait"
  :freeze   | _     => "Freeze"
  :withdraw | _     => "Withdraw"
}
