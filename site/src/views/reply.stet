// The buttons that record what one candidate has decided.
import ../desk
import ../reports/status { reply_label }
import ../rules/candidate { Candidate, Reply, all_replies }

pub view ReplyButtons(candidate: Candidate) {
  live has_place = candidate.held is not none

  <div class="segmented reply" role="group" aria-label="Reply of {candidate.label()}">
    for decision in all_replies if @has_place or decision != :freeze {
      <button
        class="small {decision.name}"
        aria-pressed={candidate.has_replied(decision)}
        on.click={desk.attempt((edit office) => office.decide(candidate.id, decision))}
      >
        {reply_label(decision, @has_place)}
      </button>
    }
  </div>
}
