// The buttons that record what candidates have decided.
import widgets/dialog
import widgets/toasts
import ../desk
import ../reports/status { reply_label }
import ../rules/bulk_reply { BulkReply, OnClash, Tally }
import ../rules/candidate { Candidate, Reply, all_replies }

pub view ReplyButtons(candidate: Candidate) {
  live has_place = candidate.held is not none

  <div class="segmented reply" role="group" aria-label="Reply of {candidate.label()}">
    for decision in all_replies if @has_place or decision != :freeze {
      <button
        class="small {decision.name}"
        aria-pressed={candidate.decision == decision and candidate.awaited_since is none}
        on.click={desk.attempt((edit office) => office.decide(candidate.id, decision))}
      >
        {reply_label(decision, @has_place)}
      </button>
    }
  </div>
}

pub view BulkReplyButtons(chosen: [Candidate], on.record) {
  var asking: (Reply, BulkReply)? = none

  fn start(decision: Reply) {
    reply = BulkReply.same_for(chosen, decision)
    if reply.needs_asking() { @asking = (decision, reply) } else { record(reply, :leave) }
  }

  fn record(reply: BulkReply, on_clash: OnClash) {
    @asking = none
    if record_replies(reply, on_clash) { on.record() }
  }

  for decision in all_replies {
    <button on.click={start(decision)}>"{reply_label(decision, true)} {chosen.size}"</button>
  }
  if @asking is some((decision, reply)) {
    <ClashDialog
      reply={reply}
      description="{reply_label(decision, true)} for the {reply.replies.size} selected"
      on.answer={record(reply, value)}
      on.close={@asking = none}
    />
  }
}

// Says what was recorded, or why it was refused and returns false.
pub fn record_replies(reply: BulkReply, on_clash: OnClash) -> Bool {
  var tally = Tally { recorded: 0, changed_meanwhile: 0 }
  if not desk.attempt((edit office) => tally = reply.record(edit office, on_clash)) { return false }
  recorded = "Recorded {tally.recorded.with_noun("reply", "replies")}."
  toasts.show(recorded + left_out(tally.changed_meanwhile), kind: :success)
  true
}

// A sentence to add to a message, if anyone was left out.
pub fn left_out(count: Int) -> Text {
  if count == 0 { return "" }
  " Left out {count.with_noun("candidate", "candidates")} whom another tab has changed."
}

pub view ClashDialog(reply: BulkReply, description: Str, on.answer: OnClash, on.close) {
  live clashes = reply.clashes()
  live withdrawals = @clashes.withdrawals.with_noun("withdrawal", "withdrawals")
  live freezes = @clashes.freezes.with_noun("freeze", "freezes")
  live lapses = @clashes.lapses.with_noun("lapse", "lapses")

  <dialog.AlertDialog aria-label="Replace earlier replies?" on.close={on.close()}>
    <div class="stack">
      <h2>"Replace earlier replies?"</h2>
      <p>
        "Recording {description} would change "
        <b>"{@withdrawals}, {@freezes} and {@lapses}"</b>"."
      </p>
      <div class="answers">
        // This may open under the second half of a double click, which isn't an answer.
        <button on.click={if event.click_count < 2 { on.answer(:leave) }}>
          "Leave those, and record the rest"
        </button>
        <button class="danger" on.click={if event.click_count < 2 { on.answer(:replace) }}>
          "Replace those too"
        </button>
        <button autofocus on.click={on.close()}>"Cancel"</button>
      </div>
    </div>
  </dialog.AlertDialog>
}
