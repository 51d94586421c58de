// Recording replies for many candidates, from selected rows or from an import.
import widgets/dialog
import widgets/toasts
import ../desk
import ../reports/status { reply_label }
import ../rules/bulk_reply { BulkReply, OnClash, Tally }
import ../rules/candidate { Candidate, Reply, all_replies }

// Records replies, but asks first if they clash. Its owner has to draw a `ClashDialog` for it.
pub helper reply_recorder(on.record) {
  // The replies that staff are being asked about, and the words for them in the question.
  pub var asking: (BulkReply, Text)? = none

  // The question goes if another tab runs a round or takes one back.
  task drop_question {
    restart on desk.current.rounds.size

    @asking = none
  }

  pub fn start(reply: BulkReply, description: Str) {
    if reply.needs_asking() { @asking = (reply, description) } else { record(reply, :leave) }
  }

  pub fn cancel() { @asking = none }

  // Says what was recorded, or why it was refused.
  pub fn record(reply: BulkReply, on_clash: OnClash) {
    @asking = none
    var tally = Tally { recorded: 0, changed_meanwhile: 0 }
    if not desk.attempt((edit office) => tally = reply.record(edit office, on_clash)) { return }
    recorded = "Recorded {tally.recorded.with_noun("reply", "replies")}."
    toasts.show(recorded + left_out(tally.changed_meanwhile), kind: :success)
    on.record()
  }
}

// A sentence to add to a message, if anyone was left out.
pub fn left_out(count: Int) -> Text {
  if count == 0 { return "" }
  " Left out {count.with_noun("candidate", "candidates")} whom another tab has changed."
}

pub view BulkReplyButtons(chosen: [Candidate], on.record) {
  live recorder = reply_recorder(on.record: on.record())

  fn start(reply: Reply) {
    description = "{reply_label(reply, true)} for the {chosen.size} selected"
    @recorder.start(BulkReply.same_for(chosen, reply), description)
  }

  for reply in all_replies {
    <button on.click={start(reply)}>"{reply_label(reply, true)} {chosen.size}"</button>
  }
  <ClashDialog recorder={@recorder}/>
}

pub view ClashDialog(recorder: reply_recorder) {
  if recorder.asking is some((reply, description)) {
    <Question
      reply={reply}
      description={description}
      on.answer={recorder.record(reply, value)}
      on.close={recorder.cancel()}
    />
  }
}

view Question(reply: BulkReply, description: Str, on.answer: OnClash, on.close) {
  live clashes = reply.clashes()
  live withdrawals = @clashes.withdrawals.with_noun("withdrawal", "withdrawals")
  live freezes = @clashes.freezes.with_noun("freeze", "freezes")
  live lapses = @clashes.lapses.with_noun("lapse", "lapses")

  <dialog.AlertDialog aria-label="Replace earlier replies?" on.close={on.close()}>
    <div class="stack">
      <h2>"Replace earlier replies?"</h2>
      <p>
        "Recording {description} would change "
        <b>"{@withdrawals}, {@freezes} and {@lapses}"</b>"."
      </p>
      <div class="answers">
        // This may open under the second half of a double click, which isn't an answer.
        <button on.click={if event.click_count < 2 { on.answer(:leave) }}>
          "Leave those, and record the rest"
        </button>
        <button class="danger" on.click={if event.click_count < 2 { on.answer(:replace) }}>
          "Replace those too"
        </button>
        <button autofocus on.click={on.close()}>"Cancel"</button>
      </div>
    </div>
  </dialog.AlertDialog>
}
