// The dialog that records replies from a spreadsheet.
import ../desk
import ../reports/reply_csv { count_each, read_replies }
import ../rules/bulk_reply { BulkReply, OnClash }
import ./reply { ClashDialog, record_replies }
import ./sheet_dialog { Problems, SheetDialog }

pub view ReplyImport(on.close) {
  var text = ""
  var asking: BulkReply? = none
  live reading = read_replies(desk.current.candidates, @text)
  live count = if @reading is :accepted(found, _) { found.replies.size } else { 0 }

  // As with selected rows, the question goes if another tab runs a round or takes one back.
  task drop_question {
    restart on desk.current.rounds.size

    @asking = none
  }

  fn start() {
    :accepted(found, _) = @reading else return
    if found.needs_asking() { @asking = found } else { record(found, :leave) }
  }

  fn record(found: BulkReply, on_clash: OnClash) {
    @asking = none
    if record_replies(found, on_clash) { on.close() }
  }

  <SheetDialog
    title="Import replies"
    example="Rank,Name,Reply\n412,Asha K.,Freeze"
    text={edit @text}
    submit_label="Record {@count.with_noun("reply", "replies")}"
    can_submit={@count > 0}
    on.submit={start()}
    on.close={on.close()}
  >
    <small class="muted">
      "Paste them or drop a CSV file, with the headings Rank, Reply and, if you like, Name. A holder "
      "may Float, Freeze or Withdraw, and anyone else may Wait or Withdraw. A blank Reply is skipped."
    </small>
    if not @text.is_blank() {
      match @reading {
        :accepted(found, skipped) => {
          <p class="alert" role="status">"Read {count_each(found)}."</p>
          if skipped > 0 {
            <p class="alert warning" role="status">
              "Skipped {skipped.with_noun("row", "rows")} with a blank Reply."
            </p>
          }
        }
        :refused(problems) => <Problems problems={problems} most_shown={problems.size}/>
      }
    }
  </SheetDialog>
  if @asking is some(found) {
    <ClashDialog
      reply={found}
      description="the {found.replies.size.with_noun("imported reply", "imported replies")}"
      on.answer={record(found, value)}
      on.close={@asking = none}
    />
  }
}
