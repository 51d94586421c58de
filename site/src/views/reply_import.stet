// The dialog that records replies from a spreadsheet.
import ../desk
import ../reports/reply_csv { count_each, read_replies }
import ./bulk_reply { ClashDialog, reply_recorder }
import ./sheet_dialog { Problems, SheetDialog }

pub view ReplyImport(on.close) {
  var text = ""
  live recorder = reply_recorder(on.record: on.close())
  live reading = read_replies(desk.current.candidates, @text)
  live count = if @reading is :accepted(found, _) { found.replies.size } else { 0 }

  fn start() {
    :accepted(found, _) = @reading else return
    @recorder.start(found, "the {@count.with_noun("imported reply", "imported replies")}")
  }

  <SheetDialog
    title="Import replies"
    example="Rank,Name,Reply\n412,Asha K.,Freeze"
    text={edit @text}
    submit_label="Record {@count.with_noun("reply", "replies")}"
    can_submit={@count > 0}
    on.submit={start()}
    on.close={on.close()}
  >
    <small class="muted">
      "Paste them or drop a CSV file, with the headings Rank, Reply and, if you like, Name. A holder "
      "may Float, Freeze or Withdraw, and anyone else may Wait or Withdraw. A blank Reply is skipped."
    </small>
    if not @text.is_blank() {
      match @reading {
        :accepted(found, skipped) => {
          <p class="alert" role="status">"Read {count_each(found)}."</p>
          if skipped > 0 {
            <p class="alert warning" role="status">
              "Skipped {skipped.with_noun("row", "rows")} with a blank Reply."
            </p>
          }
        }
        :refused(problems) => <Problems problems={problems} most_shown={problems.size}/>
      }
    }
  </SheetDialog>
  <ClashDialog recorder={@recorder}/>
}
