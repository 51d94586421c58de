// The dialog that adds candidates from a spreadsheet.
import ../desk
import ../reports/candidate_csv { Imported, add_from_csv }
import ../rules/office { Office }
import ../rules/refusal { Refusal }
import ./sheet_dialog { Problems, SheetDialog }

const most_problems_shown = 5

// What an import would do, tried on a copy of the office.
fn preview(take office: Office, text: Str) -> Imported {
  if text.is_blank() { Imported {} } else { add_from_csv(edit office, text) }
}

pub view CandidateImport(on.close) {
  var text = ""
  live found = preview(desk.current, @text)
  live example = "Rank,Name,Categories,Choices\n"
    + "412,Asha K.,{desk.current.college.reserved.last() else ""},{desk.current.college.branch_codes().join(" ")}"

  fn add_all() {
    is_added = desk.attempt((edit office) => {
      if add_from_csv(edit office, @text).problems.first() is some(problem) {
        fail Refusal(problem)
      }
    })

    if is_added { on.close() }
  }

  <SheetDialog
    title="Import candidates"
    example={@example}
    text={edit @text}
    submit_label="Add {@found.added.with_noun("candidate", "candidates")}"
    can_submit={@found.added > 0 and @found.problems.is_empty()}
    on.submit={add_all()}
    on.close={on.close()}
  >
    <small class="muted">
      "Paste them or drop a CSV file, with the headings Rank, Name, Categories and Choices. "
      "Put spaces between codes, with the favourite branch first."
    </small>
    <Problems problems={@found.problems} most_shown={most_problems_shown}/>
    if not @found.skipped_columns.is_empty() {
      <p class="alert warning" role="status">
        "These columns will be left out: {@found.skipped_columns.join(", ")}."
      </p>
    }
  </SheetDialog>
}
