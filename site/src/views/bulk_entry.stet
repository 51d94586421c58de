// The dialogs that add many candidates at once.
import random
import uploads
import widgets/dialog
import widgets/toasts
import ../desk
import ../reports/candidate_csv { add_from_csv, skipped_columns }
import ../rules/office { Office }
import ../rules/refusal { Refusal }
import ../rules/sample
import ./unsaved { AskBeforeLeaving }

const most_problems_shown = 5

data Preview { count: Int, problems: List<Text> }

fn preview(take office: Office, text: Str) -> Preview {
  if text.is_blank() { return Preview { count: 0, problems: [] } }
  before = office.candidates.size
  problems = add_from_csv(edit office, text)
  Preview { count: office.candidates.size - before, problems }
}

pub view ImportDialog(on.close) {
  var text = ""
  live found = preview(desk.current, @text)
  live skipped = skipped_columns(@text)
  live example = "Rank,Name,Categories,Choices\n"
    + "412,Asha K.,{desk.current.college.reserved.last() else ""},{desk.current.college.branch_codes().join(" ")}"

  action read(files: List<File>) {
    restart if running

    if files.size > 1 {
      toasts.show("Import one file at a time.", kind: :error)
      return
    }

    file = files.first() else return
    match await Files.read_text(file) {
      some(contents) => @text = contents
      none => toasts.show("That file isn't text. Save it as “CSV UTF-8” first.", kind: :error)
    }
  }

  fn add_all() {
    is_added = desk.attempt((edit office) => {
      if add_from_csv(edit office, @text).first() is some(problem) { fail Refusal(problem) }
    })

    if is_added { on.close() }
  }

  if not @text.is_blank() { <AskBeforeLeaving/> }
  <dialog.AlertDialog aria-label="Import candidates" on.close={on.close()}>
    <form on.submit={add_all()}>
      <h2>"Import candidates"</h2>
      <uploads.DropZone on.files={read(value)}>
        <label>
          "Rows from a spreadsheet"
          <textarea
            autofocus
            spellcheck="false"
            placeholder={@example}
            value={edit @text}
          ></textarea>
        </label>
      </uploads.DropZone>
      <small class="muted">
        "Paste them or drop a CSV file, with the headings Rank, Name, Categories and Choices. "
        "Put spaces between codes, with the favourite branch first."
      </small>
      <Problems problems={@found.problems}/>
      if not @skipped.is_empty() {
        <p class="alert warning" role="status">
          "These columns will be left out: {@skipped.join(", ")}."
        </p>
      }
      <footer>
        <uploads.FileButton accept=".csv,.tsv,.txt" multiple={false} on.files={read(value)}>
          "Choose a file"
        </uploads.FileButton>
        <button type="button" class="ghost" on.click={on.close()}>"Cancel"</button>
        <button class="primary" disabled={@found.count == 0 or not @found.problems.is_empty()}>
          "Add {@found.count.with_noun("candidate", "candidates")}"
        </button>
      </footer>
    </form>
  </dialog.AlertDialog>
}

view Problems(problems: [Text]) {
  if problems.is_empty() { return }
  <div class="alert danger" role="alert">
    <ul>
      for problem in problems[..min(problems.size, most_problems_shown)] { <li>{problem}</li> }
      if problems.size > most_problems_shown {
        <li>"And {problems.size - most_problems_shown} more."</li>
      }
    </ul>
  </div>
}

type BatchSize = Int where 1 <= it <= 1000, "Make up from 1 to 1,000 at a time."

pub view MakeUpDialog(on.close) {
  var count: BatchSize? = 50

  fn make_up() {
    wanted = @count else return
    var rng = random.new(Random.below(1_000_000_000))
    if desk.attempt((edit office) => sample.add_made_up(edit office, wanted, edit rng)) {
      on.close()
    }
  }

  <dialog.Dialog aria-label="Make up candidates" on.close={on.close()}>
    <form on.submit={make_up()}>
      <h2>"Make up candidates"</h2>
      <p class="muted">
        "They get random categories and choices, and rank after everyone who is here."
      </p>
      <label>
        "How many, up to 1,000" <input inputmode="numeric" autofocus value={edit @count}/>
      </label>
      <footer>
        <button type="button" class="ghost" on.click={on.close()}>"Cancel"</button>
        <button class="primary" disabled={@count is none}>"Make them up"</button>
      </footer>
    </form>
  </dialog.Dialog>
}
