// A dialog that takes a spreadsheet's rows, pasted or from a file.
import uploads
import widgets/dialog
import widgets/toasts
import ./unsaved { AskBeforeLeaving }

// `children` says what's wanted, and what was found in the text.
pub view SheetDialog(
  title: Str,
  example: Str,
  edit text: Text,
  submit_label: Str,
  can_submit: Bool,
  children: view(),
  on.submit,
  on.close,
) {
  action read(files: List<File>) {
    restart if running

    if files.size > 1 {
      toasts.show("Import one file at a time.", kind: :error)
      return
    }

    file = files.first() else return
    match await Files.read_text(file) {
      some(contents) => @text = contents
      none => toasts.show("That file isn't text. Save it as “CSV UTF-8” first.", kind: :error)
    }
  }

  if not @text.is_blank() { <AskBeforeLeaving/> }
  <dialog.AlertDialog aria-label={title} on.close={on.close()}>
    <form on.submit={on.submit()}>
      <h2>{title}</h2>
      <uploads.DropZone on.files={read(value)}>
        <label>
          "Rows from a spreadsheet"
          <textarea
            autofocus
            spellcheck="false"
            placeholder={example}
            value={edit @text}
          ></textarea>
        </label>
      </uploads.DropZone>
      children()
      <footer>
        <uploads.FileButton accept=".csv,.tsv,.txt" multiple={false} on.files={read(value)}>
          "Choose a file"
        </uploads.FileButton>
        <button type="button" class="ghost" on.click={on.close()}>"Cancel"</button>
        <button class="primary" disabled={not can_submit}>{submit_label}</button>
      </footer>
    </form>
  </dialog.AlertDialog>
}

pub view Problems(problems: [Text], most_shown: Size) {
  if problems.is_empty() { return }
  <div class="alert danger" role="alert">
    <ul>
      for problem in problems[..min(problems.size, most_shown)] { <li>{problem}</li> }
      if problems.size > most_shown { <li>"And {problems.size - most_shown} more."</li> }
    </ul>
  </div>
}
