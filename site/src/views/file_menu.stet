// Backups, and starting again.
import browser
import icons { Icon }
import uploads
import widgets/dialog
import widgets/menus { Menu, MenuItem }
import widgets/toasts
import ../desk
import ../rules/backup { read_office }
import ../rules/office { Office }
import ../rules/sample { sample_office }
import ../saving/unread
import ../welcome
import ./download { download_backup }

pub view FileMenu() {
  var is_opening = false

  <Menu class="ghost">
    view label() { "File" <Icon name={icons.chevron_down}/> }
    <MenuItem on.click={download_backup()}>"Download a backup"</MenuItem>
    <MenuItem on.click={@is_opening = true}>"Open a backup"</MenuItem>
    <MenuItem on.click={start_empty_college()}>"Start an empty college"</MenuItem>
    <MenuItem on.click={ask_to_replace("the sample", sample_office())}>"Load the sample"</MenuItem>
    if unread.offered is some(text) {
      <MenuItem on.click={Files.download(File([text], "allotment-unread.json"))}>
        "Download what couldn't be read"
      </MenuItem>
      <MenuItem on.click={ask_to_discard(text)}>"Discard what couldn't be read"</MenuItem>
    }
  </Menu>
  if @is_opening { <OpenDialog on.close={@is_opening = false}/> }
}

pub fn start_empty_college() { ask_to_replace("an empty college", Office()) }

action ask_to_replace(description: Text, replacement: Office) {
  skip if running

  question = "Replace everything with {description}?"
  detail =
    "The places, candidates and rounds that are here will go. Download a backup first to keep them."
  if await dialog.confirm(question, detail, accept: "Replace", is_destructive: true) {
    desk.replace_with(replacement)
    welcome.dismiss()
  }
}

action ask_to_discard(seen: Text) {
  skip if running

  detail = "It will be gone for good, so download it first if you may need it. What's on screen will then be saved."
  if await dialog.confirm(
    "Discard what couldn't be read?",
    detail,
    accept: "Discard",
    is_destructive: true,
  ) {
    unread.discard(seen) catch refusal { toasts.show(refusal.reason, kind: :error) }
  }
}

view OpenDialog(on.close) {
  var is_refused = false

  action open(files: List<File>) {
    restart if running

    file = files.first() else return
    if await Files.read_text(file) is some(text) and read_office(text) is some(found) {
      ask_to_replace(Files.name(file), found)
      await on.close()
    } else {
      @is_refused = true
    }
  }

  <dialog.Dialog aria-label="Open a backup" on.close={on.close()}>
    <div class="stack">
      <h2>"Open a backup"</h2>
      <uploads.DropZone class="empty" on.files={open(value)}>
        <p>"Drop a backup from this page here."</p>
        <uploads.FileButton accept=".json" multiple={false} on.files={open(value)}>
          "Choose a file"
        </uploads.FileButton>
      </uploads.DropZone>
      if @is_refused {
        <p class="alert danger" role="alert">
          "That file isn't a backup, or its lists break the rules."
        </p>
      }
      <button on.click={on.close()}>"Cancel"</button>
    </div>
  </dialog.Dialog>
}
