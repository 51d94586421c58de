// The office that's open in this browser. Every change to it is saved, and can be undone.
import storage
import extra/undo { History }
import widgets/toasts
import ./rules/backup
import ./rules/office { Office }
import ./rules/refusal { Refusal }
import ./rules/sample
import ./saves { Loss, Save, read_save }

var history = History<Office>.new(max_steps: 50)

live saved = storage.slot(
  "office",
  Save(sample.sample_office()),
  from_text: read_save,
  area: :unsent,
  shows_notice: false,
  on.outside_change: hear_other_tab(),
)

// The latest save that this tab made or took, which has none of the changes that failed to save.
var last_save = @saved.value
var writer = new_writer()

// This is the tab's own, and outlasts a reload.
live losses = storage.slot("lost", Loss {}, area: :session, shows_notice: false)

pub live current: Office = @saved.value.office()
pub live lost: Loss = @losses.value
pub live is_unsaved = @saved.has_failed
pub live is_unreadable = @saved.is_unreadable
pub live can_undo = @history.can_undo()
pub live can_redo = @history.can_redo()

fn new_writer() -> Text { Random.below(1 << 48).hex(12) }

// Undo would erase another tab's work, so a change from there clears the history.
fn hear_other_tab() {
  @history.clear()
  take_in_save()
}

fn take_in_save() {
  warn_of_loss(@saved.value)
  @last_save = @saved.value
}

fn warn_of_loss(arrived: Save) {
  if arrived.is_built_on(@last_save) { return }
  @writer = new_writer()
  @losses.set(@lost.plus(@last_save.lost_to(arrived)))
}

pub fn dismiss_loss() { @losses.set(Loss {}) }

// The saved text that couldn't be read, or the latest if there are several.
pub var unread_text = latest_aside()

// At its next save, the slot puts such text aside under "office.unread", "office.unread.2" and so
// on.
fn aside_keys() -> List<Text> {
  Storage.keys(:unsent).filter(key => key.starts_with("office.unread"))
}

fn text_keys() -> List<Text> { ["office"] + aside_keys() }

fn latest_aside() -> Text? {
  Storage.get(:unsent, try aside_keys().max_by(key => (key.size, key[..])))
}

task keep_unread_text {
  run while @is_unreadable

  @unread_text = Storage.get(:unsent, "office")
}

// Another tab may discard that text, move it, or save over what this one saved.
live other_tabs = storage.watch("office", on.outside_change: check_storage())

fn check_storage() {
  @unread_text = latest_aside()

  // A slot whose save has failed doesn't know what's stored now, so this reads it.
  if (@is_unreadable or @is_unsaved) and Storage.get(:unsent, "office") is some(text) {
    match read_save(text) {
      some(stored) => warn_of_loss(stored)
      none => @unread_text = text
    }
  }
}

// Erases `seen` wherever it's still stored, and saves what's on screen if that erases nothing else.
pub fn discard_unread(seen: Str) fails Refusal {
  // A tab that has an earlier release open may have put aside what this one can read.
  if backup.read_office(seen) is some(work) and work != @current {
    fail Refusal(
      "That text can be read now, so it's been kept. Download it, and open it as a backup first."
    )
  }

  on_screen = copy @current
  for key in text_keys() {
    if Storage.get(:unsent, key) == seen and not Storage.set(:unsent, key, none) {
      fail Refusal("This browser wouldn't discard that text.")
    }
  }

  if Storage.get(:unsent, "office") is none {
    @saved.set(@last_save.followed_by(on_screen, @writer))
    if not @is_unsaved { take_in_save() }
  } else if @is_unsaved {
    save(on_screen)
  }

  check_storage()
}

// The change is made to a copy, so one that's refused partway leaves nothing behind.
pub fn change(make_change: fn(edit Office) fails Refusal) fails Refusal {
  @saved.read_again()
  var changed = copy @current
  make_change(edit changed)
  if changed == @current { return }
  @history.record(@current)
  save(changed)
}

// After a failed save, this tab doesn't hear what another saves. The slot's `set` would erase that,
// while its `change` goes on failing.
fn save(office: Office) {
  stored: List<Text?>? = if @is_unsaved {
    text_keys().map(key => Storage.get(:unsent, key))
  } else {
    none
  }

  next = @last_save.followed_by(office, @writer)
  @saved.change(it => it = copy next)
  if not @is_unsaved { take_in_save() }

  // Such a slot also remembers unread text, and puts it aside again even if it has been discarded.
  before = stored else return
  for key in aside_keys() {
    if not before.has(Storage.get(:unsent, key)) { _ = Storage.set(:unsent, key, none) }
  }
}

// Makes a change, or shows why it was refused and returns false.
pub fn attempt(make_change: fn(edit Office) fails Refusal) -> ignorable Bool {
  change(make_change) catch refusal {
    toasts.show(refusal.reason, kind: :error)
    return false
  }

  true
}

pub fn replace_with(replacement: Office) { attempt((edit office) => office = replacement) }

pub fn undo_change() {
  @saved.read_again()
  var earlier = copy @current
  if @history.undo(edit earlier) { save(earlier) }
}

pub fn redo_change() {
  @saved.read_again()
  var later = copy @current
  if @history.redo(edit later) { save(later) }
}
