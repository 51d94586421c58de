// The office in the browser's storage, which every tab shares. Change it through desk.stet.
import storage
import ../desk
import ../rules/office { Office }
import ../rules/sample
import ../saves { Save, read_save }
import ./losses
import ./stored_text { office_key }

live saved = storage.slot(
  office_key,
  Save(sample.sample_office()),
  from_text: read_save,
  area: :unsent,
  shows_notice: false,
  on.outside_change: {
    // Undo would erase the other tab's work.
    desk.forget_history()
    build_on_latest()
  },
)

pub live office: Office = @saved.value.office()
pub live is_unsaved = @saved.has_failed
pub live is_unreadable = @saved.is_unreadable

// The latest save that this tab made or took, which has none of the changes that failed to save.
var last_save = @saved.value

// The name under which this tab's saves are counted in their lineage.
var writer = new_writer()

fn new_writer() -> Text { Random.below(1 << 48).hex(12) }

// Takes a save of another tab's that this one hasn't heard of yet.
pub fn catch_up() { @saved.read_again() }

pub fn save(changed: Office) {
  if @is_unsaved {
    // Such a slot remembers unread text, and puts it aside again even if it has been discarded.
    stored_text.without_reviving(() => write(changed))
  } else {
    write(changed)
  }
}

// After a failed save, this tab doesn't hear what another saves. The slot's `set` would erase that,
// while its `change` goes on failing.
fn write(changed: Office) {
  next = @last_save.followed_by(changed, @writer)
  @saved.change(it => it = copy next)
  if not @is_unsaved { build_on_latest() }
}

// Saves what was on screen before some text was discarded, if that erases nothing else.
pub fn save_after_discard(on_screen: Office) {
  if stored_text.in_slot() is none {
    @saved.set(@last_save.followed_by(on_screen, @writer))
    if not @is_unsaved { build_on_latest() }
  } else if @is_unsaved {
    save(on_screen)
  }
}

// This tab's next save will follow the one that the slot has now, whichever tab made it.
fn build_on_latest() {
  warn_if_saved_over(@saved.value)
  @last_save = @saved.value
}

pub fn warn_if_saved_over(arrived: Save) {
  if arrived.is_built_on(@last_save) { return }

  // A save counts as built on all of its writer's earlier ones. Under the same name, this tab's
  // next would seem to have what was lost, and other windows that showed it wouldn't warn.
  @writer = new_writer()
  losses.add(@last_save.lost_to(arrived))
}
