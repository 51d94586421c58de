// Saved text that couldn't be read, which File offers to download or discard.
import storage
import ../rules/backup { read_office }
import ../rules/refusal { Refusal }
import ../saves { read_save }
import ./slot
import ./stored_text { office_key }

// If there are several texts, this is the latest.
pub var offered = stored_text.latest_aside()

task offer_slot_text {
  run while slot.is_unreadable

  @offered = stored_text.in_slot()
}

// Another tab may discard that text, move it, or save over what this one saved.
live other_tabs = storage.watch(office_key, on.outside_change: reread_stored_text())

fn reread_stored_text() {
  @offered = stored_text.latest_aside()

  // A slot whose save has failed doesn't know what's stored now. That's either more unread text or
  // a save that may have lost a change, and a large one is too slow to read once for each.
  if (slot.is_unreadable or slot.is_unsaved) and stored_text.in_slot() is some(text) {
    match read_save(text) {
      some(stored) => slot.warn_if_saved_over(stored)
      none => @offered = text
    }
  }
}

// Erases `seen` wherever it's still stored, and saves what's on screen if that erases nothing else.
pub fn discard(seen: Str) fails Refusal {
  // A tab that has an older version of the page open may have put aside what this one can read.
  if read_office(seen) is some(work) and work != slot.office {
    fail Refusal(
      "That text can be read now, so it's been kept. Download it, and open it as a backup first."
    )
  }

  on_screen = copy slot.office
  if not stored_text.erase_everywhere(seen) {
    fail Refusal("This browser wouldn't discard that text.")
  }

  slot.save_after_discard(on_screen)
  reread_stored_text()
}
