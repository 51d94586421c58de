// The office that's open in this browser. Every change to it is saved, and can be undone.
import extra/undo { History }
import widgets/toasts
import ./rules/office { Office }
import ./rules/refusal { Refusal }
import ./saving/slot

var history = History<Office>.new(max_steps: 50)

pub live current: Office = slot.office
pub live can_undo = @history.can_undo()
pub live can_redo = @history.can_redo()

// The change is made to a copy, so one that's refused partway leaves nothing behind.
pub fn change(make_change: fn(edit Office) fails Refusal) fails Refusal {
  slot.catch_up()
  var changed = copy @current
  make_change(edit changed)
  if changed == @current { return }
  @history.record(@current)
  slot.save(changed)
}

// Makes a change, or shows why it was refused and returns false.
pub fn attempt(make_change: fn(edit Office) fails Refusal) -> ignorable Bool {
  change(make_change) catch refusal {
    toasts.show(refusal.reason, kind: :error)
    return false
  }

  true
}

pub fn replace_with(replacement: Office) { attempt((edit office) => office = replacement) }

pub fn undo_change() {
  slot.catch_up()
  var earlier = copy @current
  if @history.undo(edit earlier) { slot.save(earlier) }
}

pub fn redo_change() {
  slot.catch_up()
  var later = copy @current
  if @history.redo(edit later) { slot.save(later) }
}

pub fn forget_history() { @history.clear() }
