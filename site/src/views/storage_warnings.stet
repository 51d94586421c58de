// What the page says when a change isn't safely saved, and what it asks before it's closed.
import router
import ../saves { Loss }
import ../saving/losses
import ../saving/slot
import ./download { download_backup }

live leaving = router.hold_before_leaving(slot.is_unsaved, "Leave without a backup?")

// Only closing the page loses unsaved work, so a move to another screen goes ahead.
task allow_other_screens {
  run while @leaving.is_held

  @leaving.go_on()
}

pub view StorageWarnings() {
  live has_lost = losses.lost != Loss {}

  if not (@has_lost or slot.is_unsaved or slot.is_unreadable) { return }
  <div class="storage-warning stack screen-only">
    if @has_lost { <LostChanges lost={losses.lost}/> }
    if slot.is_unsaved {
      <div class="alert danger row" role="alert">
        "This browser couldn't save the last change, so it will be lost when the page is closed."
        <button on.click={download_backup()}>"Download a backup now"</button>
      </div>
    } else if slot.is_unreadable {
      <p class="alert warning" role="alert">
        "What this browser had saved can't be read, so this is the sample. "
        "The File menu downloads what was saved."
      </p>
    }
  </div>
}

view LostChanges(lost: Loss) {
  <div class="alert danger lost-changes" role="alert">
    <b>"Another window has saved over changes that were shown here."</b>
    if not lost.replies.is_empty() {
      <p>
        "What was recorded for {lost.replies.size.with_noun("candidate", "candidates")} wasn't kept. Check each, and record it again."
      </p>
      <ul tabindex="0">
        for reply in lost.replies { <li>{reply}</li> }
      </ul>
    }
    if lost.has_other_changes {
      <p>
        "A change to the candidates, the places or the rounds wasn't kept. Check the latest ones."
      </p>
    }
    <button on.click={losses.dismiss()}>"Dismiss this warning"</button>
  </div>
}
