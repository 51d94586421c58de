// What older versions of the page saved. All of it has to open with nobody moved, and a saved round
// is run again as it's read. So a change to how places are allotted has to keep the old way for the
// rounds that used it. Keep a backup from before such a change in old_saves/, and list it here.
//
// There are four kinds of old save, from the oldest to the newest. What's said of one is also true
// of those above it. old_saves.tests opens the backups, including first_version.json, which is a
// whole season of the oldest kind.
//
// 1. Before settling (before_settling.json), a round stopped after its first stage, and saved its
//    provisional counts. `was_never_settled` is only for these.
// 2. Before awaiting (before_awaiting.json), silence counted as floating. Nobody has an
//    `awaited_since`, so every holder reads as having replied, and that takes no code.
// 3. Before moving the frozen (before_moving_frozen.json), they kept the very place that they held.
//    A round has no `freeze_rule`, and reads as `:keeps_place`. `has_overdue_move` is only for
//    these, and so are `FreezeRule` in candidate.stet and every parameter of that type.
// 4. Before lineage, the browser's save was just a backup. The default for `Save.lineage` in
//    saves.stet is for these, and saves.tests reads one.
//
// Any of them may have a line break in a name, which imports used to allow. `on_one_line` in
// reports/sheet.stet is for those. And an older version that's still open in a tab may put aside a
// newer save as unread, so `discard` in saving/unread.stet first tries to read the text.
import ./office { Office }
import ./round { Round }

// `provisional` is the saved round's first stage, run again. A save doesn't say which version wrote
// it, so only its counts can tell.
pub fn was_never_settled(saved: Round, provisional: Round) -> Bool {
  provisional.counts.agree_with(saved.counts)
}

// Whether the last round left an open place that someone who has frozen would now move into. If so,
// another round is worth running, though nothing has changed.
pub fn has_overdue_move(office: Office) -> Bool {
  office.rounds.last()?.freeze_rule == :keeps_place
    and office.next_round().list.any(line => line.place != line.candidate.held)
}
