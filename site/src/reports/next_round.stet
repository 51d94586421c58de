// What staff need to know before they run a round.
import ../rules/office { Office }
import ../rules/old_saves
import ./outcome { Totals }

// Says why there's no point in running a round yet.
pub fn obstacle(office: Office) -> Text? {
  if office.college.counts.total() == 0 { return "Add some places first." }
  if office.candidates.is_empty() { return "Add some candidates first." }
  if office.is_as_last_round_left_it() and not old_saves.has_overdue_move(office) {
    return "Round {office.rounds.size + 1} would change nothing. "
      + "Record a freeze or withdrawal, or release or convert places."
  }

  none
}

pub fn forecast(office: Office) -> Text {
  totals = Totals.of(office.next_round())
  "If run now: {totals.admitted} newly placed, {totals.upgraded} upgraded, "
    + "{totals.converted} converted and {totals.places - totals.filled} left vacant."
}

// Describes converting the first `depth` categories of the order.
pub fn depth_label(order: [Text], depth: Size) -> Text {
  if depth == 0 { "None" } else { order[..depth].join(", then ") }
}
