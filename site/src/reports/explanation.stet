// Why a candidate got what they got, in words that the office can read out to them.
import ../rules/candidate { Candidate }
import ../rules/place { Place }
import ../rules/promises { Allotment }
import ../rules/round { Round }

pub fn headline(line: Allotment) -> Text {
  candidate = line.candidate
  match (candidate.decision, candidate.held, line.place) {
    (:withdraw, some(held), _) => "Withdrew, and gave up {held.label()}."
    (:withdraw, none, _) => "Had withdrawn, and took no part."
    (_, _, none) => "Got no place, since none of their choices had room at their rank."
    (:freeze, _, some(place)) => "Froze {as_choice(candidate, place)}, and competed for no other."
    (:float, none, some(place)) => "Got {as_choice(candidate, place)}."
    (:float, some(held), some(place)) if held == place => "Kept {as_choice(candidate, place)}."
    (:float, some(held), some(place)) if held.branch == place.branch =>
      "Stayed in {place.branch}, and moved from {held.category} to {place.category}."
    (:float, some(held), some(place)) =>
      "Upgraded from {held.label()} to {as_choice(candidate, place)}."
  }
}

pub fn as_choice(candidate: Candidate, place: Place) -> Text {
  "{place.label()}, their {ordinal(candidate.preference(place) + 1)} choice"
}

pub fn ordinal(number: Int) -> Text {
  suffix = match (number % 100, number % 10) {
    (11..=13, _) => "th"
    (_, 1) => "st"
    (_, 2) => "nd"
    (_, 3) => "rd"
    else => "th"
  }

  "{number}{suffix}"
}

pub table Verdict | label: Str {
  refused         | "No room"
  given           | "Allotted"
  not_tried       | "Not tried"
}

pub data Reason { key category: Text, text: Text }

// What became of one of a candidate's choices, with a reason for each category that was tried.
pub data Step { key branch: Text, verdict: Verdict, reasons: List<Reason> = [] }

pub fn steps(round: Round, line: Allotment) -> List<Step> {
  line.candidate.choices.map(branch => step(round, line, branch))
}

fn step(round: Round, line: Allotment, branch: Str) -> Step {
  is_given = line.place?.branch == branch
  if not is_given and not line.wants(Place.open_in(branch)) {
    return Step { branch, verdict: :not_tried }
  }

  if line.candidate.decision == :freeze { return Step { branch, verdict: :given } }

  var reasons = List<Reason>()
  for place in line.candidate.places_in(branch) {
    if line.place == place {
      reasons.push(Reason { category: place.category, text: why_given(round, line, place) })
      break
    }

    text = why_refused(round, line, place) + place_in_line(round, line, place)
    reasons.push(Reason { category: place.category, text })
  }

  Step { branch, verdict: if is_given { :given } else { :refused }, reasons }
}

fn better_ranks_at(round: Round, line: Allotment, place: Place) -> List<Int> {
  round.lines_at(place).map(it => Int(it.candidate.rank)).filter(rank => rank < line.candidate.rank)
}

fn why_given(round: Round, line: Allotment, place: Place) -> Text {
  count = round.counts.get(place)
  if line.candidate.held == place { return "Held from an earlier round." }
  if count == 1 { return "Got the only place." }
  "Stands {ordinal(better_ranks_at(round, line, place).size + 1)} by rank for its {count} places."
}

// A place that refuses someone is full, and a lower rank can only be there by having held it.
fn why_refused(round: Round, line: Allotment, place: Place) -> Text {
  better = better_ranks_at(round, line, place)
  kept = round.lines_at(place).size - better.size
  kept_text = "{kept.with_noun("place was", "places were")} kept from an earlier round by "
    + if kept == 1 { "a lower rank." } else { "lower ranks." }
  match (better.last(), kept) {
    (none, 0) => "There were no such places."
    (none, _) => kept_text
    (some(last), 0) if better.size == 1 => "The only place went to rank {last}."
    (some(last), 0) => "Its {better.size} places went to better ranks, closing at {last}."
    (some(last), _) if better.size == 1 => "1 place went to rank {last}. {kept_text}"
    (some(last), _) => "{better.size} places went to better ranks, down to {last}. {kept_text}"
  }
}

fn place_in_line(round: Round, line: Allotment, place: Place) -> Text {
  if not line.wants(place) or round.counts.get(place) == 0 { return "" }
  ahead = round.list.count(it => it.candidate.rank < line.candidate.rank and it.wants(place))
  " {ordinal(ahead + 1)} in line."
}

// What a candidate's decision will mean in the next round.
pub fn outlook(candidate: Candidate) -> Text {
  match (candidate.decision, candidate.held) {
    (:withdraw, some(_)) => "Gives up this place when the next round is run."
    (:withdraw | :freeze, none) => "Takes no part in later rounds."
    (:freeze, some(_)) => "Keeps exactly this place, and competes for no other."
    (:float, none) => "Competes for all of their choices in the next round."
    (:float, some(held)) if candidate.preference(held) == 0 =>
      "Keeps this branch, which is their first choice."
    (:float, some(_)) => "Keeps this branch unless a better choice has room in the next round."
  }
}
