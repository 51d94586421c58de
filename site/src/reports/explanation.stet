// Why a candidate got what they got, in words that the office can read out to them.
import ../rules/candidate { Candidate }
import ../rules/place { Place }
import ../rules/promises { Allotment }
import ./reasons { Cause, Crowd }

pub fn headline(line: Allotment) -> Text {
  candidate = line.candidate
  match (candidate.decision, candidate.held, line.place) {
    (:withdraw, some(held), _) => "Withdrew, and gave up {held.label()}."
    (:withdraw, none, _) => "Had withdrawn, and took no part."
    (:lapse, some(held), _) => "Didn't reply, so their place in {held.label()} lapsed."
    (:lapse, none, _) => "Had lapsed for not replying, and took no part."
    (_, _, none) if candidate.choices.is_empty() => "Got no place, since they had no choices left."
    (_, _, none) => "Got no place, since none of their choices had room at their rank."
    (:freeze, some(held), some(place)) if held != place =>
      "Froze the branch {place.branch}, and moved from {held.category} to {place.category}."
    (:freeze, _, some(place)) => "Froze, and kept {as_choice(candidate, place)}."
    (:float, none, some(place)) => "Got {as_choice(candidate, place)}."
    (:float, some(held), some(place)) if held == place => "Kept {as_choice(candidate, place)}."
    (:float, some(held), some(place)) if held.branch == place.branch =>
      "Stayed in {place.branch}, and moved from {held.category} to {place.category}."
    (:float, some(held), some(place)) =>
      "Upgraded from {held.label()} to {as_choice(candidate, place)}."
  }
}

// A round reasons from the rank and categories of its day, so this gives any that have changed
// since.
pub fn as_they_were(then: Candidate, now: Candidate) -> Text? {
  var facts = List<Text>()
  if then.rank != now.rank { facts.push("rank {then.rank}") }
  if then.categories.sorted() != now.categories.sorted() {
    facts.push(match then.categories {
      [] => "no reserved category"
      [only] => "only the reserved category {only}"
      else => "the reserved categories {then.categories.join(", ")}"
    })
  }

  if facts.is_empty() { none } else { "In this round they had {facts.join(", and ")}." }
}

pub fn as_choice(candidate: Candidate, place: Place) -> Text {
  "{place.label()}, their {ordinal(candidate.preference(place) + 1)} choice"
}

pub fn ordinal(number: Int) -> Text {
  suffix = match (number % 100, number % 10) {
    (11..=13, _) => "th"
    (_, 1) => "st"
    (_, 2) => "nd"
    (_, 3) => "rd"
    else => "th"
  }

  "{number}{suffix}"
}

pub fn in_words(cause: Cause) -> Text {
  match cause {
    :held => "Held from an earlier round."
    :given(_, 1) => "Got the only place."
    :given(position, count) => "Stands {ordinal(position)} by rank for its {count} places."
    :no_such_places => "There were no such places."
    :full(crowd) => "{who_has_it(crowd)} This candidate was {ordinal(crowd.in_line)} in line."
  }
}

fn who_has_it(crowd: Crowd) -> Text {
  Crowd { better, last_better, kept, .. } = crowd
  kept_text = "{kept.with_noun("place was", "places were")} kept from an earlier round by "
    + if kept == 1 { "a lower rank." } else { "lower ranks." }
  match (last_better, kept) {
    (none, _) => kept_text
    (some(last), 0) if better == 1 => "The only place went to rank {last}."
    (some(last), 0) => "Its {better} places went to better ranks, closing at {last}."
    (some(last), _) if better == 1 => "1 place went to rank {last}. {kept_text}"
    (some(last), _) => "{better} places went to better ranks, down to {last}. {kept_text}"
  }
}

// What a candidate's decision will mean in the next round.
pub fn outlook(candidate: Candidate) -> Text {
  match (candidate.decision, candidate.held) {
    (:withdraw, some(_)) => "Gives up this place when the next round is run."
    (:withdraw | :freeze, none) => "Takes no part in later rounds."
    (:lapse, some(_)) =>
      "Didn't reply, so loses this place in the next round, unless they float or freeze first."
    (:lapse, none) =>
      "Didn't reply, so takes no part in later rounds, unless they ask to wait again."
    (:freeze, some(held)) if not held.is_open() =>
      "Keeps this branch, and moves from {held.category} to Open if that has room at their rank."
    (:freeze, some(_)) => "Keeps exactly this place, and competes for no other."
    (:float, none) if candidate.choices.is_empty() => "Has no choices left, so can't get a place."
    (:float, none) => "Competes for all of their choices in the next round."
    (:float, some(held)) if candidate.preference(held) == 0 =>
      "Keeps this branch, which is their first choice."
    (:float, some(_)) => "Keeps this branch unless a better choice has room in the next round."
  }
}
