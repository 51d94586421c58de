import test_tabs { css }
import ../helpers { open_with, seat_map }
import ../rules/fixtures {
  application, five_awaited, small_after_round_1, small_after_round_2, with_id,
}
import ../rules/seasons { season_end }

with test_tabs

test "a tile opens its holder's explanation, choice by choice" {
  tab = open_with(small_after_round_1())
  tab.click("Rank 60, Farid, ME (SC)")
  expect tab.texts(css("summary")) == ["Round 1. Got ME (SC), their 2nd choice."]
  expect tab.texts(css(".choice > *")) == ["Computing", "No room", "Mechanical", "Allotted"]

  // Charu and Dev are ahead of Farid for CSE (Open), and so is Esha, who floats in CSE (SC).
  expect tab.texts(css(".reason p")) == [
    "Its 2 places went to better ranks, closing at 20. This candidate was 4th in line.",
    "The only place went to rank 50. This candidate was 1st in line.",
    "The only place went to rank 30. This candidate was 2nd in line.",
    "Got the only place.",
  ]
}

test "a withdrawal and a freeze are recorded, and the next round follows them" {
  tab = open_with(small_after_round_1())
  tab.click("Rank 10, Asha, CSE (Open)")
  tab.click("Withdraw")
  expect tab.is_visible("Gives up this place when the next round is run.")
  tab.click("Close")
  tab.click("Rank 30, Charu, ME (Open)")
  tab.click("Freeze")
  tab.press("escape")
  tab.click("Run round 2")
  expect seat_map(tab) == "CSE Open 20 40 SC 50 ST ME Open 30 SC 60"
}

test "a withdrawal that's corrected before the round leaves no trace" {
  tab = open_with(small_after_round_1())
  tab.click("Rank 10, Asha, CSE (Open)")
  tab.click("Withdraw")
  tab.click("Float")
  tab.click("Close")
  expect tab.is_disabled("Run round 2")
}

test "someone who has been removed can still be explained" {
  var office = small_after_round_2()
  office.remove_candidate(with_id(office, 1))
  tab = open_with(office)
  tab.click("Round 1")
  tab.click("Rank 10, Asha, CSE (Open)")
  expect tab.is_visible("This candidate has since been removed.") and not tab.is_visible("Withdraw")
  expect tab.texts(css("details[open] summary")) == ["Round 1. Got CSE (Open), their 1st choice."]
}

test "the sheet shows which reply is recorded, and what it will mean" {
  tab = open_with(small_after_round_1())
  tab.click("Rank 10, Asha, CSE (Open)")
  expect tab.texts(css(".choice .badge")) == ["Allotted", "Not tried"]
  expect tab.texts(css(".standing [aria-pressed=true], .standing .status"))
    == ["Awaited since round 1"]
  tab.click("Float")
  expect not tab.is_visible("Awaited since round 1")
  expect tab.texts(css(".standing [aria-pressed=true], .standing p"))
    == ["Float", "Keeps this branch, which is their first choice."]
  tab.click("Freeze")
  expect tab.texts(css(".standing [aria-pressed=true], .standing p"))
    == ["Freeze", "Keeps exactly this place, and competes for no other."]
}

test "someone who freezes a reserved place is told that they may move, and then that they did" {
  tab = open_with(fixtures.two_frozen())
  tab.click("Rank 2, B, CSE (SC)")
  expect tab.texts(css(".standing p"))
    == ["Keeps this branch, and moves from SC to Open if that has room at their rank."]
  for control in ["Close", "Run round 2", "Rank 2, B, CSE (Open)"] { tab.click(control) }
  expect tab.texts(css(".standing [aria-pressed=true], .standing p, details[open] :is(summary, p)"))
    == [
      "Freeze",
      "Keeps exactly this place, and competes for no other.",
      "Round 2. Froze the branch CSE, and moved from SC to Open.",
      "Got the only place.",
    ]
}

test "a printed explanation uses the page's width" {
  tab = open_with(small_after_round_1())
  tab.resize(1000, 800)
  tab.click("Rank 60, Farid, ME (SC)")
  tab.set_printing(true)
  expect tab.bounding_box(css(".standing")).width > 900.0
}

test "after a correction, a round says what the rank and categories were then, also on paper" {
  set_time_limit(120s)
  var office = five_awaited()
  office.update_candidate(with_id(office, 1), application("A", 60, "", "CSE ME"))
  office.update_candidate(with_id(office, 6), application("F", 1, "SC ST", "CSE ME"))
  office.run_round()
  (name, note) = each(
    ("F", " In this round they had rank 6, and only the reserved category SC."),
    ("A", " In this round they had rank 1."),
    ("B", ""),
  )

  // Round 1 is folded, and its headline is read out all the same.
  tab = open_with(office)
  for control in ["List and replies", name] { tab.click(control) }
  first = office.rounds[0].list.first_where(it => it.candidate.name == name) else panic("no {name}")
  for is_printing in [false, true] {
    tab.set_printing(is_printing)
    expect tab.texts(css("summary"))[1] == "Round 1. {headline(first)}{note}"
    expect not tab.texts(css("summary"))[0].contains("In this round")
  }
}

// The ranks and the reserved categories among these words, which are those of a random season.
fn facts_in(text: Str) -> (List<Int>, List<Text>) {
  words = text.replace(",", " ").replace(".", " ").words().list().map(word => "{word}")
  (words.filter_map(word => word.to_int()), words.filter(word => word is "X" | "Y" | "Z").sorted())
}

test "in any season, a reader can tell each round's rank and categories from the explanation" {
  set_time_limit(120s)
  office = season_end(each(1..=4))
  tab = open_with(office)
  for control in ["Round 1", "List and replies"] { tab.click(control) }
  for line in office.rounds[0].list {
    tab.click(line.candidate.label())
    heading = facts_in(tab.texts(css(".heading .row"))[0])
    lines = office.rounds.filter_map(round => round.line_of(line.candidate.id)).reversed()
    for at, summary in tab.texts(css("summary")) {
      note = summary.cut_text("In this round").1 else ""
      (ranks, categories) = facts_in(note)
      rank = if note.contains("rank") { ranks } else { heading.0 }
      had = if note.contains("categor") { categories } else { heading.1 }
      expect rank == [Int(lines[at].candidate.rank)]
        and had == lines[at].candidate.categories.sorted()
      expect (note == "") == ((rank, had) == heading)
    }

    tab.click("Close")
  }
}
