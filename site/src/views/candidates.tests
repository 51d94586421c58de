import test_tabs { css, open_tab }
import ../helpers { cells, open_with, seat_map }
import ../rules/fixtures { small_after_round_1, small_after_round_2, small_office }

with test_tabs

const address = "/?screen=candidates"

test "the table shows where everyone stands now" {
  var office = small_after_round_2()
  for id in [2, 3] { office.decide(id, :float) }
  tab = open_with(office, address)
  expect cells(tab, 3) == ["", "SC", "", "", "SC", "SC", ""]
  expect cells(tab, 4)[5..] == ["CSE › ME", "ME"]
  expect cells(tab, 5)[3..] == ["CSE (Open)", "CSE (SC)", "ME (Open)", ""]
  expect cells(tab, 6) == [
    "Withdrawn",
    "Floating",
    "Floating",
    "Awaited since round 2",
    "Awaited since round 1",
    "Frozen",
    "Waiting",
  ]
}

test "an anonymous late entrant is added, and gets the empty ST place" {
  tab = open_with(small_after_round_1(), address)
  tab.click("Add candidate")
  tab.type("Rank", "25")
  for control in ["ST", "Choose ME", "Choose CSE"] { tab.click(control) }
  tab.drag(css(".choice span", text: "2. Computing"), css(".choice span", text: "1. Mechanical"))
  tab.click("Save and add another")
  expect tab.value("Rank") == "" and not tab.is_checked("ST") and tab.count(css(".choice")) == 0
  tab.click("Cancel")
  expect (cells(tab, 2)[2], cells(tab, 4)[2]) == ("Candidate 8", "CSE › ME")
  tab.click("Rounds")
  tab.click("Run round 2")
  expect seat_map(tab) == "CSE Open 10 20 SC 50 ST 25 ME Open 30 SC 60"
}

test "a mistake is explained, and what was typed is kept" {
  tab = open_with(small_after_round_1(), address)
  tab.click("Add candidate")
  tab.type("Name (optional)", "Hari")
  for (rank, problem) in [
    ("0", "A rank is a whole number, from 1 up."),
    ("20", "Rank 20 already belongs to Bala."),
    ("21", "Choose at least one branch."),
  ] {
    tab.type("Rank", rank)
    tab.click("Save")
    expect tab.texts(css("form .alert")) == [problem] and tab.value("Name (optional)") == "Hari"
  }

  tab.press("escape")
  expect cells(tab, 1).size == 7 and tab.is_disabled("Undo")
}

test "an edit can't cost a holder their place, or rewrite a past round" {
  tab = open_with(small_after_round_1(), address)
  tab.click("Edit Charu")
  tab.click("Drop ME")
  tab.click("Save")
  expect tab.is_visible("Charu holds a place in ME (Open), so ME has to stay.")
  tab.click("Choose ME")
  tab.type("Rank", "99")
  tab.click("Save")
  expect cells(tab, 2).last() == "Charu" and cells(tab, 5).last() == "ME (Open)"
  tab.click("Rounds")
  expect seat_map(tab) == "CSE Open 10 20 SC 50 ST ME Open 30 SC 60"
}

test "saving an edit doesn't bring back someone whom another tab has removed" {
  first = open_with(small_after_round_1(), address)
  first.click("Edit Gita")
  second = open_tab(address)
  second.click("Remove Gita")
  second.click("Remove candidate")
  first.click("Save")
  expect first.is_visible("That candidate has been removed.") and cells(second, 1).size == 6
}

test "saving an edit doesn't undo what another tab has changed about that candidate" {
  first = open_with(small_after_round_1(), address)
  first.click("Edit Gita")
  first.type("Name (optional)", "Geeta")
  second = open_tab(address)
  for control in ["Edit Gita", "ST", "Save"] { second.click(control) }
  first.click("Save")
  expect cells(second, 3).last() == "ST"
  expect first.is_visible("Gita has been changed in another tab. Check them, and start again.")
}

test "an edit is still saved if another tab has only run a round and recorded a reply" {
  first = open_with(small_office(), address)
  first.click("Edit Asha")
  first.type("Name (optional)", "Aasha")
  second = open_tab("/")
  for control in ["Run round 1", "Rank 10, Asha, CSE (Open)", "Freeze"] { second.click(control) }
  first.click("Save")
  expect [2, 5, 6].map(column => cells(first, column)[0]) == ["Aasha", "CSE (Open)", "Frozen"]
}

test "an edit or a removal doesn't land on someone else after another tab has replaced everyone" {
  (start, finish) = each(("Edit Gita", "Save"), ("Remove Gita", "Remove candidate"))
  first = open_with(small_office(), address)
  first.click(start)
  second = open_tab("/")
  for control in ["File", "Load the sample", "Replace", "Take back round 1", "Take back"] {
    second.click(control)
  }

  second.click("Candidates")
  names = cells(second, 2)
  first.click(finish)
  expect cells(second, 2) == names
}

test "Back asks before it throws away a half-filled form" {
  tab = open_with(small_after_round_1())

  // A failed save has its own guard, which lets Back go to another screen.
  tab.set_storage_full(each(false, true))
  tab.type("Convert unfilled places", "ST")
  for control in ["Candidates", "Add candidate", each("ST", "Choose ME")] { tab.click(control) }
  tab.back()
  expect tab.is_visible("New candidate") and tab.browser_messages() == ["Leave without saving?"]
}
