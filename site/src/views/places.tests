import test_tabs { css }
import ../helpers { open_with, seat_map }
import ../rules/fixtures { small_after_round_1, small_after_round_2, small_office }

with test_tabs

const address = "/?screen=places"

test "the counts, the totals and what's held, after a conversion" {
  tab = open_with(small_after_round_2(), address)
  expect (tab.value("Places in CSE (Open)"), tab.value("Places in CSE (ST)")) == ("3", "0")
  expect tab.texts(css(".total")) == ["4", "2"]
  expect tab.texts(css(".count small"))
    == ["3 held", "1 held", "0 held", "1 held", "0 held", "0 held"]
  expect tab.texts(css(".category-row > span"))
    == ["ST", "0 places", "May convert", "SC", "2 places", "Stays reserved"]
}

test "a count that's typed just before leaving the screen is used by the next round" {
  tab = open_with(small_after_round_1(), address)
  tab.type("Places in ME (Open)", "2")
  tab.click("Rounds")
  tab.click("Run round 2")
  expect seat_map(tab) == "CSE Open 10 20 SC 50 ST ME Open 30 40 SC 60"
  expect tab.browser_messages().is_empty()
}

test "a count that's refused goes back to what it was" {
  tab = open_with(small_after_round_1(), address)
  for typed in ["", "-3", "two", "1"] {
    tab.type("Places in CSE (Open)", typed)
    tab.press("enter")
    expect tab.value("Places in CSE (Open)") == "2" and tab.is_disabled("Undo")
  }

  expect tab.is_visible("CSE (Open) can't go below the 2 places already held.")
}

test "the conversion order decides which places convert" {
  tab = open_with(small_after_round_1(), address)
  tab.type("Convert unfilled places", "ST")
  tab.drag(css(".category-row .badge", text: "SC"), css(".category-row .badge", text: "ST"))
  expect tab.texts(css("option")) == ["None", "SC", "SC, then ST"]
  tab.click("Rounds")
  expect tab.is_visible("If run now: 0 newly placed, 0 upgraded, 0 converted and 1 left vacant.")
}

test "branches and categories are added, renamed and removed" {
  tab = open_with(small_office(), address)
  tab.type("Branch code", "me")
  tab.click("Add branch")
  expect tab.is_visible("ME is already in use.") and tab.value("Branch code") == "me"
  tab.click("Remove ME")
  tab.click("Remove branch")
  tab.press_in("Branch code", "enter")
  tab.type("Name of me", "Metallurgy")
  tab.click("Remove SC")
  tab.click("Remove category")
  tab.reload()
  expect tab.texts(css(".total")) == ["3", "0"] and tab.value("Name of me") == "Metallurgy"
  expect tab.is_visible("3 places in 2 branches.")
}

test "a count that's raised from 0 and put back doesn't let an empty round be run" {
  tab = open_with(small_after_round_1(), address)
  for typed in ["1", "0"] {
    tab.type("Places in ME (ST)", typed)
    tab.press("enter")
  }

  tab.click("Rounds")
  expect tab.is_disabled("Run round 2")
}

test "printed places have each count, how many are held, and each branch's total" {
  tab = open_with(fixtures.small_after_round_1(), "/?screen=places")
  tab.set_printing(true)
  expect tab.texts(css("tbody tr")) == [
    "CSE Computing 4 in all 2 2 held 1 1 held 1 0 held",
    "ME Mechanical 2 in all 1 1 held 1 1 held 0 0 held",
  ]
}
