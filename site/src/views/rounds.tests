import test_tabs { css, open_tab }
import ../helpers { figures, open_with, seat_map }
import ../rules/fixtures { after_first_round, after_second_round, small_office }
import ../rules/place { Place }

with test_tabs

const first_map = "CSE Open 10 20 SC 50 ST ME Open 30 SC 60"

test "a round does what its forecast said, and a double click runs only one" {
  tab = open_with(small_office())
  expect tab.is_visible("If run now: 5 newly placed, 0 upgraded, 0 converted and 1 left vacant.")
  tab.double_click("Run round 1")
  expect tab.texts(css("h1")) == ["Round 1 results"] and seat_map(tab) == first_map
  expect tab.is_disabled("Run round 2")
}

test "converting the unfilled place moves one candidate up and lets another in" {
  tab = open_with(after_first_round())
  expect tab.texts(css("option")) == ["None", "ST", "ST → SC"]
  tab.type("Convert unfilled places", "ST")
  expect tab.is_visible("If run now: 1 newly placed, 1 upgraded, 1 converted and 0 left vacant.")
  tab.click("Run round 2")
  tab.reload()
  expect seat_map(tab) == "CSE Open +1 converted 10 20 30 SC 50 ME Open 40 SC 60"
  expect figures(tab) == ["6 of 6", "1", "1", "1", "1"]
}

test "the replies so far are counted" {
  var office = after_first_round()
  for id in [1, 2, 3] { office.decide(id, :freeze) }
  office.decide(7, :withdraw)
  expect open_with(office).texts(css(".next-round .badge"))
    == ["3 frozen", "2 floating", "1 waiting", "1 withdrawn"]
}

test "an earlier round shows its own list and replies, until another is run" {
  tab = open_with(after_second_round())
  tab.click("Round 1")
  expect seat_map(tab) == first_map and tab.texts(css(".group .withdraw")) == ["10"]
  tab.type("Convert unfilled places", "ST → SC")
  tab.click("Run round 3")
  expect tab.texts(css("h1")) == ["Round 3 results"]
}

test "taking back a round asks first, and can be undone and redone" {
  tab = open_with(after_second_round())
  tab.click("Take back round 2")
  tab.press("escape")
  expect tab.is_visible("Round 2 results") and tab.is_disabled("Undo")
  tab.click("Take back round 2")
  tab.click("Take back")
  expect seat_map(tab) == first_map
  tab.click("Undo")
  expect tab.is_visible("Round 2 results")
  tab.click("Redo")
  expect seat_map(tab) == first_map
}

test "one tab can't undo or take back a round that another has just run" {
  first = open_with(after_first_round())
  second = open_tab("/")
  first.type("Convert unfilled places", "ST")
  first.click("Take back round 1")
  second.click("Run round 2")
  first.click("Take back")
  expect first.is_visible("Round 2 results") and first.is_disabled("Undo")
}

test "no figure is mistaken for another, in the forecast or the results" {
  var office = after_first_round()
  office.set_count(Place.open_in("CSE"), 3)
  office.set_count(Place { branch: "CSE", category: "ST" }, 4)
  office.set_conversion_depth(2)
  office.decide(7, :withdraw)

  // Everyone gets an open place in CSE, which is new for Dev, and an upgrade for Charu and Farid.
  tab = open_with(office)
  expect tab.is_visible("If run now: 1 newly placed, 2 upgraded, 3 converted and 4 left vacant.")
  tab.click("Run round 2")
  expect figures(tab) == ["6 of 10", "1", "2", "0", "3"]
}

test "one tab can't take back a round that another has since corrected and run again" {
  first = open_with(after_first_round())
  first.click("Take back round 1")
  second = open_tab("/")
  for control in ["Take back round 1", "Take back"] { second.click(control) }
  second.type("Convert unfilled places", "ST")
  second.click("Run round 1")
  first.click("Take back")
  expect second.is_visible("Round 1 results")
  expect first.is_visible("The rounds have been changed in another tab, so none was taken back.")
}
