import test_tabs { css, open_tab }
import ../helpers { cells, figures, last_download, open_with, paste_sheet, seat_map, status_counts }
import ../rules/fixtures { civil_office, small_after_round_1, small_after_round_2, small_office }
import ../rules/office { Office }
import ../rules/place { Place }

with test_tabs

const first_map = "CSE Open 10 20 SC 50 ST ME Open 30 SC 60"

test "a round does what its forecast said, and a double click runs only one" {
  tab = open_with(small_office())
  expect tab.is_visible("If run now: 5 newly placed, 0 upgraded, 0 converted and 1 left vacant.")
  tab.double_click("Run round 1")
  expect tab.texts(css("h1")) == ["Round 1 results"] and seat_map(tab) == first_map
  expect tab.is_disabled("Run round 2")
}

test "converting the unfilled place moves one candidate up and lets another in" {
  tab = open_with(small_after_round_1())
  expect tab.texts(css("option")) == ["None", "ST", "ST, then SC"]
  tab.type("Convert unfilled places", "ST")
  expect tab.is_visible("If run now: 1 newly placed, 1 upgraded, 1 converted and 0 left vacant.")
  tab.click("Run round 2")
  tab.reload()
  expect seat_map(tab) == "CSE Open +1 converted 10 20 30 SC 50 ME Open 40 SC 60"
  expect figures(tab) == ["6 of 6", "1", "1", "1", "1"]
}

test "the replies so far are counted" {
  var office = small_after_round_1()
  for id in [1, 2, 3] { office.decide(id, :freeze) }
  office.decide(5, :float)
  office.decide(7, :withdraw)
  expect open_with(office).texts(css(".next-round .badge"))
    == ["1 awaited", "3 frozen", "1 floating", "1 waiting", "1 withdrawn", "0 lapsed"]
}

test "an earlier round shows its own list and replies, until another is run" {
  tab = open_with(small_after_round_2())
  tab.click("Round 1")
  expect seat_map(tab) == first_map and tab.texts(css(".group .withdrawn")) == ["10"]
  tab.type("Convert unfilled places", "ST, then SC")
  tab.click("Run round 3")
  expect tab.texts(css("h1")) == ["Round 3 results"]
}

test "taking back a round asks first, and can be undone and redone" {
  tab = open_with(small_after_round_2())
  tab.click("Take back round 2")
  tab.press("escape")
  expect tab.is_visible("Round 2 results") and tab.is_disabled("Undo")
  tab.click("Take back round 2")
  tab.click("Take back")
  expect seat_map(tab) == first_map
  tab.click("Undo")
  expect tab.is_visible("Round 2 results")
  tab.click("Redo")
  expect seat_map(tab) == first_map
}

test "one tab can't undo or take back a round that another has just run" {
  first = open_with(small_after_round_1())
  second = open_tab("/")
  first.type("Convert unfilled places", "ST")
  first.click("Take back round 1")
  second.click("Run round 2")
  first.click("Take back")
  expect first.is_visible("Round 2 results") and first.is_disabled("Undo")
}

test "no figure is mistaken for another, in the forecast or the results" {
  var office = small_after_round_1()
  office.set_count(Place.open_in("CSE"), 3)
  office.set_count(Place { branch: "CSE", category: "ST" }, 4)
  office.set_conversion_depth(2)
  office.decide(7, :withdraw)

  // Everyone gets an open place in CSE, which is new for Dev, and an upgrade for Charu and Farid.
  tab = open_with(office)
  expect tab.is_visible("If run now: 1 newly placed, 2 upgraded, 3 converted and 4 left vacant.")
  tab.click("Run round 2")
  expect figures(tab) == ["6 of 10", "1", "2", "0", "3"]
}

test "one tab can't take back a round that another has since corrected and run again" {
  first = open_with(small_after_round_1())
  first.click("Take back round 1")
  second = open_tab("/")
  for control in ["Take back round 1", "Take back"] { second.click(control) }
  second.type("Convert unfilled places", "ST")
  second.click("Run round 1")
  first.click("Take back")
  expect second.is_visible("Round 1 results")
  expect first.is_visible("The rounds have been changed in another tab, so none was taken back.")
}

test "every report shows that a place which nobody takes stays reserved" {
  tab = open_with(civil_office(["", ""]))
  expect tab.is_visible("If run now: 2 newly placed, 0 upgraded, 1 converted and 3 left vacant.")
  tab.click("Run round 1")
  tab.reload()
  expect seat_map(tab) == "CE Open +1 converted 1 2 ST SC"
  expect ["open", "1", "2"].map(it => tab.count(css(".group.cat-{it} .vacant"))) == [0, 1, 2]
  expect figures(tab) == ["2 of 5", "2", "0", "0", "1"]

  for control in ["Closing ranks", "Download closing ranks"] { tab.click(control) }
  expect tab.texts(css(".detail")) == ["from 1", "1 vacant", "2 vacant"]
  expect last_download(tab).lines()[1..] == ["CE,Open,2,2,1,2", "CE,ST,1,0,,", "CE,SC,2,0,,"]
  tab.click("Who moved")
  expect tab.texts(css(".converted")) == ["Converted to Open: 1 ST in CE."]
}

test "a round that converted every place stays so, until it's taken back and run again" {
  var office = fixtures.opened(fixtures.before_settling)
  fixtures.apply_for_civil(edit office, [""])
  tab = open_with(office)
  tab.click("Run round 2")
  tab.reload()
  expect seat_map(tab) == "CE Open 1 2 3" and figures(tab)[0] == "3 of 5"
  tab.click("Round 1")
  expect seat_map(tab) == "CE Open +4 converted 1 2"

  for control in [
    "Take back round 2", "Take back", "Take back round 1", "Take back", "Run round 1",
  ] {
    tab.click(control)
  }

  expect seat_map(tab) == "CE Open +1 converted 1 2 ST SC"
}

test "a Float ends the wait for good, but isn't a reason to run another round" {
  tab = open_with(fixtures.three_offers())
  expect status_counts(tab) == "3 awaited, 2 waiting"
  for control in ["Rank 2, B, ME (Open)", "Float"] { tab.click(control) }
  tab.reload()
  expect status_counts(tab) == "2 awaited, 1 floating, 2 waiting" and tab.is_disabled("Run round 2")
  expect tab.has_text(css(".forecast"), "Round 2 would change nothing.")
}

test "every report shows a frozen holder's move, and they owe no new reply" {
  tab = open_with(fixtures.two_frozen())
  expect tab.is_visible("If run now: 1 newly placed, 1 upgraded, 0 converted and 0 left vacant.")
  for control in ["Run round 2", "List and replies", "Download whole list"] { tab.click(control) }
  expect cells(tab, 7)[1] == "Changed category from CSE (SC)"
  expect last_download(tab).lines()[2..] == [
    "2,B,CSE,Open,1,Changed category,CSE (SC)",
    "3,C,CSE,ST,1,Kept,",
    "4,D,ME,Open,2,Kept,",
    "5,E,CSE,SC,1,Upgraded,ME (SC)",
    "6,F,ME,SC,2,New place,",
  ]

  tab.click("Who moved")
  expect tab.count(css(".chain")) == 1 and tab.texts(css(".move b")) == ["A", "B", "E", "F"]
  expect tab.texts(css(".move small"))[1] == "CSE (SC) → CSE (Open)"

  tab.reload()
  expect tab.texts(css(".group .frozen")) == ["2", "3"]
  expect tab.texts(css(".group .awaited")) == ["6"]

  for control in ["Rank 2, B, CSE (Open)", "Withdraw", "Close"] { tab.click(control) }
  expect tab.is_visible("If run now: 0 newly placed, 0 upgraded, 0 converted and 1 left vacant.")
  tab.click("Run round 3")
  expect seat_map(tab) == "CSE Open 3 SC 5 ST ME Open 4 SC 6"
  expect tab.texts(css(".group .frozen")) == ["3"]
}

test "the forecast and the chains allow for a frozen holder who takes a converted place" {
  var office = fixtures.five_holders()
  office.decide(2, :freeze)
  office.decide(3, :withdraw)
  tab = open_with(office)
  tab.type("Convert unfilled places", "ST")
  expect tab.is_visible("If run now: 1 newly placed, 1 upgraded, 1 converted and 0 left vacant.")
  tab.click("Run round 2")
  expect seat_map(tab) == "CSE Open +1 converted 1 2 SC 5 ME Open 4 SC 6"
  tab.click("Who moved")
  expect tab.texts(css(".move b")) == ["B", "E", "F", "C", "CSE (ST)"]
}

test "someone takes the category that the college added first, though the other then stays empty" {
  var office = Office()
  office.add_branch("CE", "")
  for category in ["SC", "PwD"] {
    office.add_category(category)
    office.set_count(Place { branch: "CE", category }, 1)
  }

  tab = open_with(office, "/?screen=candidates")
  paste_sheet(tab, "Rank,Name,Categories,Choices\n1,P,PwD SC,CE\n2,Q,SC,CE")
  for control in ["Add 2 candidates", "Rounds", "Run round 1"] { tab.click(control) }
  expect seat_map(tab) == "CE SC 1 PwD" and tab.count(css(".group.cat-2 .vacant")) == 1
}

test "one unfilled place converts several, as their frozen holders move to Open" {
  var office = Office()
  office.add_branch("CE", "")
  office.add_category("SC")
  for (category, count) in [("Open", 1), ("SC", 5)] {
    office.set_count(Place { branch: "CE", category }, count)
  }

  fixtures.apply_for_civil(edit office, ["", "SC", "SC", "SC", "SC"])
  office.run_round()
  for id in 1..=5 { office.decide(id, :freeze) }
  tab = open_with(office)
  tab.type("Convert unfilled places", "SC")
  expect tab.is_visible("If run now: 0 newly placed, 0 upgraded, 4 converted and 1 left vacant.")
  tab.click("Run round 2")
  expect seat_map(tab) == "CE Open +4 converted 1 2 3 4 5 SC"
  expect tab.count(css(".group.cat-1 .vacant")) == 1
}
