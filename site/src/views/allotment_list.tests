import test_tabs { css, in_row, open_tab }
import ../helpers { a4_width, cells, last_download, open_with }
import ../rules/fixtures { application, small_after_round_1, small_after_round_2, with_id }
import ../rules/office { Office }
import ../rules/place { Place }

with test_tabs

test "the list and its download say what everyone got" {
  tab = open_with(small_after_round_2())
  tab.click("List and replies")
  expect cells(tab, 2) == ["10", "20", "30", "40", "50", "60", "70"]
  expect cells(tab, 4) == ["", "CSE", "CSE", "CSE", "CSE", "ME", ""]
  expect cells(tab, 5) == ["", "Open", "Open", "Open", "SC", "Open", ""]
  expect cells(tab, 6) == ["", "1st", "1st", "1st", "1st", "2nd", ""]
  expect cells(tab, 7)[..4]
    == ["Withdrawn from CSE (Open)", "Kept", "Upgraded from ME (Open)", "New place"]

  tab.click("Download whole list")
  expect last_download(tab).lines()[1..4] == [
    "10,Asha,,,,Withdrawn,CSE (Open)",
    "20,Bala,CSE,Open,1,Kept,",
    "30,Charu,CSE,Open,1,Upgraded,ME (Open)",
  ]
}

test "someone with no place is told why, and can withdraw but not freeze" {
  tab = open_with(small_after_round_1())
  tab.click("List and replies")
  tab.click("Gita")

  // Dev is ahead of Gita, and so is Farid, who floats in ME (SC).
  expect tab.texts(css(".reason p"))
    == ["The only place went to rank 30. This candidate was 3rd in line."]
  expect tab.texts(css("dialog .reply button")) == ["Wait", "Withdraw"]
}

test "several replies are recorded together, or not at all" {
  tab = open_with(small_after_round_1())
  tab.click("List and replies")
  for row in [2, 3, 4] { tab.click(css("tbody tr:nth-child({row}) input")) }
  tab.click("Freeze 3")
  expect tab.is_visible("Dev has no place to freeze.") and tab.is_visible("0 frozen")
  tab.click(css("tbody tr:nth-child(4) input"))
  tab.click("Freeze 2")
  expect tab.is_visible("2 frozen") and not tab.is_visible("Freeze 2")

  tab.click(in_row("Asha", "Withdraw"))
  tab.click("Run round 2")
  expect cells(tab, 4) == ["", "CSE", "ME", "CSE", "CSE", "ME", ""]
}

test "an earlier round's list takes no replies" {
  tab = open_with(small_after_round_2())
  tab.click("List and replies")
  expect tab.count(css(".reply")) == 7
  tab.click("Round 1")
  expect tab.count(css(".reply, tbody input")) == 0
}

test "someone who has been removed doesn't block the replies of those selected with them" {
  var office = small_after_round_1()
  office.remove_candidate(with_id(office, 4))
  tab = open_with(office)
  for control in ["List and replies", "Select all rows shown", "Withdraw 6"] { tab.click(control) }
  expect tab.is_visible("Recorded 6 replies.") and tab.is_visible("6 withdrawn")
}

test "a reply goes to just those who are selected and still there" {
  var office = small_after_round_1()
  removed: List<Int> = each([], [7], [4, 7])
  for id in removed { office.remove_candidate(with_id(office, id)) }
  tab = open_with(office)
  tab.click("List and replies")
  selected: List<Int> = each([7], [1, 4, 7])
  for id in selected { tab.click("Select {id * 10}") }

  count = selected.count(id => not removed.has(id))
  if count > 0 { tab.click("Withdraw {count}") }
  expect office.candidates.map(
    it => tab.attribute(in_row(it.name, "Withdraw"), "aria-pressed") == "true"
  ) == office.candidates.map(it => selected.has(it.id))
}

test "a row says since when its reply is awaited, and shows none as chosen" {
  tab = open_with(small_after_round_2())
  tab.click("List and replies")
  expect tab.texts(css(".silence")) == [1, 1, 2, 1].map(since => "Awaited since round {since}")
  expect tab.texts(css(".reply [aria-pressed=true]")) == ["Withdraw", "Freeze", "Wait"]
}

test "the latest list is filtered by the replies as they stand now" {
  var office = small_after_round_1()
  office.decide(1, :withdraw)
  office.decide(2, :freeze)
  office.decide(3, :float)
  (reply, expected) = each(
    ("Awaited", "Esha Farid"),
    ("Frozen", "Bala"),
    ("Floating", "Charu"),
    ("Waiting", "Dev Gita"),
    ("Withdrawn", "Asha"),
  )
  tab = open_with(office)
  for control in ["List and replies", "Filter by Reply", reply] { tab.click(control) }
  expect cells(tab, 3).join(" ") == expected
}

test "a double click doesn't also reply for whoever moves up in a list of the awaited" {
  tab = open_with(small_after_round_1())
  tab.resize(1280, 1000)
  for control in ["List and replies", "Filter by Reply", "Awaited"] { tab.click(control) }
  tab.press("escape")
  spot = tab.bounding_box(in_row("Asha", "Withdraw"))
  tab.double_click(in_row("Asha", "Withdraw"))
  expect cells(tab, 3) == ["Bala", "Charu", "Esha", "Farid"]
  expect tab.bounding_box(in_row("Bala", "Withdraw")).overlaps(spot)
}

test "a filter by reply hides nobody once another tab has run the next round" {
  var office = small_after_round_2()
  office.decide(2, :freeze)
  tab = open_with(office)
  for control in ["Round 2", "List and replies", "Filter by Reply", "Frozen"] { tab.click(control) }
  expect cells(tab, 3) == ["Bala", "Farid"]
  open_tab("/").click("Run round 3")
  expect tab.is_visible("Round 2 results") and cells(tab, 1).size == 7
}

test "the printed list has each reply as a word, and none of the controls" {
  var office = small_after_round_1()
  office.decide(1, :withdraw)
  office.decide(2, :freeze)
  office.decide(3, :float)
  office.lapse([with_id(office, 6)])
  tab = open_with(office)
  tab.resize(a4_width, 1040)
  for control in ["List and replies", "Select 20"] { tab.click(control) }
  expect tab.texts(css(".print-only")).is_empty()

  tab.set_printing(true)
  expect tab.texts(css("thead tr")) == ["Rank Candidate Branch Category Choice Outcome Reply"]
  expect cells(tab, 3) == office.candidates.map(it => it.name)
  expect cells(tab, 8)
    == ["Withdrawn", "Frozen", "Floating", "Waiting", "Awaited", "Lapsed", "Waiting"]

  // A heading and a name are buttons on the screen, and plain words on paper.
  expect tab.texts(css("input, select, button:not(th button, .link)")).is_empty()
}

test "a printed list says how much of the whole it has" {
  tab = open_tab("/")
  tab.click("List and replies")
  tab.set_printing(true)
  expect tab.is_visible("25 of 140 candidates") and not tab.is_visible("Next page")
  tab.set_printing(false)

  other = open_with(small_after_round_1())
  for control in ["List and replies", "Filter by Reply", "Waiting"] { other.click(control) }
  other.set_printing(true)
  expect other.is_visible("2 of 7 candidates") and not other.is_visible(css("input"))
}

fn with_long_words() -> Office {
  var office = Office()
  branch = "AIANDDATASCIENCE".repeat(2)
  office.add_branch(branch, "")
  office.add_category("OBC-NCL-PwD")
  for category in ["Open", "OBC-NCL-PwD"] { office.set_count(Place { branch, category }, 1) }

  for at, name in [
    "Venkatanarasimharajuvaripeta Subrahmanyam Thiruvananthapuram",
    "x".repeat(80),
    "Uma",
  ] {
    office.add_candidate(application(name, 1_234_567 + at, "OBC-NCL-PwD", branch))
  }

  office.run_round()
  office.decide(1, :withdraw)
  office.decide(2, :freeze)
  office.run_round()
  office
}

test "the printed list fits portrait A4, even with long names, ranks and codes" {
  tab = open_with(each(fixtures.two_frozen(), with_long_words()))
  tab.resize(a4_width, 1040)
  tab.click("List and replies")
  tab.set_printing(true)
  expect not tab.overflows_horizontally(css("html"))

  // A reply isn't split over two lines to make room.
  expect tab.bounding_boxes(css("td .print-only")).all(word => word.height < 24.0)
  expect tab.bounding_boxes(css("th, td"))
    .all(cell => cell.x >= 0.0 and cell.x + cell.width <= F64(a4_width))
}
