import test_tabs { BrowserTab, css, open_tab }
import ../helpers {
  cells, last_download, open_with, paste_sheet, reply_elsewhere, sheet_field, status_counts,
}
import ../rules/fixtures { application, five_awaited, three_offers, with_id }
import ../rules/office { Office }

with test_tabs

const leave = "Leave those, and record the rest"
const replace_too = "Replace those too"

fn statuses(tab: BrowserTab) -> Text {
  tab.click("Candidates")
  cells(tab, 6).join(", ")
}

test "the download of the awaited records nothing as it is, and can be filled in and uploaded" {
  tab = open_with(three_offers())
  tab.click("Download the awaited")
  sheet = last_download(tab)
  expect sheet.lines().size == 4 and sheet.lines()[3] == "3,C,ME,SC,1,"
  paste_sheet(tab, sheet)
  expect tab.is_disabled("Record 0 replies") and tab.count(css(".alert li")) == 0

  tab.add_file("awaited.csv", "text/csv", (sheet.trim() + "Freeze\r\n5,E,,,,Wait").bytes)
  tab.type("Choose a file", "awaited.csv")
  expect tab.is_visible("Read 0 Float, 1 Freeze, 1 Wait, 0 Withdraw.")
  tab.click("Record 2 replies")
  tab.reload()
  expect status_counts(tab) == "2 awaited, 1 frozen, 2 waiting"
}

test "replies are counted before they're recorded, and one Undo takes them all back" {
  tab = open_with(three_offers())
  paste_sheet(tab, "Rank,Reply\n1,freeze\n2, FLOAT\n3,\n4,Withdraw")
  expect tab.is_visible("Read 1 Float, 1 Freeze, 0 Wait, 1 Withdraw.")
  expect status_counts(tab) == "3 awaited, 2 waiting"
  tab.click("Record 3 replies")
  expect tab.is_visible("Recorded 3 replies.")
  expect statuses(tab) == "Frozen, Floating, Awaited since round 1, Withdrawn, Waiting"
  for control in ["Undo", "Rounds"] { tab.click(control) }
  expect status_counts(tab) == "3 awaited, 2 waiting" and tab.is_disabled("Undo")
}

test "every wrong line is shown, and nothing can be recorded" {
  tab = open_with(three_offers())
  paste_sheet(
    tab,
    "Rank,Name,Reply\n1,a,Freeze\n9,,Float\n4,D,Freeze\n2,C,Withdraw\n3,C,Wait\n5,E,Yes\n1,A,Freeze",
  )
  expect tab.texts(css(".alert li")).map(it => "{it.cut(':').0}")
    == [3, 4, 5, 6, 7, 8].map(it => "Line {it}")
  expect tab.is_disabled("Record 0 replies")
  tab.click("Cancel")
  expect status_counts(tab) == "3 awaited, 2 waiting" and tab.is_disabled("Undo")
}

const with_dittos = "Rank,Reply,Notes\n1,Float,by phone\n2,Float,\"\n3,Freeze,\"\n4,Float\n5,Float"

test "ditto marks refuse an import at their line, unless a CSV has escaped them" {
  set_time_limit(120s)
  tab = open_with(five_awaited())
  paste_sheet(tab, with_dittos.replace(",", "\t"))
  expect tab.texts(css(".alert li")) == [
    "Line 3: A quote mark (\") opens a cell that doesn't end on that line, and each row has to be one "
      + "line. Take out that mark and any like it, such as ditto marks, or the line break in the cell.",
  ]
  expect tab.is_disabled("Record 0 replies") and status_counts(tab) == "5 awaited, 1 waiting"

  note = each(`""""`, `said "yes"`, `"by phone, twice"`)
  paste_sheet(tab, with_dittos.replace("\"", note))
  expect tab.texts(css("dialog .alert")) == ["Read 4 Float, 1 Freeze, 0 Wait, 0 Withdraw."]
}

test "rows that are skipped for a blank Reply are counted, and empty ones aren't" {
  tab = open_with(five_awaited())
  paste_sheet(
    tab,
    "Rank,Name,Branch,Category,Since round,Reply\n1,A,CSE,Open,1,Float\n2,B,Freeze\n"
      + "3,C,CSE,ST,1,,Freeze\n4,D,ME,Open,1,\n{each("", ",,,,,")}\n",
  )
  expect tab.texts(css("dialog .alert"))
    == ["Read 1 Float, 0 Freeze, 0 Wait, 0 Withdraw.", "Skipped 3 rows with a blank Reply."]
  expect status_counts(tab) == "5 awaited, 1 waiting"
}

// A has frozen, B floats, C has lapsed and D has withdrawn.
fn after_release() -> Office {
  var office = three_offers()
  office.decide(1, :freeze)
  office.decide(2, :float)
  office.decide(4, :withdraw)
  office.lapse([with_id(office, 3)])
  office
}

const clashing = "Rank,Reply\n1,Float\n2,Freeze\n3,Float"

fn with_question() -> BrowserTab {
  tab = open_with(after_release())
  paste_sheet(tab, clashing)
  tab.click("Record 3 replies")
  expect tab.texts(css("dialog b")) == ["0 withdrawals, 1 freeze and 1 lapse"]
  tab
}

test "a freeze and a lapse are left or replaced as staff say" {
  (answer, expected) =
    each((leave, "Frozen, Frozen, Lapsed"), (replace_too, "Floating, Frozen, Floating"))
  tab = with_question()
  tab.click(answer)
  expect statuses(tab) == "{expected}, Withdrawn, Waiting"
}

test "the question goes on Escape or another tab's round, and what was pasted stays" {
  tab = with_question()
  if each(true, false) { tab.press("escape") } else { open_tab("/").click("Run round 2") }
  expect not tab.is_visible(replace_too) and tab.value(sheet_field) == clashing
  expect status_counts(tab).contains("1 frozen, 1 floating")
    and status_counts(tab).ends_with("1 lapsed")
  tab.reload()
  expect tab.browser_messages() == ["Leave site?"]
}

test "an import doesn't replace what another tab records while the question is open" {
  first = with_question()
  reply_elsewhere(first, [("B", :withdraw)], each(true, false))
  first.click(replace_too)
  expect first.is_visible("Recorded 2 replies. Left out 1 candidate whom another tab has changed.")
  expect statuses(first) == "Floating, Withdrawn, Floating, Withdrawn, Waiting"
}

test "an import goes by today's ranks, and checks a name only if it's given" {
  var office = five_awaited()
  office.update_candidate(with_id(office, 1), application("A", 60, "", "CSE ME"))
  office.update_candidate(with_id(office, 6), application("F", 1, "SC", "CSE ME"))
  tab = open_with(office)
  paste_sheet(tab, "Rank,Name,Reply\n1,A,Withdraw")
  expect tab.texts(css(".alert li")) == ["Line 2: Rank 1 is F, not “A”."]
  paste_sheet(tab, "Rank,Reply\n1,Withdraw")
  tab.click("Record 1 reply")
  expect statuses(tab) == "Withdrawn" + ", Awaited since round 1".repeat(5)
  expect cells(tab, 2) == ["F", "B", "C", "D", "E", "A"]
}

test "all of seven unknown ranks are named" {
  ranks = List.filled_by(7, at => 11 + at)
  tab = open_with(five_awaited())
  paste_sheet(tab, "Rank,Reply\n" + ranks.map(rank => "{rank},Wait").join("\n"))
  expect tab.texts(css(".alert li")) == ranks.map(it => "Line {it - 9}: Nobody has rank {it}.")
}

test "a column that's ignored may repeat its heading" {
  tab = open_with(five_awaited())
  paste_sheet(tab, "Rank,Reply,Notes,Notes\n1,Float,a,b")
  expect tab.texts(css("dialog .alert")) == ["Read 1 Float, 0 Freeze, 0 Wait, 0 Withdraw."]
}
