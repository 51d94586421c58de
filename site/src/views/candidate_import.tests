import test_tabs { css }
import ../helpers { cells, last_download, open_with, paste_sheet }
import ../rules/fixtures { five_awaited, small_office }

with test_tabs

const address = "/?screen=candidates"
const headings = "Rank,Name,Categories,Choices\n"

test "an import names each bad line, and adds nobody until they're mended" {
  tab = open_with(small_office(), address)
  paste_sheet(tab, "Rank,Name,Caste,Choices\n1,Hari,ST,CSE")
  expect tab.is_visible("The first row has to have the headings Rank, Categories and Choices.")
  paste_sheet(tab, headings + "1,Hari,ST,CSE\n1,Indu,,ME\n3,Jai,OBC,ME")
  expect tab.texts(css(".alert li"))
    == ["Line 3: Rank 1 already belongs to Hari.", "Line 4: There's no category called OBC."]
  expect tab.is_disabled("Add 1 candidate")
}

test "a file is imported as one step, which Undo takes back" {
  tab = open_with(small_office(), address)
  tab.click("Import")
  tab.add_file("late.csv", "text/csv", (headings + "2,Indu,,ME\n1,Hari,ST,CSE ME\n").bytes)
  tab.drop_files(css("textarea"), ["late.csv"])
  tab.click("Add 2 candidates")
  tab.click("Download all")
  expect last_download(tab).lines()[1..4] == ["1,Hari,ST,CSE ME", "2,Indu,,ME", "10,Asha,,CSE ME"]
  tab.click("Undo")
  expect cells(tab, 1).size == 7
}

test "choices that run on into a column with no heading aren't dropped" {
  tab = open_with(small_office(), address)
  paste_sheet(tab, "Rank,Categories,Choices,\n1,,CSE,\n2,,CSE,ME")
  expect tab.texts(css(".alert li"))
    == ["Line 3: “ME” has no heading. Put all of a candidate's choices in one cell."]
  expect tab.is_disabled("Add 1 candidate")
}

test "an import says which columns it will leave out" {
  tab = open_with(small_office(), address)
  paste_sheet(tab, headings + "1,Hari,,CSE")
  expect tab.count(css("dialog .alert")) == 0
  paste_sheet(tab, "Rank,Candidate,Categories,Choices,Choice 2\n1,Hari,,CSE,ME")
  expect tab.texts(css("dialog .alert")) == ["These columns will be left out: Candidate, Choice 2."]
  expect tab.is_enabled("Add 1 candidate")
}

test "when two files are dropped, the second isn't passed over in silence" {
  tab = open_with(small_office(), address)
  tab.click("Import")
  for rank in [1, 2] {
    tab.add_file("{rank}.csv", "text/csv", "{headings}{rank},,,ME".bytes)
  }

  tab.drop_files(css("textarea"), ["1.csv", "2.csv"])
  expect tab.is_visible("Import one file at a time.") and tab.is_disabled("Add 0 candidates")
}

test "a quoted cell that runs past its line refuses the import, at the line where it starts" {
  (first, second) = each((`"`, `"`), (`"will ring`, `back"`))
  rows =
    "Rank,Name,Categories,Choices,Notes\n7,G,,CSE,verified\n8,H,,CSE,{first}\n9,I,,CSE,{second}"
  tab = open_with(five_awaited(), address)
  paste_sheet(tab, rows.replace(",", "\t"))
  expect tab.count(css(".alert li")) == 1 and tab.has_text(css(".alert li"), "Line 3: A quote mark")
  expect tab.is_disabled("Add 0 candidates")
}

test "the usual words for no category mean none, unless the college has a category of that name" {
  var office = five_awaited()
  has_ur = each(false, true)
  if has_ur { office.add_category("UR") }
  tab = open_with(office, address)
  paste_sheet(tab, headings + "7,G,gen,CSE\n8,H,UR,CSE\n9,I,-,CSE\n10,J,Open sc,me;cse")
  for control in ["Add 4 candidates", "Download all"] { tab.click(control) }
  expect last_download(tab).lines()[7..]
    == ["7,G,,CSE", if has_ur { "8,H,UR,CSE" } else { "8,H,,CSE" }, "9,I,,CSE", "10,J,SC,ME CSE"]
}

test "the first five of seven wrong lines are named, and the rest are counted" {
  tab = open_with(five_awaited(), address)
  paste_sheet(tab, headings + List.filled_by(7, at => "{11 + at},,,EE").join("\n"))
  expect tab.texts(css(".alert li"))
    == [2, 3, 4, 5, 6].map(line => "Line {line}: There's no branch called EE.") + ["And 2 more."]
}

test "even a column that would be left out can't repeat its heading" {
  tab = open_with(five_awaited(), address)
  paste_sheet(tab, "Rank,Categories,Choices,Notes,Notes\n7,,CSE,a,b")
  expect tab.texts(css("dialog .alert")) == [
    "That can't be read as a table: two columns have the same name, on line 1.",
    "These columns will be left out: Notes, Notes.",
  ]
  expect tab.is_disabled("Add 0 candidates")
}
