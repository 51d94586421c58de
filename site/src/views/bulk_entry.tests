import test_tabs { css }
import ../helpers { cells, last_download, open_with }
import ../rules/fixtures { small_office }

with test_tabs

const address = "/?screen=candidates"
const headings = "Rank,Name,Categories,Choices\n"

test "an import names each bad line, and adds nobody until they're mended" {
  tab = open_with(small_office(), address)
  tab.click("Import")
  tab.type("Rows from a spreadsheet", "Rank,Name,Caste,Choices\n1,Hari,ST,CSE")
  expect tab.is_visible("The first row has to have the headings Rank, Categories and Choices.")
  tab.type("Rows from a spreadsheet", headings + "1,Hari,ST,CSE\n1,Indu,,ME\n3,Jai,OBC,ME")
  expect tab.texts(css(".alert li"))
    == ["Line 3: Rank 1 already belongs to Hari.", "Line 4: There's no category called OBC."]
  expect tab.is_disabled("Add 1 candidate")
}

test "a file is imported as one step, which Undo takes back" {
  tab = open_with(small_office(), address)
  tab.click("Import")
  tab.add_file("late.csv", "text/csv", (headings + "2,Indu,,ME\n1,Hari,ST,CSE ME\n").bytes)
  tab.drop_files(css("textarea"), ["late.csv"])
  tab.click("Add 2 candidates")
  tab.click("Download all")
  expect last_download(tab).lines()[1..4] == ["1,Hari,ST,CSE ME", "2,Indu,,ME", "10,Asha,,CSE ME"]
  tab.click("Undo")
  expect cells(tab, 1).size == 7
}

test "made-up candidates join the end of the merit list" {
  tab = open_with(small_office(), address)
  tab.click("Make some up")
  tab.type("How many, up to 1,000", "5000")
  expect tab.is_disabled("Make them up")
  tab.type("How many, up to 1,000", "5")
  tab.click("Make them up")
  expect cells(tab, 2).size == 12 and cells(tab, 2)[6] == "Gita"
}
