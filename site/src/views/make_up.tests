import test_tabs
import ../helpers { cells, open_with }
import ../rules/fixtures { small_office }

with test_tabs

test "made-up candidates join the end of the merit list" {
  tab = open_with(small_office(), "/?screen=candidates")
  tab.click("Make some up")
  tab.type("How many, up to 1,000", "5000")
  expect tab.is_disabled("Make them up")
  tab.type("How many, up to 1,000", "5")
  tab.click("Make them up")
  expect cells(tab, 2).size == 12 and cells(tab, 2)[6] == "Gita"
}
