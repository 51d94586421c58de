import json
import test_tabs { css }
import ../helpers { figures, last_download, open_backup, open_with, save_elsewhere, seat_map }
import ../rules/fixtures { small_after_round_2, small_office }

with test_tabs

test "a backup brings back every round" {
  tab = open_with(small_after_round_2())
  for control in ["File", "Download a backup", "File", "Start an empty college", "Replace"] {
    tab.click(control)
  }

  expect tab.is_disabled("Run round 1")
  open_backup(tab, last_download(tab))
  tab.click("Replace")
  expect figures(tab) == ["5 of 6", "1", "1", "1", "1"]
}

test "a round in which the frozen didn't move stays so, until it's taken back and run again" {
  text = fixtures.before_moving_frozen.utf8_lossy()
  tab = open_with(small_office())
  if each("backup", "save") == "backup" {
    open_backup(tab, text)
    tab.click("Replace")
  } else {
    save_elsewhere(tab, text)
  }

  tab.reload()
  expect seat_map(tab) == "CSE Open 4 SC 2 ST 3 ME Open 5 SC 6"
  tab.click("Rank 2, B, CSE (SC)")
  expect tab.texts(css("details[open] summary, details[open] .reason"))
    == ["Round 2. Froze, and kept CSE (SC), their 1st choice."]

  // B and C weren't in line for CSE (Open) then.
  for control in ["Close", "Rank 5, E, ME (Open)"] { tab.click(control) }
  expect tab.texts(css(".reason p"))[0]
    == "The only place went to rank 4. This candidate was 1st in line."

  for control in ["Close", "Take back round 2", "Take back", "Run round 2"] { tab.click(control) }
  expect seat_map(tab) == "CSE Open 2 SC 5 ST 3 ME Open 4 SC 6"
}

test "a file that's damaged, overfills a category, loses places or repeats a choice is refused" {
  good = json.encode(small_after_round_2())
  tab = open_with(small_office())
  open_backup(
    tab,
    each(
      "Rank,Name",
      good.replace(`"Open"},3]`, `"Open"},2]`),
      good.replace(`"ST"},1]`, `"ST"},72057594037927936]`),
      good.replace(`["ME"]`, `["ME","ME"]`),
    ),
  )
  expect tab.is_visible("That file isn't a backup, or its lists break the rules.")
}
