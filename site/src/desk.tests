import test_tabs { css, in_row, open_tab }
import ./helpers { open_with }
import ./rules/fixtures { five_awaited, small_after_round_1 }

with test_tabs

test "Undo covers the last 50 changes, until the page is reloaded" {
  set_time_limit(120s)
  tab = open_with(five_awaited())
  tab.click("Rank 1, A, CSE (Open)")
  for turn in 0..51 {
    tab.click(if turn % 2 == 0 { "Freeze" } else { "Withdraw" })
  }

  tab.click("Close")
  for _ in 0..50 { tab.click("Undo") }
  expect tab.is_disabled("Undo") and tab.is_enabled("Redo")
  expect tab.texts(css(".group .frozen")) == ["1"]
  tab.reload()
  expect tab.is_disabled("Undo") and tab.is_disabled("Redo")
  expect tab.texts(css(".group .frozen")) == ["1"]
}

test "a tab whose save failed doesn't go on to erase what another tab has saved" {
  set_time_limit(120s)
  first = open_with(small_after_round_1())
  first.type("Convert unfilled places", "ST")
  first.set_storage_full(true)
  for control in ["Run round 2", "Take back round 2", "Take back", "Undo"] { first.click(control) }
  first.set_storage_full(false)

  second = open_tab("/")
  second.click("List and replies")
  second.click(in_row("Asha", "Withdraw"))

  if each(true, false) {
    first.type("Convert unfilled places", "None")
    expect first.is_visible("Round 2 results") and first.is_visible("Download a backup now")
  } else {
    // These leave it with nothing unsaved, so it catches up.
    controls: List<Text> = each(["Undo"], ["Redo"], ["Take back round 2", "Take back"])
    for control in controls { first.click(control) }
    expect first.is_visible("1 withdrawn") and first.is_disabled("Undo")
  }

  second.reload()
  expect second.is_visible("1 withdrawn")
}
