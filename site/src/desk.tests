import test_tabs { css, in_row, open_tab }
import ./helpers { open_with }
import ./rules/fixtures { after_first_round }

with test_tabs

test "a tab whose save failed doesn't go on to erase what another tab has saved" {
  set_time_limit(120s)
  first = open_with(after_first_round())
  first.type("Convert unfilled places", "ST")
  first.set_storage_full(true)
  for control in ["Run round 2", "Take back round 2", "Take back", "Undo"] { first.click(control) }
  first.set_storage_full(false)

  second = open_tab("/")
  second.click("List and replies")
  second.click(in_row("Asha", "Withdraw"))

  if each(true, false) {
    first.type("Convert unfilled places", "None")
    expect first.is_visible("Round 2 results") and first.is_visible("Download a backup now")
  } else {
    // These leave it with nothing unsaved, so it catches up.
    controls: List<Text> = each(["Undo"], ["Redo"], ["Take back round 2", "Take back"])
    for control in controls { first.click(control) }
    expect first.is_visible("1 withdrawn") and first.is_disabled("Undo")
  }

  second.reload()
  expect second.is_visible("1 withdrawn")
}

test "the browser asks before unsaved work is closed, but not between screens or once it's saved" {
  tab = open_with(after_first_round())
  tab.set_storage_full(true)
  tab.type("Convert unfilled places", "ST")
  for control in ["Places", "Rounds", "Run round 2"] { tab.click(control) }
  tab.back()
  expect tab.texts(css("h1")) == ["Places"] and tab.browser_messages().is_empty()

  is_still_full = each(true, false)
  tab.set_storage_full(is_still_full)
  tab.type("Convert unfilled places", "None")
  tab.reload()
  expect tab.browser_messages().has("Leave site?") == is_still_full
}
