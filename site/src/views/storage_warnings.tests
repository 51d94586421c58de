import test_tabs { css }
import ../helpers { last_download, open_with, open_with_text }
import ../rules/backup { read_office }
import ../rules/fixtures { small_after_round_1, small_office }

with test_tabs

test "work that the browser can't save can still be downloaded" {
  tab = open_with(small_office())
  tab.set_storage_full(true)
  tab.click("Run round 1")
  tab.type("Convert unfilled places", "ST")
  tab.click("Run round 2")
  tab.click("Download a backup now")
  expect read_office(last_download(tab))?.rounds.size == 2
}

test "saved text that can't be read is reported" {
  tab = open_with_text("damaged")
  expect tab.is_visible(
    "What this browser had saved can't be read, so this is the sample. The File menu downloads what was saved."
  )
}

test "the warning of a failed save comes into view, and doesn't move what's being clicked" {
  set_time_limit(120s)
  tab = open_with(small_office(), "/?screen=places")
  tab.resize(each(1200, 360), 500)
  is_full = each(false, true)
  tab.set_storage_full(is_full)
  tab.type("Places in CSE (Open)", "3")
  for control in ["Remove ME", "Cancel"] { tab.click(control) }
  expect tab.is_visible("Download a backup now") == is_full
  tab.click("Category code")
  if is_full {
    expect 0.0 < tab.bounding_box("Download a backup now").y < 480.0
    tab.click("Download a backup now")
    expect read_office(last_download(tab)) is not none
  }
}

test "the browser asks before unsaved work is closed, but not between screens or once it's saved" {
  tab = open_with(small_after_round_1())
  tab.set_storage_full(true)
  tab.type("Convert unfilled places", "ST")
  for control in ["Places", "Rounds", "Run round 2"] { tab.click(control) }
  tab.back()
  expect tab.texts(css("h1")) == ["Places"] and tab.browser_messages().is_empty()

  is_still_full = each(true, false)
  tab.set_storage_full(is_still_full)
  tab.type("Convert unfilled places", "None")
  tab.reload()
  expect tab.browser_messages().has("Leave site?") == is_still_full
}
