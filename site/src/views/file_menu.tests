import test_tabs { BrowserTab, css, open_tab }
import ../helpers { figures, last_download, open_with }
import ../rules/fixtures { after_second_round, small_office }

with test_tabs

fn open_backup(tab: BrowserTab, text: Str) {
  tab.click("File")
  tab.click("Open a backup")
  tab.add_file("allotment.json", "application/json", text.bytes)
  tab.type(css("input[type=file]"), "allotment.json")
}

test "a backup brings back every round" {
  tab = open_with(after_second_round())
  for control in ["File", "Download a backup", "File", "Start an empty college", "Replace"] {
    tab.click(control)
  }

  expect tab.is_disabled("Run round 1")
  open_backup(tab, last_download(tab))
  tab.click("Replace")
  expect figures(tab) == ["6 of 6", "2", "1", "0", "1"]
}

test "a file that's damaged, overfills a category, loses places or repeats a choice is refused" {
  good = json.encode(after_second_round())
  tab = open_with(small_office())
  open_backup(
    tab,
    each(
      "Rank,Name",
      good.replace(`"Open"},3]`, `"Open"},2]`),
      good.replace(`"ST"},1]`, `"ST"},72057594037927936]`),
      good.replace(`["ME"]`, `["ME","ME"]`),
    ),
  )
  expect tab.is_visible("That file isn't a backup, or its lists break the rules.")
}

test "work that the browser can't save can still be downloaded" {
  tab = open_with(small_office())
  tab.set_storage_full(true)
  tab.click("Run round 1")
  tab.type("Convert unfilled places", "ST")
  tab.click("Run round 2")
  tab.click("Download a backup now")
  expect read_office(last_download(tab))?.rounds.size == 2
}

test "saved text that can't be read is reported" {
  tab = open_tab("/")
  tab.store(:unsent, "office", "damaged")
  tab.reload()
  expect tab.is_visible(
    "What this browser had saved can't be read, so this is the sample. The File menu downloads what was saved."
  )
}

test "saved text that can't be read can be downloaded, whatever is done afterwards" {
  set_time_limit(120s)
  tab = open_tab("/")
  tab.click("File")
  expect not tab.is_visible("Download what couldn't be read")
  tab.store(:unsent, "office", "damaged")
  tab.reload()

  tab.set_storage_full(each(false, true))
  if each(false, true) { tab.click("Run round 2") }
  if each(false, true) { tab.reload() }
  for control in ["File", "Download what couldn't be read"] { tab.click(control) }
  expect last_download(tab) == "damaged"
}

test "the warning of a failed save comes into view, and doesn't move what's being clicked" {
  set_time_limit(120s)
  tab = open_with(small_office(), "/?screen=places")
  tab.resize(each(1200, 360), 500)
  is_full = each(false, true)
  tab.set_storage_full(is_full)
  tab.type("Places in CSE (Open)", "3")
  for control in ["Remove ME", "Cancel"] { tab.click(control) }
  expect tab.is_visible("Download a backup now") == is_full
  tab.click("Category code")
  if is_full {
    expect 0.0 < tab.bounding_box("Download a backup now").y < 480.0
    tab.click("Download a backup now")
    expect read_office(last_download(tab)) is not none
  }
}
