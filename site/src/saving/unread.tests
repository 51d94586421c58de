import json
import random
import test_tabs { BrowserTab, css, open_tab }
import ../helpers {
  last_download, open_backup, open_with, open_with_text, save_elsewhere, saved_office, saved_text,
}
import ../rules/fixtures { small_after_round_2, small_office }

with test_tabs

const download_unread = "Download what couldn't be read"
const discard_unread = "Discard what couldn't be read"

fn open_unreadable(text: Str) -> BrowserTab { open_with_text(text, "/?screen=places") }

fn start_college(tab: BrowserTab, branch: Str) {
  for control in ["File", "Start an empty college", "Replace"] { tab.click(control) }
  add_branch(tab, branch)
}

fn add_branch(tab: BrowserTab, code: Str) {
  tab.type("Branch code", code)
  tab.press("enter")
}

fn saved_branches(tab: BrowserTab) -> Text? { saved_office(tab)?.college.branch_codes().join(" ") }

fn offers_unread(tab: BrowserTab) -> Bool {
  tab.click("File")
  is_offered = tab.is_visible(download_unread) or tab.is_visible(discard_unread)
  tab.press("escape")
  is_offered
}

test "saved text that can't be read can be downloaded, whatever is done afterwards" {
  set_time_limit(120s)
  tab = open_tab("/")
  tab.click("File")
  expect not tab.is_visible(download_unread)
  save_elsewhere(tab, "damaged")
  tab.reload()

  tab.set_storage_full(each(false, true))
  if each(false, true) { tab.click("Run round 2") }
  if each(false, true) { tab.reload() }
  for control in ["File", download_unread] { tab.click(control) }
  expect last_download(tab) == "damaged"
}

test "unread text that leaves no room to save is discarded only once staff agree" {
  set_time_limit(120s)
  text = "x".repeat(3_000_000)
  tab = open_unreadable(text)
  start_college(tab, "CE")
  expect tab.is_visible("Download a backup now")

  for control in ["File", discard_unread] { tab.click(control) }
  expect tab.has_text(css("dialog"), "gone for good")
  for control in ["Cancel", "File", download_unread] { tab.click(control) }
  expect last_download(tab) == text and offers_unread(tab)

  for control in ["File", discard_unread, "Discard"] { tab.click(control) }
  expect tab.count(css(".storage-warning")) == 0 and not offers_unread(tab)
  tab.reload()
  expect tab.is_visible("Remove CE") and not offers_unread(tab)
  expect tab.browser_messages().is_empty()
}

test "wherever unread text is kept, discarding it saves what's on screen, and saving then works" {
  set_time_limit(120s)
  tab = open_unreadable("damaged")
  work = each("none", "saved", "unsaved", "partly saved")
  tab.set_storage_full(work == "unsaved")
  if work != "none" {
    start_college(tab, "CE")
    tab.set_storage_full(work != "saved")
    add_branch(tab, "ME")
    tab.set_storage_full(false)
  }

  expected = if work == "none" { "CSE ECE EEE ME CE CHE" } else { "CE ME" }
  for control in ["File", discard_unread, "Discard"] { tab.click(control) }
  expect saved_branches(tab) == expected and tab.count(css(".storage-warning")) == 0
  expect tab.is_disabled("Undo") == (work == "none")
  add_branch(tab, "IT")
  expect saved_branches(tab) == "{expected} IT" and not offers_unread(tab)
  expect tab.stored_keys(:unsent).all(key => tab.stored(:unsent, key) != "damaged")
}

test "discarding doesn't erase what another tab saves while the question is open" {
  set_time_limit(120s)
  first = open_unreadable("damaged")
  has_unsaved_work = each(false, true)
  if has_unsaved_work {
    first.set_storage_full(true)
    start_college(first, "CE")
    first.set_storage_full(false)
  }

  for control in ["File", discard_unread] { first.click(control) }
  second = open_tab("/?screen=places")
  if each(false, true) {
    for control in ["File", discard_unread, "Discard"] { second.click(control) }
  }

  start_college(second, "IT")
  first.click("Discard")
  expect saved_branches(first) == "IT" and not offers_unread(first) and not offers_unread(second)
  expect first.is_visible("Download a backup now") == has_unsaved_work
  expect first.is_visible(if has_unsaved_work { "Remove CE" } else { "Remove IT" })

  // The text doesn't come back with the next change.
  add_branch(first, "ME")
  expect saved_branches(first) == if has_unsaved_work { "IT" } else { "IT ME" }
  expect first.stored(:unsent, "office.unread") is none
}

test "discarding doesn't erase a save that this tab hasn't heard of, readable or not" {
  tab = open_unreadable("damaged")
  for control in ["File", discard_unread] { tab.click(control) }
  newer = each(json.encode(small_office()), "also damaged")
  save_elsewhere(tab, newer, is_heard: false)
  tab.click("Discard")
  expect saved_text(tab) == newer
  expect offers_unread(tab) == (newer == "also damaged")
}

test "text that was put aside but can be read isn't discarded until it has been opened" {
  text = json.encode(small_after_round_2())
  tab = open_with(small_office())
  tab.store(:unsent, "office.unread", text)
  for control in ["File", discard_unread, "Discard"] { tab.click(control) }
  expect tab.stored(:unsent, "office.unread") == text
  expect tab.has_text(css("body"), "That text can be read now")

  open_backup(tab, text)
  for control in ["Replace", "File", discard_unread, "Discard"] { tab.click(control) }
  expect saved_office(tab) == small_after_round_2()
  expect not offers_unread(tab)
}

test "if storage is full even without the unread text, work is saved once there's room" {
  set_time_limit(120s)
  tab = open_unreadable("damaged")
  tab.set_storage_full(true)
  start_college(tab, "CE")
  for control in ["File", discard_unread] { tab.click(control) }

  // Another tab may have discarded it first, and been unable to save too.
  if each(false, true) { save_elsewhere(tab, none) }
  is_still_full = each(false, true)
  tab.set_storage_full(is_still_full)
  tab.click("Discard")
  expect tab.is_visible("Download a backup now") == is_still_full and not offers_unread(tab)

  tab.set_storage_full(false)
  add_branch(tab, "ME")
  expect saved_branches(tab) == "CE ME" and tab.stored(:unsent, "office.unread") is none
}

test "older unread text is offered in its turn, and isn't discarded unseen" {
  tab = open_unreadable("damaged")
  tab.store(:unsent, "office.unread", "older")
  for control in ["File", discard_unread, "Discard", "File", download_unread] { tab.click(control) }
  expect last_download(tab) == "older"
}

// Downloads and discards each text that File offers.
fn take_all_unread(tab: BrowserTab) -> List<Text> {
  var taken = List<Text>()
  while offers_unread(tab) {
    for control in ["File", download_unread, "File", discard_unread, "Discard"] {
      tab.click(control)
    }

    expect not taken.has(last_download(tab))
    taken.push(last_download(tab))
  }

  taken.sorted()
}

test "a second unread text is offered too, even if an older version put it aside" {
  set_time_limit(120s)
  tab = open_with(small_office())
  is_aside_already = each(false, true)
  for (key, text) in [("office.unread", "first"), ("office.unread.2", "second")] {
    tab.store(:unsent, if is_aside_already { key } else { "office" }, text)
    tab.reload()
    for control in ["File", "Start an empty college", "Replace"] { tab.click(control) }
  }

  tab.reload()
  expect take_all_unread(tab) == ["first", "second"]
  tab.reload()
  expect not offers_unread(tab) and tab.stored_keys(:unsent) == ["office"]
}

test "however often a save is damaged, each text is offered until it's discarded, and is then gone" {
  set_time_limit(240s)
  var rng = random.new(each(1..=5))
  tab = open_with(small_office(), "/?screen=places")
  var kept = List<Text>()
  for step in 0..24 {
    match rng.below(6) {
      0 | 1 => {
        // Only text that has been put aside outlasts the next damage.
        kept.retain(text => saved_text(tab) != text)
        kept.push("damaged {step}")
        save_elsewhere(tab, "damaged {step}")
        tab.reload()
        tab.set_storage_full(rng.chance(0.3))
        add_branch(tab, "A{step}")
        tab.set_storage_full(false)
      }
      2 => add_branch(tab, "B{step}")
      3 => tab.reload()
      else => if not kept.is_empty() {
        tab.click("File")
        tab.click(download_unread)
        text = last_download(tab)
        expect kept.has(text)
        kept.retain(it => it != text)

        // Another tab may be the one that discards it.
        if rng.chance(0.3) {
          for key in tab.stored_keys(:unsent) {
            if tab.stored(:unsent, key) == text { tab.store(:unsent, key, none) }
          }
        } else {
          for control in ["File", discard_unread, "Discard"] { tab.click(control) }
        }
      }
    }

    stored = tab.stored_keys(:unsent).filter_map(key => tab.stored(:unsent, key))
    expect stored.filter(text => read_office(text) is none).sorted() == kept.sorted()
    expect offers_unread(tab) == not kept.is_empty()
  }

  expect take_all_unread(tab) == kept.sorted()
    and tab.stored_keys(:unsent).all(key => key == "office")
}
