// The steps and the questions that page tests share.
import json
import test_tabs { BrowserTab, css, in_row, open_tab }
import ./reports/status { reply_label }
import ./rules/backup { read_office }
import ./rules/candidate { Reply }
import ./rules/office { Office }

// Opens the page in a browser that has this office saved.
pub fn open_with(office: Office, address: Str = "/", browser: Str = "tab") -> BrowserTab {
  open_with_text(json.encode(office), address: address, browser: browser)
}

pub fn open_with_text(text: Str, address: Str = "/", browser: Str = "tab") -> BrowserTab {
  tab = open_tab(address, browser: browser)
  save_elsewhere(tab, text)
  tab.reload()
  tab
}

pub fn saved_text(tab: BrowserTab) -> Text? { tab.stored(:unsent, "office") }

pub fn saved_office(tab: BrowserTab) -> Office? { read_office(try saved_text(tab)) }

// Replaces what's saved, as another tab would. A tab that's busy doesn't hear of that.
pub fn save_elsewhere(tab: BrowserTab, text: Text?, is_heard: Bool = true) {
  tab.store(:unsent, "office", text, is_heard: is_heard)
}

// Another tab records a reply for each of the holders with these names.
pub fn reply_elsewhere(tab: BrowserTab, replies: [(Str, Reply)], is_heard: Bool) {
  if is_heard {
    other = open_tab("/")
    other.click("List and replies")
    for (name, reply) in replies { other.click(in_row(name, reply_label(reply, true))) }
    return
  }

  var office = saved_office(tab) else panic("nothing that can be read is saved")
  for (name, reply) in replies {
    id = office.candidates.first_where(it => it.label() == name)?.id else panic("no {name}")
    office.decide(id, reply)
  }

  save_elsewhere(tab, json.encode(office), is_heard: false)
}

// Each window gets a browser of its own, so that it hears of another's save only when it's passed
// on, as a window that's busy with a large season does.
pub fn open_window(office: Office, name: Str) -> BrowserTab {
  window = open_with(office, browser: name)
  window.click("List and replies")
  window
}

pub fn pass_on(from: BrowserTab, to: BrowserTab, is_heard: Bool = true) {
  save_elsewhere(to, saved_text(from), is_heard: is_heard)
}

pub const sheet_field = "Rows from a spreadsheet"

// Pastes into the import that's open, or else opens the one on this screen first.
pub fn paste_sheet(tab: BrowserTab, text: Str) {
  if not tab.is_visible(sheet_field) {
    tab.click(if tab.is_visible("Import replies") { "Import replies" } else { "Import" })
  }

  tab.type(sheet_field, text)
}

// This stops at the question, or at the refusal.
pub fn open_backup(tab: BrowserTab, text: Str) {
  for control in ["File", "Open a backup"] { tab.click(control) }
  tab.add_file("allotment.json", "application/json", text.bytes)
  tab.type("Choose a file", "allotment.json")
}

pub fn figures(tab: BrowserTab) -> List<Text> { tab.texts(css(".stats dd")) }

// The counts beside the next round, apart from those that are 0.
pub fn status_counts(tab: BrowserTab) -> Text {
  tab.texts(css(".next-round .badge")).filter(it => not it.starts_with("0 ")).join(", ")
}

// Each branch, with each of its categories and the ranks in that.
pub fn seat_map(tab: BrowserTab) -> Text {
  tab.texts(css(".branch h3, .group h4, .group button")).join(" ")
}

// The cells of one column of the table, counting from 1.
pub fn cells(tab: BrowserTab, column: Int) -> List<Text> {
  tab.texts(css("tbody tr > :nth-child({column})"))
}

pub fn last_download(tab: BrowserTab) -> Text {
  file = tab.downloads().last() else panic("nothing was downloaded")
  file.text()
}

// Portrait A4 is this many pixels wide, inside Chromium's margins.
pub const a4_width = 718

pub fn fits_a4(tab: BrowserTab, target: Str) -> Bool {
  tab.bounding_boxes(target).all(box => box.x >= 0.0 and box.x + box.width <= F64(a4_width))
}
