import json
import test_tabs { BrowserTab, css, open_tab }
import ./rules/office { Office }

// Opens the page in a browser that has this office saved.
pub fn open_with(office: Office, address: Str = "/", browser: Str = "tab") -> BrowserTab {
  tab = open_tab(address, browser: browser)
  tab.store(:unsent, "office", json.encode(office))
  tab.reload()
  tab
}

pub fn figures(tab: BrowserTab) -> List<Text> { tab.texts(css(".stats dd")) }

// The counts beside the next round, apart from those that are 0.
pub fn standings(tab: BrowserTab) -> Text {
  tab.texts(css(".next-round .badge")).filter(it => not it.starts_with("0 ")).join(", ")
}

// Each branch, with each of its categories and the ranks in that.
pub fn seat_map(tab: BrowserTab) -> Text {
  tab.texts(css(".branch h3, .group h4, .group button")).join(" ")
}

// The cells of one column of the table, counting from 1.
pub fn cells(tab: BrowserTab, column: Int) -> List<Text> {
  tab.texts(css("tbody tr > :nth-child({column})"))
}

pub fn last_download(tab: BrowserTab) -> Text {
  file = tab.downloads().last() else panic("nothing was downloaded")
  file.text()
}

// Portrait A4 is this many pixels wide, inside Chromium's margins.
pub const a4_width = 718

pub fn fits_a4(tab: BrowserTab, target: Str) -> Bool {
  tab.bounding_boxes(target).all(box => box.x >= 0.0 and box.x + box.width <= F64(a4_width))
}
