import test_tabs { BrowserTab, css, open_tab }
import ../helpers {
  cells, last_download, open_backup, open_with, reply_elsewhere, seat_map, status_counts,
}
import ../rules/fixtures { before_awaiting, three_offers }

with test_tabs

fn release(tab: BrowserTab, item: Str) {
  for control in ["Release places", item, "Release"] { tab.click(control) }
}

// B has floated, C has frozen, and A has been released.
fn with_one_lapse() -> BrowserTab {
  var office = three_offers()
  office.decide(2, :float)
  office.decide(3, :freeze)
  tab = open_with(office)
  for control in ["Release places", "1 awaited since round 1"] { tab.click(control) }
  expect tab.is_visible("Release 1 candidate?")
  tab.click("Release")
  tab
}

test "a released place goes to others in the next round, and those who replied keep theirs" {
  tab = with_one_lapse()
  expect status_counts(tab) == "1 frozen, 1 floating, 2 waiting, 1 lapsed"
  expect tab.is_visible("If run now: 1 newly placed, 1 upgraded, 0 converted and 0 left vacant.")
  for control in ["Run round 2", "List and replies"] { tab.click(control) }
  expect cells(tab, 7) == [
    "Lapsed from CSE (Open)",
    "Upgraded from ME (Open)",
    "Changed category from ME (SC)",
    "No place",
    "New place",
  ]
  expect tab.texts(css("tr:has(.silence) .link, .silence"))
    == ["A", "Lapsed", "E", "Awaited since round 2"]

  release(tab, "1 awaited since round 2 or earlier")
  for control in ["Run round 3", "Filter by Reply", "Lapsed"] { tab.click(control) }
  expect cells(tab, 3) == ["A", "E"] and cells(tab, 7) == ["Lapsed", "Lapsed from ME (SC)"]
  tab.reload()
  expect seat_map(tab) == "CSE Open 2 ME Open 3 SC"
}

test "no report says that someone who lapsed withdrew" {
  tab = with_one_lapse()
  expect tab.texts(css(".group .lapsed")) == ["1"] and tab.count(css(".group .withdrawn")) == 0
  tab.click("Rank 1, A, CSE (Open)")
  expect tab.texts(css(".standing .status, .standing [aria-pressed=true], .standing p")) == [
    "Lapsed",
    "Didn't reply, so loses this place in the next round, unless they float or freeze first.",
  ]

  for control in ["Close", "Run round 2", "List and replies", "Download whole list", "Who moved"] {
    tab.click(control)
  }

  expect last_download(tab).lines()[1] == "1,A,,,,Lapsed,CSE (Open)"
  expect tab.texts(css(".move.lapsed small")) == ["didn't reply, so loses CSE (Open)"]

  release(tab, "1 awaited since round 2 or earlier")
  for control in ["Run round 3", "Candidates"] { tab.click(control) }
  expect cells(tab, 6) == ["Lapsed", "Floating", "Frozen", "Waiting", "Lapsed"]
  tab.click("A")
  expect tab.texts(css(".standing p, summary")) == [
    "Didn't reply, so takes no part in later rounds, unless they ask to wait again.",
    "Round 3. Had lapsed for not replying, and took no part.",
    "Round 2. Didn't reply, so their place in CSE (Open) lapsed.",
    "Round 1. Got CSE (Open), their 1st choice.",
  ]
  tab.click("Wait")
  expect tab.is_visible("Competes for all of their choices in the next round.")
}

test "the round that staff choose decides who is released" {
  var office = three_offers()
  office.decide(1, :withdraw)
  office.run_round()
  (item, expected) =
    each(("2 awaited since round 1", "2 3"), ("3 awaited since round 2 or earlier", "2 3 5"))
  tab = open_with(office)
  release(tab, item)
  expect tab.texts(css(".group .lapsed")).join(" ") == expected
}

test "canceling a release changes nothing, and one Undo takes all of one back" {
  tab = open_with(three_offers())
  for control in ["Release places", "3 awaited since round 1", "Cancel"] { tab.click(control) }
  expect status_counts(tab) == "3 awaited, 2 waiting" and tab.is_disabled("Undo")
  release(tab, "3 awaited since round 1")
  expect status_counts(tab) == "2 waiting, 3 lapsed" and tab.is_visible("3 candidates have lapsed.")
  tab.click("Undo")
  expect status_counts(tab) == "3 awaited, 2 waiting" and tab.is_disabled("Undo")
}

test "someone whose Float another tab records while the question is open doesn't lapse" {
  first = open_with(three_offers())
  for control in ["Release places", "3 awaited since round 1"] { first.click(control) }
  reply_elsewhere(first, [("B", :float)], each(true, false))
  first.click("Release")
  expect status_counts(first) == "1 floating, 2 waiting, 2 lapsed"
  expect first.texts(css(".group .lapsed")) == ["1", "3"]
  expect first.is_visible(
    "2 candidates have lapsed. Left out 1 candidate whom another tab has changed."
  )
}

test "in a backup from before anyone was awaited, every holder has replied" {
  tab = open_tab("/")
  open_backup(tab, before_awaiting.utf8_lossy())
  tab.click("Replace")
  expect status_counts(tab) == "3 floating, 2 waiting" and tab.is_disabled("Release places")
  for control in ["Rank 1, A, CSE (Open)", "Withdraw", "Close", "Run round 2"] {
    tab.click(control)
  }

  expect tab.texts(css(".group .awaited")) == ["5"]
  tab.reload()
  expect seat_map(tab) == "CSE Open 2 ME Open 3 SC 5" and tab.texts(css(".group .awaited")) == ["5"]
}
