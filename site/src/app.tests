import test_tabs { css, open_tab }
import ./helpers { figures, open_with, paste_sheet, seat_map, sheet_field }
import ./rules/fixtures { small_after_round_2 }

with test_tabs

test "a first visit shows all of the sample college's places" {
  tab = open_tab("/")
  expect tab.count(css(".group .tile")) == 100
}

test "a newcomer reads the rules, sets up a college and runs a round" {
  tab = open_tab("/")
  for control in ["Read the rules", "Close", "Start your own", "Replace"] { tab.click(control) }
  expect tab.is_visible("Add some places first.") and not tab.is_visible("Start your own")

  tab.click("0 places so far")
  for (field, text) in [
    ("Branch code", "IT"),
    ("Category code", "SC"),
    ("Places in IT (Open)", "1"),
    ("Places in IT (SC)", "1"),
  ] {
    tab.type(field, text)
    tab.press("enter")
  }

  for control in ["Rounds", "0 candidates so far"] { tab.click(control) }
  paste_sheet(tab, "Rank,Categories,Choices\n3,SC,IT\n2,,IT\n1,SC,IT")
  for control in ["Add 3 candidates", "Rounds", "Run round 1"] { tab.click(control) }
  expect seat_map(tab) == "IT Open 1 SC 3" and figures(tab) == ["2 of 2", "2", "0", "1", "0"]
}

test "the README's first season runs as it's shown" {
  tab = open_tab("/")
  for control in ["File", "Start an empty college", "Replace", "Places"] { tab.click(control) }
  for (field, text) in [
    ("Branch code", "CSE"),
    ("Branch code", "ME"),
    ("Category code", "SC"),
    ("Places in CSE (Open)", "1"),
    ("Places in CSE (SC)", "1"),
    ("Places in ME (Open)", "1"),
  ] {
    tab.type(field, text)
    tab.press("enter")
  }

  tab.click("Candidates")
  paste_sheet(
    tab,
    "Rank,Name,Categories,Choices\n1,Asha,,CSE ME\n2,Bala,,CSE ME\n3,Charu,SC,CSE ME\n4,Dev,,CSE ME",
  )
  for control in ["Add 4 candidates", "Rounds", "Run round 1"] { tab.click(control) }
  expect seat_map(tab) == "CSE Open 1 SC 3 ME Open 2"

  paste_sheet(tab, "Rank,Name,Reply\n1,Asha,Withdraw\n2,Bala,Float\n3,Charu,Freeze")
  for control in ["Record 3 replies", "Run round 2"] { tab.click(control) }
  expect seat_map(tab) == "CSE Open 2 SC 3 ME Open 4"
}

test "every screen and report fits a phone" {
  set_time_limit(120s)
  tab = open_tab("/")
  tab.resize(360, 800)
  for control in [
    "Run round 2", "List and replies", "Closing ranks", "Who moved", "Candidates", "Places",
  ] {
    tab.click(control)
    expect not tab.overflows_horizontally(css("html"))
  }
}

test "clicking and typing at random breaks nothing" {
  set_time_limit(120s)
  tab = open_with(small_after_round_2(), "/?screen={each("rounds", "candidates", "places")}")
  tab.run_random_steps(60)
}

test "clicking and typing at random breaks nothing when storage is full" {
  set_time_limit(120s)
  tab = open_with(small_after_round_2(), "/?screen=candidates")
  tab.set_storage_full(true)
  tab.run_random_steps(100)
}

test "a round with over a thousand candidates fills every place, and is there after a reload" {
  set_time_limit(120s)
  tab = open_tab("/?screen=candidates")
  tab.click("Make some up")
  tab.type("How many, up to 1,000", "1000")
  for control in ["Make them up", "Rounds", "Run round 2"] { tab.click(control) }
  tab.reload()

  // Of the 1,140, 11 have withdrawn and 100 have places.
  expect (figures(tab)[0], figures(tab)[3]) == ("100 of 100", "1029")
}

test "whatever is being typed, Back and a reload ask before it's lost" {
  set_time_limit(120s)
  (link, opener, field) = each(
    ("Candidates", "Add candidate", "Rank"),
    ("Candidates", "Edit Asha", "Name (optional)"),
    ("Candidates", "Import", sheet_field),
    ("Places", "", "Places in ME (Open)"),
    ("Places", "", "Name of ME"),
    ("Places", "", "Branch code"),
    ("Places", "", "Branch name"),
    ("Places", "", "Category code"),
  )
  tab = open_with(small_after_round_2())
  tab.click(link)
  if opener != "" { tab.click(opener) }

  // Nothing has been typed yet.
  tab.reload()
  expect tab.browser_messages().is_empty()

  for control in ["Rounds", link] { tab.click(control) }
  if opener != "" { tab.click(opener) }
  tab.type(field, "9")
  tab.back()
  expect tab.browser_messages() == ["Leave without saving?"] and tab.value(field) == "9"
  tab.reload()
  expect tab.browser_messages().last() == "Leave site?"
}
