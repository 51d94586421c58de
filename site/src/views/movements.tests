import test_tabs { css }
import ../helpers { open_with }
import ../rules/fixtures { civil_office, small_after_round_1, small_after_round_2 }

with test_tabs

test "a withdrawal starts one chain, and a converted place another" {
  tab = open_with(small_after_round_2())
  tab.click("Who moved")
  expect tab.texts(css(".converted")) == ["Converted to Open: 1 ST in CSE."]
  expect tab.count(css(".chain")) == 2
  expect tab.texts(css(".move b, .move small")).chunks(2).map(words => words.join(" ")) == [
    "Asha withdraws from CSE (Open)",
    "Charu ME (Open) → CSE (Open)",
    "Farid ME (SC) → ME (Open)",
    "Nobody takes ME (SC)",
    "Dev gets CSE (Open)",
  ]
}

test "a chain says when nobody takes the place that it frees" {
  var office = small_after_round_1()
  office.decide(6, :withdraw)
  office.run_round()
  tab = open_with(office)
  tab.click("Who moved")
  expect tab.texts(css(".move b")) == ["Farid", "Nobody"] and tab.is_visible("takes ME (SC)")
}

test "a chain doesn't say that nobody takes a place that was converted and given to someone" {
  var office = small_after_round_1()
  office.decide(6, :withdraw)
  office.set_conversion_order(["SC", "ST"])
  office.set_conversion_depth(1)
  office.run_round()
  tab = open_with(office)
  tab.click("Who moved")
  expect tab.texts(css(".move b, .move small")).chunks(2).map(words => words.join(" "))
    == ["Farid withdraws from ME (SC)", "ME (SC) converts to Open", "Dev gets ME (Open)"]
}

test "of the places that are given up, only those that converted are said to" {
  var office = civil_office(["", "ST", "ST", "SC", ""])
  office.set_conversion_depth(0)
  office.run_round()
  for id in [2, 3, 4] { office.decide(id, :withdraw) }
  office.set_conversion_depth(2)
  office.run_round()
  tab = open_with(office)
  tab.click("Who moved")
  expect tab.texts(css(".converted")) == ["Converted to Open: 1 ST in CE."]
  expect tab.texts(css(".left-over b, .left-over small")).chunks(2).map(words => words.join(" "))
    == ["CE (ST) converts to Open", "Nobody takes CE (ST)", "Nobody takes CE (SC)"]
}
