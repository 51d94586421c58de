import test_tabs { css, role, wait }
import ../helpers { figures, open_with, seat_map }
import ../rules/fixtures { small_after_round_1, small_after_round_2, small_office }

with test_tabs

test "the first round's tiles show who got each place" {
  tab = open_with(small_after_round_1())
  expect seat_map(tab) == "CSE Open 10 20 SC 50 ST ME Open 30 SC 60"
  expect tab.texts(css(".branch-title small")) == ["3 of 4 filled", "2 of 2 filled"]
  expect tab.count(css(".group .vacant")) == 1 and tab.count(css(".group .admitted")) == 0
  expect figures(tab) == ["5 of 6", "5", "0", "2", "0"]
}

test "a later round picks out what changed" {
  tab = open_with(small_after_round_2())
  expect seat_map(tab) == "CSE Open +1 converted 20 30 40 SC 50 ME Open 60 SC"
  expect tab.texts(css(".group .admitted")) == ["40"]
  expect tab.texts(css(".group .upgraded:has(.mark.up)")) == ["30"]
  expect tab.texts(css(".group .tile:not(.awaited):has(.mark:not(.up))")) == ["60"]
  expect figures(tab) == ["5 of 6", "1", "1", "1", "1"]
}

test "many vacant places share one tile" {
  var office = small_office()
  office.set_count(Place.open_in("CSE"), 60)
  office.run_round()
  expect open_with(office).is_visible("54 vacant")
}

test "resting on a tile names its holder" {
  tab = open_with(small_after_round_1())
  tab.hover(css(".tile", text: "50"))
  wait(1s)
  expect tab.texts(role(:tooltip)) == ["Rank 50, Esha, CSE (SC)"]
}

test "the awaited are marked, and in an earlier round so are those who hadn't replied by the next" {
  var office = small_after_round_2()
  office.decide(2, :float)
  tab = open_with(office)
  marked = css(".group .awaited:has(.mark:not(.up))")
  expect tab.texts(marked) == ["30", "40", "50"]
  tab.click("Round 1")
  expect tab.texts(marked) == ["20", "50", "30"]
}
