import test_tabs { css }
import ../helpers { a4_width, fits_a4, last_download, open_with }
import ../rules/fixtures { nine_reserved, one_place_each, small_after_round_2 }

with test_tabs

test "closing ranks, and how they moved since the round before" {
  tab = open_with(small_after_round_2())
  tab.click("Closing ranks")
  expect tab.texts(css(".cutoff strong")) == ["40", "50", "60"]
  expect tab.texts(css(".was")) == ["was 20", "was 30"]
  expect tab.texts(css(".detail"))
    == ["from 20", "from 50", "All converted to Open", "from 60", "1 vacant", "No places"]

  // Ranks 20 to 40, out of 70.
  bar = tab.attribute(css(".pin-first tr[aria-rowindex='2'] .cat-open i"), "style") else ""
  expect bar.contains("left: 28.6%") and bar.contains("width: 28.6%")
}

test "an earlier round's closing ranks, and their download" {
  tab = open_with(small_after_round_2())
  tab.click("Closing ranks")
  tab.click("Round 1")
  expect tab.texts(css(".cutoff strong")) == ["20", "50", "30", "60"]
  expect tab.is_visible("1 vacant") and tab.count(css(".was")) == 0
  tab.click("Download closing ranks")
  expect last_download(tab).lines()[1..4]
    == ["CSE,Open,2,2,10,20", "CSE,SC,1,1,50,50", "CSE,ST,1,0,,"]
}

test "a third round is compared with the second, and a download counts converted places" {
  var office = small_after_round_2()
  office.decide(2, :withdraw)
  office.set_conversion_depth(2)
  office.run_round()

  // Esha takes Bala's open place, and nobody wants the SC place that she leaves. Gita gets the one
  // that Farid left, now that it converts.
  tab = open_with(office)
  tab.click("Closing ranks")
  expect tab.texts(css(".was")) == ["was 40", "was 60"]
    and tab.texts(css(".detail"))[2] == "No places"
  tab.click("Download closing ranks")
  expect last_download(tab).lines()[1..3] == ["CSE,Open,3,3,30,50", "CSE,SC,1,0,,"]

  // Round 2 converted the ST place.
  for control in ["Round 2", "Download closing ranks"] { tab.click(control) }
  expect last_download(tab).lines()[1..4]
    == ["CSE,Open,3,3,20,40", "CSE,SC,1,1,50,50", "CSE,ST,0,0,,"]
}

test "the closing ranks of ten categories are all printed on portrait A4" {
  tab = open_with(one_place_each(["CSE"], nine_reserved, 10001))
  tab.resize(a4_width, 1040)
  tab.click("Closing ranks")
  tab.set_printing(true)
  expect tab.texts(css(".cutoff strong")) == List.filled_by(10, at => "{10001 + at}")
  expect tab.texts(css("thead th")).last() == "ST-PwD"
  expect fits_a4(tab, css("th, td, .cutoff strong")) and not tab.overflows_horizontally(css("html"))

  // No bar runs into the next column.
  bars = tab.bounding_boxes(css(".track"))
  expect bars[0].x + bars[0].width < bars[1].x
}
