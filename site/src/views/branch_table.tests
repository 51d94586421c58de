import test_tabs { css }
import ../helpers { a4_width, fits_a4, open_with }
import ../rules/fixtures { one_place_each }
import ../rules/place { Place }

with test_tabs

test "however many categories there are, paper has each one's figures under its name, at full size" {
  set_time_limit(120s)
  (count, code, first_rank) =
    each((25, "LONGCODE".repeat(3), 1_000_000_001), (6, "C", 10_001), (5, "C", 10_001), (0, "C", 1))
  reserved = List.filled_by(count, at => "{code}{at}")
  branches: List<Text> = ["ME", "B{code}"]
  office = one_place_each(branches, reserved, first_rank)
  (screen, figure) = each(("Places", ".count small"), ("Closing ranks", ".cutoff strong"))
  tab = open_with(office)
  tab.resize(a4_width, 1040)
  tab.click(screen)
  tab.set_printing(true)
  expect fits_a4(tab, css("table, table *")) and not tab.overflows_horizontally(css("html"))
  expect tab.bounding_boxes(css(figure)).all(box => box.height >= 12.0)

  // Each table has some of the categories, and names every branch again.
  var tables = List<List<Text>>()
  for heading in tab.texts(css("thead th")) {
    if heading == "Branch" { tables.push([]) } else { tables[tables.size - 1].push(heading) }
  }

  expect tables.flatten() == office.college.categories()
  expect tab.texts(css("tbody tr > :first-child b")) == tables.flat_map(_ => branches)
  places = tables.flat_map(
    categories => branches.flat_map(branch => categories.map(category => Place {
      branch,
      category,
    }))
  )
  expect tab.texts(css(figure)) == places.map(place => if screen == "Places" {
    "1 held"
  } else {
    "{office.rounds[0].lines_at(place)[0].candidate.rank}"
  })
}

test "with more than a page of branches, paper has those that are on screen" {
  tab = open_with(one_place_each(List.filled_by(27, at => "B{at + 1}"), [], 1))
  for control in [each("Places", "Closing ranks"), "Next page"] { tab.click(control) }
  for is_printing in [false, true] {
    tab.set_printing(is_printing)
    expect tab.texts(css("tbody tr > :first-child b")) == ["B26", "B27"]
  }
}
