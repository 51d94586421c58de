import ./fixtures { apply_for_civil, civil_counts, civil_office }
import ./office { Office }

fn categories_held(office: Office) -> Text {
  office.candidates.map(it => it.held?.category else "-").join(" ")
}

test "only the places that are taken convert, in staff's order" {
  var office = civil_office(["", ""])
  expect civil_counts(office.next_round().counts) == [2, 1, 2]
  office.set_conversion_order(["SC", "ST"])
  office.run_round()
  expect categories_held(office) == "Open Open" and civil_counts(office.college.counts) == [2, 2, 1]
  expect civil_counts(civil_office([""]).next_round().counts) == [1, 2, 2]
  expect civil_counts(civil_office([]).next_round().counts) == [1, 2, 2]
}

test "a place that stayed reserved can be filled or converted in a later round" {
  var office = civil_office(["", ""])
  office.run_round()
  apply_for_civil(edit office, ["", "", "", "SC"])
  office.run_round()
  expect categories_held(office) == "Open Open Open Open - SC"
  expect civil_counts(office.college.counts) == [4, 0, 1]
}

test "a later category converts once an earlier one has run out, if staff chose it" {
  var office = civil_office(["", "", "", ""])
  var only_st = copy office
  office.run_round()
  expect categories_held(office) == "Open Open Open Open"
  expect civil_counts(office.college.counts) == [4, 0, 1]

  only_st.set_conversion_depth(1)
  only_st.run_round()
  expect categories_held(only_st) == "Open Open Open -"
  expect civil_counts(only_st.college.counts) == [3, 0, 2]
}

test "a reserved candidate still gets Open, and a converted place stays open once it's given up" {
  var office = civil_office(["", "SC", ""])
  office.run_round()
  expect categories_held(office) == "Open Open Open"
  expect civil_counts(office.college.counts) == [3, 0, 2]

  office.decide(3, :withdraw)
  office.run_round()
  expect categories_held(office) == "Open Open -"
  expect civil_counts(office.college.counts) == [3, 0, 2]
}
