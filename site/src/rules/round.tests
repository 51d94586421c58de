import ./fixtures {
  apply_for_civil, civil_counts, civil_office, five_holders, holdings, two_frozen, who_is_awaited,
  with_id,
}
import ./office { Office }
import ./place { Place }

fn categories_held(office: Office) -> Text {
  office.candidates.map(it => it.held?.category else "-").join(" ")
}

test "only the places that are taken convert, in staff's order" {
  var office = civil_office(["", ""])
  expect civil_counts(office.next_round().counts) == [2, 1, 2]
  office.set_conversion_order(["SC", "ST"])
  office.run_round()
  expect categories_held(office) == "Open Open" and civil_counts(office.college.counts) == [2, 2, 1]
  expect civil_counts(civil_office([""]).next_round().counts) == [1, 2, 2]
  expect civil_counts(civil_office([]).next_round().counts) == [1, 2, 2]
}

test "a place that stayed reserved can be filled or converted in a later round" {
  var office = civil_office(["", ""])
  office.run_round()
  apply_for_civil(edit office, ["", "", "", "SC"])
  office.run_round()
  expect categories_held(office) == "Open Open Open Open - SC"
  expect civil_counts(office.college.counts) == [4, 0, 1]
}

test "a later category converts once an earlier one has run out, if staff chose it" {
  var office = civil_office(["", "", "", ""])
  var only_st = copy office
  office.run_round()
  expect categories_held(office) == "Open Open Open Open"
  expect civil_counts(office.college.counts) == [4, 0, 1]

  only_st.set_conversion_depth(1)
  only_st.run_round()
  expect categories_held(only_st) == "Open Open Open -"
  expect civil_counts(only_st.college.counts) == [3, 0, 2]
}

test "a reserved candidate still gets Open, and a converted place stays open once it's given up" {
  var office = civil_office(["", "SC", ""])
  office.run_round()
  expect categories_held(office) == "Open Open Open"
  expect civil_counts(office.college.counts) == [3, 0, 2]

  office.decide(3, :withdraw)
  office.run_round()
  expect categories_held(office) == "Open Open -"
  expect civil_counts(office.college.counts) == [3, 0, 2]
}

test "the best rank who has frozen moves into a place that's given up, and the next one later" {
  var office = two_frozen()
  office.run_round()
  expect holdings(office) == "B CSE (Open), C CSE (ST), D ME (Open), E CSE (SC), F ME (SC)"
  expect with_id(office, 2).decision == :freeze and who_is_awaited(office) == "F 2"

  office.decide(2, :withdraw)
  office.run_round()
  expect holdings(office) == "C CSE (Open), D ME (Open), E CSE (SC), F ME (SC)"
  expect with_id(office, 3).decision == :freeze
}

test "those who have frozen move into open places that are added" {
  var office = five_holders()
  for id in [2, 3] { office.decide(id, :freeze) }
  office.set_count(Place.open_in("CSE"), 3)
  office.run_round()
  expect holdings(office)
    == "A CSE (Open), B CSE (Open), C CSE (Open), D ME (Open), E CSE (SC), F ME (SC)"
}

test "someone who has frozen moves to Open in their own branch, and never to another" {
  (leaver, expected) = each(
    (2, "A CSE (Open), C CSE (ST), D ME (Open), E ME (SC), F CSE (SC)"),
    (4, "A CSE (Open), B CSE (SC), C CSE (ST), E ME (Open), F ME (SC)"),
  )
  var office = five_holders()
  office.decide(5, :freeze)
  office.decide(leaver, :withdraw)
  office.run_round()
  expect holdings(office) == expected
}

test "someone who has frozen moves into a place that converts" {
  var office = five_holders()
  office.decide(2, :freeze)
  office.decide(3, :withdraw)
  office.set_conversion_depth(1)
  office.run_round()
  expect holdings(office) == "A CSE (Open), B CSE (Open), D ME (Open), E CSE (SC), F ME (SC)"
  expect office.college.places_in("CSE").map(it => office.college.counts.get(it)) == [2, 1, 0]
}

test "someone who has frozen doesn't move into another reserved category" {
  var office = five_holders()
  office.update_candidate(with_id(office, 3), fixtures.application("C", 3, "SC ST", "CSE ME"))
  office.decide(3, :freeze)
  office.decide(2, :withdraw)
  office.run_round()
  expect holdings(office) == "A CSE (Open), C CSE (ST), D ME (Open), E CSE (SC), F ME (SC)"
}

test "a better rank who wants the open place isn't passed over for someone who has frozen" {
  var office = five_holders()
  office.decide(5, :freeze)
  office.decide(4, :withdraw)
  office.update_candidate(with_id(office, 4), fixtures.application("D", 9, "", "CSE ME"))
  office.add_candidate(fixtures.application("G", 4, "", "ME"))
  office.run_round()
  expect holdings(office) == "A CSE (Open), B CSE (SC), C CSE (ST), G ME (Open), E ME (SC)"
}

test "a better rank who floats in a reserved place gets Open before someone who has frozen" {
  var office = two_frozen()
  office.decide(2, :float)
  office.run_round()
  expect holdings(office) == "B CSE (Open), C CSE (ST), D ME (Open), E CSE (SC), F ME (SC)"
}
