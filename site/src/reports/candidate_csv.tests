import ../rules/fixtures { application, small_office }

test "a download imports as it was, even with awkward names" {
  var office = small_office()
  office.add_candidate(application(each("", "=1+1", "Rao, \"K\"", "மீனா"), 99, "SC ST", "ME CSE"))
  var fresh = Office(office.college)
  expect add_from_csv(edit fresh, "\u{feff}" + candidates_csv(office.candidates)).is_empty()
  expect fresh.candidates == office.candidates
}

test "rows can be pasted from a spreadsheet, in any case and any order of columns" {
  var office = Office(small_office().college)
  pasted = "CHOICES\tRank\tCategories\nme > cse\t 9\tGeneral\n\t\t\ncse\t4\tst, sc\n"
  expect add_from_csv(edit office, pasted).is_empty()
  expect candidates_csv(office.candidates).lines()[1..] == ["4,,SC ST,CSE", "9,,,ME CSE"]
}

test "any text either adds candidates or is refused, without a panic" (text: Text) {
  var office = small_office()
  _ = add_from_csv(edit office, each("", "Rank,Name,Categories,Choices\n") + text)
  expect small_office().candidates.all(candidate => office.candidates.has(candidate))
}
