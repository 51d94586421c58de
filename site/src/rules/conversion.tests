const open = Place.open_in("CSE")
const sc = Place { branch: "CSE", category: "SC" }
const st = Place { branch: "CSE", category: "ST" }
const general = Applicant { options: [open], held: none }
const scheduled_caste = Applicant { options: [open, sc], held: none }

fn one_of_each() -> Counts {
  var counts = Counts()
  for place in [open, sc, st] { counts.set(place, 1) }
  counts
}

test "an unfilled place converts, and one that a low rank wants doesn't" {
  var counts = one_of_each()
  applicants = [general, general, general, scheduled_caste]
  expect match_and_convert(applicants, edit counts, [st, sc]) == [0, 0, 1, 1]
  expect (counts.get(open), counts.get(sc), counts.get(st)) == (2, 1, 0)
}

test "a place that's freed by one conversion converts in its turn" {
  var counts = one_of_each()
  expect match_and_convert([general, scheduled_caste, general], edit counts, [sc, st]) == [0, 0, 0]
  expect (counts.get(open), counts.get(sc), counts.get(st)) == (3, 0, 0)
}

test "a place that isn't convertible stays empty" {
  var counts = one_of_each()
  expect match_and_convert([general, general, general], edit counts, [st]) == [0, 0, 1]
  expect (counts.get(open), counts.get(sc), counts.get(st)) == (2, 1, 0)
}
