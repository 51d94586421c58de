const computing = Place.open_in("CSE")
const civil = Place.open_in("CE")

fn one_of_each() -> Counts {
  var counts = Counts()
  counts.set(computing, 1)
  counts.set(civil, 1)
  counts
}

test "places go by rank, and the last applicant gets none" {
  keen = Applicant { options: [computing, civil], held: none }
  expect match_applicants([keen, keen, keen], one_of_each()) == [0, 1, 2]
}

test "a holder who can't move up takes their place back from a better rank" {
  applicants = [
    Applicant { options: [computing], held: none },
    Applicant { options: [civil], held: none },
    Applicant { options: [computing, civil], held: civil },
  ]
  expect match_applicants(applicants, one_of_each()) == [0, 1, 1]
}

test "two holders swap, unless that would pass over a better rank" {
  first = Applicant { options: [computing, civil], held: civil }
  second = Applicant { options: [civil, computing], held: computing }
  expect match_applicants([first, second], one_of_each()) == [0, 0]

  latecomer = Applicant { options: [civil], held: none }
  expect match_applicants([latecomer, first, second], one_of_each()) == [1, 1, 1]
}

expect match_applicants([], one_of_each()).is_empty()
