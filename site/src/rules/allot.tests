const computing = Place.open_in("CSE")
const computing_sc = Place { branch: "CSE", category: "SC" }
const civil = Place.open_in("CE")

fn ranked(
  rank: candidate.Rank,
  categories: List<Text> = [],
  held: Place? = none,
  decision: candidate.Decision = :float,
) -> Candidate {
  Candidate { id: rank, name: "", rank, categories, choices: ["CSE", "CE"], held, decision }
}

fn places_for(candidates: [Candidate]) -> List<Place?> {
  require is_merit_list(candidates)

  var counts = Counts()
  for place in [computing, computing_sc, civil] { counts.set(place, 1) }
  if not holdings_are_valid(candidates, counts) { panic("too many hold a place") }
  allot(candidates, edit counts, [], :keeps_branch).map(line => line.place)
}

test "a reserved candidate who gets in on merit leaves the reserved place for another" {
  expect places_for([ranked(1, ["SC"]), ranked(2), ranked(3), ranked(4, ["SC"])])
    == [computing, civil, none, computing_sc]
}

test "a withdrawal lets someone float up, and their place goes to the next in line" {
  expect places_for([
    ranked(1, held: computing, decision: :withdraw),
    ranked(2, held: civil),
    ranked(3),
  ]) == [none, computing, civil]
}

test "someone who has frozen stays put, and a lower rank gets the better place" {
  expect places_for([ranked(2, held: civil, decision: :freeze), ranked(3)]) == [civil, computing]
}

test "someone who floats moves to an open place in their branch, and frees the reserved one" {
  expect places_for([ranked(1, ["SC"], held: computing_sc), ranked(2), ranked(3, ["SC"])])
    == [computing, civil, computing_sc]
}
