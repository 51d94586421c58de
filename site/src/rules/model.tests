// Compares whole seasons with the textbook algorithm, which shares no code with the real one. It
// takes one application at a time, and converts one place at a time in the order that staff gave.
import ./candidate { Candidate }
import ./office { Office }
import ./place { Counts, Place }
import ./seasons { all_places, branches, random_season }

pub fn options_of(candidate: Candidate) -> List<Place> {
  var options = List<Place>()
  if candidate.decision == :freeze and candidate.held is some(held) { options.push(held) }
  if candidate.decision != :float { return options }
  for branch in candidate.choices {
    options.push(Place { branch, category: "Open" })
    for category in candidate.categories { options.push(Place { branch, category }) }
  }

  options
}

fn textbook_matching(candidates: [Candidate], counts: Counts) -> List<Place?> {
  everyone = List.filled_by(candidates.size, who => who)
  var options = candidates.map(options_of)
  var places: List<Place?> = candidates.map(_ => none)
  while everyone.last_where(who => places[who] is none and not options[who].is_empty())
      is some(next) {
    place = options[next].remove(0)
    places[next] = place
    rivals = everyone.filter(who => places[who] == place)
    weakest = rivals.max_by(who => (candidates[who].held != place, candidates[who].rank))
    if rivals.size > counts.get(place) and weakest is some(refused) { places[refused] = none }
  }

  places
}

fn textbook_round(office: Office, edit counts: Counts) -> List<Place?> {
  order = office.college.conversion_order[..office.college.conversion_depth]
  convertible = order.flat_map(category => branches.map(branch => Place { branch, category }))
  loop {
    places = textbook_matching(office.candidates, counts)
    unfilled = convertible.first_where(it => places.count(place => place == it) < counts.get(it))
      else return places
    counts.set(unfilled, counts.get(unfilled) - 1)
    counts.add_one(Place { ..unfilled, category: "Open" })
  }
}

test "every round of a season agrees with the textbook" (seed: Int) {
  season = random_season(seed)
  for at in 1..season.size {
    (before, after) = (season[at - 1], season[at])
    if after.rounds.size <= before.rounds.size { continue }
    var counts = copy before.college.counts
    expected = textbook_round(before, edit counts)
    expect after.candidates.map(candidate => candidate.held) == expected
    expect all_places.all(place => after.college.counts.get(place) == counts.get(place))
  }
}
