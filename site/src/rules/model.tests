// Compares whole seasons with the textbook algorithm, which shares no code with the real one. It
// takes one application at a time, and converts one place at a time in the order that staff gave.
import ./candidate { Candidate, FreezeRule }
import ./office { Office }
import ./place { Counts, Place }
import ./seasons { all_places, branches, random_season }

pub fn options_of(candidate: Candidate, rule: FreezeRule) -> List<Place> {
  var options = List<Place>()
  if candidate.decision == :freeze and candidate.held is some(held) {
    if rule == :keeps_branch and held.category != "Open" {
      options.push(Place { ..held, category: "Open" })
    }

    options.push(held)
  }

  if candidate.decision != :float { return options }
  for branch in candidate.choices {
    options.push(Place { branch, category: "Open" })
    for category in candidate.categories { options.push(Place { branch, category }) }
  }

  options
}

fn textbook_matching(candidates: [Candidate], counts: Counts, rule: FreezeRule) -> List<Place?> {
  everyone = List.filled_by(candidates.size, who => who)
  var options = candidates.map(it => options_of(it, rule))
  var places: List<Place?> = candidates.map(_ => none)
  while everyone.last_where(who => places[who] is none and not options[who].is_empty())
      is some(next) {
    place = options[next].remove(0)
    places[next] = place
    rivals = everyone.filter(who => places[who] == place)
    weakest = rivals.max_by(who => (candidates[who].held != place, candidates[who].rank))
    if rivals.size > counts.get(place) and weakest is some(refused) { places[refused] = none }
  }

  places
}

// Everyone is placed as if every unfilled place converted.
pub fn textbook_round(office: Office, rule: FreezeRule) -> List<Place?> {
  var counts = copy office.college.counts
  order = office.college.conversion_order[..office.college.conversion_depth]
  convertible = order.flat_map(category => branches.map(branch => Place { branch, category }))
  loop {
    places = textbook_matching(office.candidates, counts, rule)
    unfilled = convertible.first_where(it => places.count(place => place == it) < counts.get(it))
      else return places
    counts.set(unfilled, counts.get(unfilled) - 1)
    counts.add_one(Place { ..unfilled, category: "Open" })
  }
}

// Each open holder that a branch has no room for takes the first unfilled place in staff's order.
pub fn textbook_counts(office: Office, places: [Place?]) -> Counts {
  order = office.college.conversion_order[..office.college.conversion_depth]
  var counts = copy office.college.counts
  for branch in branches {
    open = Place { branch, category: "Open" }
    while counts.get(open) < places.count(place => place == open) {
      unfilled = order
          .map(category => Place { branch, category })
          .first_where(it => places.count(place => place == it) < counts.get(it))
        else panic("an open holder has no place")
      counts.set(unfilled, counts.get(unfilled) - 1)
      counts.add_one(open)
    }
  }

  counts
}

test "every round of a season agrees with the textbook" (seed: Int) {
  season = random_season(seed)
  for at in 1..season.size {
    (before, after) = (season[at - 1], season[at])
    if after.rounds.size <= before.rounds.size { continue }
    expected = textbook_round(before, :keeps_branch)
    counts = textbook_counts(before, expected)
    expect after.candidates.map(candidate => candidate.held) == expected
    expect all_places.all(place => after.college.counts.get(place) == counts.get(place))
  }
}

// Counts back through the rounds, to the last that they entered with no place.
fn round_that_placed(office: Office, id: Int) -> Int? {
  office.rounds
    .find_last_where(round => round.line_of(id)?.candidate.held is none)
    .map(at => Int(at) + 1)
}

test "each wait dates from the round that placed them, and only the awaited ever lapse" (
  seed: Int,
) {
  season = random_season(seed)
  for at in 1..season.size {
    (before, after) = (season[at - 1], season[at])
    if after.rounds.size < before.rounds.size { continue }
    for now in after.candidates {
      was = before.candidate(now.id)
      is_newly_placed = was?.held is none and now.held is not none
      if is_newly_placed or now.awaited_since is not none {
        expect now.awaited_since == round_that_placed(after, now.id)
        expect is_newly_placed or was?.awaited_since is not none
      }

      expect now.decision != :lapse or was?.decision == :lapse or was?.awaited_since is not none
    }
  }
}
