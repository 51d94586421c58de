// Compares whole seasons with the textbook algorithm, which shares no code with the real one. It
// takes one application at a time, and converts one place at a time in the order that staff gave.
import json
import random { Rng }
import ./backup
import ./candidate { Candidate, Decision, Rank }
import ./office { Application, Office }
import ./place { Counts, Place }

fn options_of(candidate: Candidate) -> List<Place> {
  var options = List<Place>()
  if candidate.decision == :freeze and candidate.held is some(held) { options.push(held) }
  if candidate.decision != :float { return options }
  for branch in candidate.choices {
    options.push(Place { branch, category: "Open" })
    for category in candidate.categories { options.push(Place { branch, category }) }
  }

  options
}

fn textbook_matching(candidates: [Candidate], counts: Counts) -> List<Place?> {
  everyone = List.filled_by(candidates.size, who => who)
  var options = candidates.map(options_of)
  var places: List<Place?> = candidates.map(_ => none)
  while everyone.last_where(who => places[who] is none and not options[who].is_empty())
      is some(next) {
    place = options[next].remove(0)
    places[next] = place
    rivals = everyone.filter(who => places[who] == place)
    weakest = rivals.max_by(who => (candidates[who].held != place, candidates[who].rank))
    if rivals.size > counts.get(place) and weakest is some(refused) { places[refused] = none }
  }

  places
}

fn textbook_round(office: Office, edit counts: Counts) -> List<Place?> {
  order = office.college.conversion_order[..office.college.conversion_depth]
  convertible = order.flat_map(category => branches.map(branch => Place { branch, category }))
  loop {
    places = textbook_matching(office.candidates, counts)
    unfilled = convertible.first_where(it => places.count(place => place == it) < counts.get(it))
      else return places
    counts.set(unfilled, counts.get(unfilled) - 1)
    counts.add_one(Place { ..unfilled, category: "Open" })
  }
}

const branches: List<Text> = ["A", "B", "C"]
const reserved: List<Text> = ["X", "Y", "Z"]

fn random_application(edit rng: Rng) -> Application {
  (category_count, choice_count) = (rng.below(3), rng.between(1, 3))
  Application {
    name: "",
    rank: Rank(rng.between(1, 60)),
    categories: rng.sample(reserved, Size(category_count)),
    choices: rng.sample(branches, Size(choice_count)),
  }
}

fn random_change(edit office: Office, places: [Place], edit rng: Rng) {
  id = rng.choice(office.candidates)?.id else 0
  match rng.below(12) {
    0..=3 => office.add_candidate(random_application(edit rng))
    4..=5 => office.decide(id, Decision.all[rng.below(3)])
    6 => office.update_candidate(id, random_application(edit rng))
    7 => office.remove_candidate(id)
    8 => office.set_conversion_order(rng.sample(reserved, 3))
    9 => office.set_conversion_depth(Size(rng.below(4)))
    else => office.set_count(places[rng.below(places.size)], Size(rng.below(3)))
  }
}

test "every round of a season agrees with the textbook" (seed: Int) {
  var office = Office(), rng = random.new(seed)
  for code in branches { office.add_branch(code, "") }
  for code in reserved { office.add_category(code) }
  places = branches.flat_map(branch => office.college.places_in(branch))
  for place in places { office.set_count(place, Size(rng.below(3))) }

  for changes in [40, 12, 12, 12] {
    // Some of these are refused, as a repeated rank is, and staff then carry on.
    for _ in 0..changes {
      random_change(edit office, places, edit rng) catch _ {}
    }

    var counts = copy office.college.counts
    expected = textbook_round(office, edit counts)
    office.run_round()
    expect office.candidates.map(candidate => candidate.held) == expected
    expect places.all(place => office.college.counts.get(place) == counts.get(place))
  }

  expect backup.read_office(json.encode(office)) == office
}
