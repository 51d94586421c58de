import random
import ./candidate { FreezeRule }
import ./fixtures { after_first_round, after_second_round, civil_counts, with_id }
import ./place { Counts, Place }
import ./promises { Allotment }
import ./seasons { random_change, random_season }
import ./model

test "whatever staff do, what's saved can be read back" (seed: Int) {
  for office in random_season(seed) { expect read_office(json.encode(office)) == office }
}

// The first release wrote this. It has a withdrawal, a freeze, a conversion, a late entrant and an
// exchange of places. Don't write it afresh, since it stands for what offices have already saved.
const first_release: [u8] = embed "first_release.json"

test "a backup from the first release still opens" {
  office = read_office(first_release.utf8_lossy()) else panic("it was refused")
  expect office.rounds.size == 3
  expect office.candidates.map(it => it.held?.branch else "-").join(" ")
    == "- CSE ME CSE CSE CSE ME -"
}

test "a backup whose round converted places that nobody took opens with its counts as they were" {
  office = fixtures.converted_everything()
  expect civil_counts(office.college.counts) == [5, 0, 0]
  expect office.rounds.map(round => civil_counts(round.counts)) == [[5, 0, 0]]
}

test "a backup from when silence counted as floating opens with the same round" {
  office = read_office(fixtures.before_awaiting.utf8_lossy()) else panic("it was refused")
  expect office.rounds.map(it => (it.college, it.counts, it.list))
    == fixtures.three_offers().rounds.map(it => (it.college, it.counts, it.list))
  expect office.candidates.all(it => it.awaited_since is none)
}

test "a backup from when the frozen never moved opens with everyone in the same place" {
  office = read_office(fixtures.before_moving_frozen.utf8_lossy()) else panic("it was refused")
  expect fixtures.holdings(office) == "B CSE (SC), C CSE (ST), D CSE (Open), E ME (Open), F ME (SC)"
  expect read_office(json.encode(office)) == office
}

test "an old round keeps its counts under a new one, unless it's taken back and run again" {
  var office = fixtures.converted_everything()
  fixtures.apply_for_civil(edit office, [""])
  office.run_round()
  expect read_office(json.encode(office)) == office
  expect office.rounds.map(round => civil_counts(round.counts)) == [[5, 0, 0], [5, 0, 0]]

  for at in [1, 0] { office.take_back_round(copy office.rounds[at]) }
  office.run_round()
  expect civil_counts(office.college.counts) == [2, 1, 2]
}

test "a season reads back though each of its rounds would differ under the other's rule" {
  var office = fixtures.converted_everything()
  office.set_count(Place { branch: "CE", category: "SC" }, 3)
  fixtures.apply_for_civil(edit office, ["", "", "", ""])
  office.run_round()
  expect office.rounds.map(round => civil_counts(round.counts)) == [[5, 0, 0], [6, 0, 2]]
  expect read_office(json.encode(office)) == office
}

// A backup's fields without its rules, so that a test can edit it as anyone could.
data Forgery is json.Json {
  college: College,
  candidates: List<Candidate>,
  rounds: List<ForgedRound>,
  next_id: Int,
}

data ForgedRound is json.Json {
  college: College,
  counts: Counts,
  list: List<Allotment>,
  freeze_rule: FreezeRule?,
}

fn Forgery.new(office: Office) -> Forgery {
  untouched = json.try_decode<Forgery>(json.encode(office)) else panic("the format has changed")
  if untouched.is_refused() { panic("it's refused before it has been edited") }
  untouched
}

fn Forgery.is_refused(self) -> Bool { read_office(json.encode(self)) is none }

const computing = Place.open_in("CSE")
const computing_sc = Place { branch: "CSE", category: "SC" }
const computing_st = Place { branch: "CSE", category: "ST" }

// The backup that a release in which the frozen never moved would write after the next round. It's
// worked out by the textbook.
fn Forgery.after_old_round(office: Office) -> Forgery {
  places = model.textbook_round(office, :keeps_place)
  counts = model.textbook_counts(office, places)
  list = List.filled_by(places.size, who => Allotment {
    candidate: office.candidates[who],
    place: places[who],
  })

  var file = Forgery(office)
  file.rounds.push(ForgedRound { college: office.college, counts, list, freeze_rule: none })
  file.college.counts = counts
  file.candidates = list.map(line => after_round(line, file.rounds.size))
  file
}

// A random season whose last round was run by that release.
pub fn old_season(seed: Int) -> Office {
  season = random_season(seed)
  read_office(json.encode(Forgery.after_old_round(season[season.size - 2])))
    else panic("it was refused")
}

test "any season opens unchanged if the frozen didn't move in its last round" (seed: Int) {
  season = random_season(seed)
  file = Forgery.after_old_round(season[season.size - 2])
  var office = read_office(json.encode(file)) else panic("it was refused")
  expect office.candidates == file.candidates
  expect office.rounds.map(it => it.list) == file.rounds.map(it => it.list)

  var carried_on = copy office
  carried_on.run_round()
  expect read_office(json.encode(carried_on)) == carried_on

  office.take_back_round(copy office.rounds[office.rounds.size - 1])
  office.run_round()
  expect office == season.last()
}

test "a round is refused if its frozen holders follow the other rule than it says" {
  var unmoved = Forgery.after_old_round(fixtures.two_frozen())
  expect not unmoved.is_refused()
  unmoved.rounds[1].freeze_rule = :keeps_branch
  expect unmoved.is_refused()

  var office = fixtures.two_frozen()
  office.run_round()
  var moved = Forgery(office)
  moved.rounds[1].freeze_rule = none
  expect moved.is_refused()
}

test "a round that turns 6 places into 33 is refused" {
  var file = Forgery(after_first_round())
  file.rounds[0].counts.set(computing_st, 28)
  file.college.counts = file.rounds[0].counts
  expect file.is_refused()
}

test "a round that leaves a wanted place empty is refused" {
  var file = Forgery(after_first_round())
  file.rounds[0].list[5].place = none
  file.candidates[5].held = none
  expect file.is_refused()
}

test "a round that gives a better rank the reserved place, and a lower one Open, is refused" {
  var office = fixtures.small_office()
  for id in [3, 4] { office.remove_candidate(with_id(office, id)) }
  office.run_round()
  var file = Forgery(office)
  for (at, place) in [(1, computing_sc), (2, computing)] {
    file.rounds[0].list[at].place = place
    file.candidates[at].held = place
  }

  expect file.is_refused()
}

test "a round that converts too little or too much is refused" {
  var file = Forgery(after_second_round())
  (at, depth) = each((0, 1), (1, 0))
  file.rounds[at].college.conversion_depth = Size(depth)
  expect file.is_refused()
}

test "a round whose counts follow neither rule of conversion is refused" {
  var file = Forgery(fixtures.converted_everything())
  (st, sc) = (each(0..=2), each(0..=2))
  for (category, count) in [("Open", 5 - st - sc), ("ST", st), ("SC", sc)] {
    file.rounds[0].counts.set(Place { branch: "CE", category }, Size(count))
  }

  expect file.is_refused() == ((st, sc) != (0, 0) and (st, sc) != (1, 2))
}

test "any season opens if its last round converted everything, and can be carried on" (seed: Int) {
  var file = Forgery(random_season(seed).last() else panic("a season is never empty"))
  edit last = file.rounds[file.rounds.size - 1]
  for place in last.college.convertible() {
    unfilled = last.counts.get(place) - last.list.count(line => line.place == place)
    open = Place.open_in(place.branch)
    last.counts.set(place, last.counts.get(place) - unfilled)
    last.counts.set(open, last.counts.get(open) + unfilled)
  }

  file.college.counts = last.counts
  var office = read_office(json.encode(file)) else panic("it was refused")
  expect json.encode(office) == json.encode(file)

  var rng = random.new(seed)
  for _ in 0..14 {
    random_change(edit office, edit rng) catch _ { continue }
  }

  office.run_round()
  expect read_office(json.encode(office)) == office
}

test "a round whose conversion would overflow is refused" {
  var file = Forgery(after_second_round())
  file.rounds[1].college.counts.set(computing_st, 1 << 56)
  expect file.is_refused()
}

test "someone can't hold less than the last round gave them, or more, or another place" {
  var file = Forgery(after_first_round())
  match each("less", "more", "another") {
    "less" => file.candidates[0].held = none
    "more" => file.candidates[3].held = computing
    else => file.candidates[2].held = computing
  }

  file.college.counts.set(computing, 3)
  expect file.is_refused()
}

test "a round can't be left out, or repeated" {
  var file = Forgery(after_second_round())
  kept: List<Int> = each([], [0], [1], [0, 0, 1])
  file.rounds = kept.map(at => file.rounds[at])
  expect file.is_refused()
}

test "someone who has no place can't have frozen" {
  var file = Forgery(after_first_round())
  file.candidates[3].decision = :freeze
  expect file.is_refused()
}

test "someone can be awaited only while they float in a place, and since the round that placed them" {
  var file = Forgery(after_second_round())
  (at, since) = each((0, 1), (5, 1), (1, 0), (1, 2), (3, 1), (3, 3))
  file.candidates[at].awaited_since = since
  expect file.is_refused()
}

test "someone who wasn't awaited can't have lapsed" {
  var file = Forgery(each(fixtures.small_office(), after_second_round()))
  file.candidates[each(0, 5)].decision = :lapse
  expect file.is_refused()
}

test "places can't be hidden in a branch or a category that the college doesn't have" {
  var file = Forgery(after_first_round())
  hidden = each(Place.open_in("EE"), Place { branch: "CSE", category: "OBC" })
  if each(true, false) {
    file.college.counts.set(hidden, 27)
  } else {
    file.rounds[0].college.counts.set(hidden, 27)
    file.rounds[0].counts.set(hidden, 27)
  }

  expect file.is_refused()
}

test "a candidate's categories have to be the college's, once each and in its order" {
  var file = Forgery(after_first_round())
  file.candidates[3].categories = each(["OBC"], ["SC", "SC"], ["ST", "SC"])
  expect file.is_refused()
}

test "a college can't repeat a code, or leave one out of its conversion order" {
  var file = Forgery(after_first_round())
  match each("branch", "category", "order") {
    "branch" => file.college.branches.push(file.college.branches[0])
    "category" => {
      file.college.reserved.push("Open")
      file.college.conversion_order.push("Open")
    }
    else => file.college.conversion_order.truncate(1)
  }

  expect file.is_refused()
}

test "a backup with as many places as can be counted isn't made unreadable by adding one" {
  var file = Forgery(after_first_round())
  file.college.counts.set(computing_st, (1 << 56) - 5)
  var office = read_office(json.encode(file)) else panic("it was refused")
  expect office.set_count(computing, 3) fails _
  expect read_office(json.encode(office)) == office
}

test "what's saved can be read back even if a backup's numbers were at their limits" (seed: Int) {
  var file = Forgery(random_season(seed).last() else panic("a season is never empty"))
  place = file.college.counts.places().first() else return
  if each("places", "ids") == "places" {
    others = file.college.counts.total() - file.college.counts.get(place)
    file.college.counts.set(place, Size((1 << 56) - others))
  } else {
    file.next_id = Int.max_value() - 1
  }

  var office = read_office(json.encode(file)) else panic("it was refused")
  var rng = random.new(seed)
  for step in 1..=20 {
    if step % 10 == 0 { office.run_round() }
    random_change(edit office, edit rng) catch _ { continue }
    expect read_office(json.encode(office)) == office
  }
}
