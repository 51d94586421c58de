import random
import ./fixtures { small_after_round_1, small_after_round_2, with_id }
import ./forgery { Forgery }
import ./place { Place }
import ./seasons { random_change, random_season, season_end }

const computing = Place.open_in("CSE")
const computing_sc = Place { branch: "CSE", category: "SC" }
const computing_st = Place { branch: "CSE", category: "ST" }

test "whatever staff do, what's saved can be read back" (seed: Int) {
  for office in random_season(seed) { expect read_office(json.encode(office)) == office }
}

test "a round that turns 6 places into 33 is refused" {
  var file = Forgery(small_after_round_1())
  file.rounds[0].counts.set(computing_st, 28)
  file.college.counts = file.rounds[0].counts
  expect file.is_refused()
}

test "a round that leaves a wanted place empty is refused" {
  var file = Forgery(small_after_round_1())
  file.rounds[0].list[5].place = none
  file.candidates[5].held = none
  expect file.is_refused()
}

test "a round that gives a better rank the reserved place, and a lower one Open, is refused" {
  var office = fixtures.small_office()
  for id in [3, 4] { office.remove_candidate(with_id(office, id)) }
  office.run_round()
  var file = Forgery(office)
  for (at, place) in [(1, computing_sc), (2, computing)] {
    file.rounds[0].list[at].place = place
    file.candidates[at].held = place
  }

  expect file.is_refused()
}

test "a round that converts too little or too much is refused" {
  var file = Forgery(small_after_round_2())
  (at, depth) = each((0, 1), (1, 0))
  file.rounds[at].college.conversion_depth = Size(depth)
  expect file.is_refused()
}

test "a round whose conversion would overflow is refused" {
  var file = Forgery(small_after_round_2())
  file.rounds[1].college.counts.set(computing_st, 1 << 56)
  expect file.is_refused()
}

test "someone can't hold less than the last round gave them, or more, or another place" {
  var file = Forgery(small_after_round_1())
  match each("less", "more", "another") {
    "less" => file.candidates[0].held = none
    "more" => file.candidates[3].held = computing
    else => file.candidates[2].held = computing
  }

  file.college.counts.set(computing, 3)
  expect file.is_refused()
}

test "a round can't be left out, or repeated" {
  var file = Forgery(small_after_round_2())
  kept: List<Int> = each([], [0], [1], [0, 0, 1])
  file.rounds = kept.map(at => file.rounds[at])
  expect file.is_refused()
}

test "someone who has no place can't have frozen" {
  var file = Forgery(small_after_round_1())
  file.candidates[3].decision = :freeze
  expect file.is_refused()
}

test "someone can be awaited only while they float in a place, and since the round that placed them" {
  var file = Forgery(small_after_round_2())
  (at, since) = each((0, 1), (5, 1), (1, 0), (1, 2), (3, 1), (3, 3))
  file.candidates[at].awaited_since = since
  expect file.is_refused()
}

test "someone who wasn't awaited can't have lapsed" {
  var file = Forgery(each(fixtures.small_office(), small_after_round_2()))
  file.candidates[each(0, 5)].decision = :lapse
  expect file.is_refused()
}

test "places can't be hidden in a branch or a category that the college doesn't have" {
  var file = Forgery(small_after_round_1())
  hidden = each(Place.open_in("EE"), Place { branch: "CSE", category: "OBC" })
  if each(true, false) {
    file.college.counts.set(hidden, 27)
  } else {
    file.rounds[0].college.counts.set(hidden, 27)
    file.rounds[0].counts.set(hidden, 27)
  }

  expect file.is_refused()
}

test "a candidate's categories have to be the college's, once each and in its order" {
  var file = Forgery(small_after_round_1())
  file.candidates[3].categories = each(["OBC"], ["SC", "SC"], ["ST", "SC"])
  expect file.is_refused()
}

test "a college can't repeat a code, or leave one out of its conversion order" {
  var file = Forgery(small_after_round_1())
  match each("branch", "category", "order") {
    "branch" => file.college.branches.push(file.college.branches[0])
    "category" => {
      file.college.reserved.push("Open")
      file.college.conversion_order.push("Open")
    }
    else => file.college.conversion_order.truncate(1)
  }

  expect file.is_refused()
}

test "a backup with as many places as can be counted isn't made unreadable by adding one" {
  var file = Forgery(small_after_round_1())
  file.college.counts.set(computing_st, (1 << 56) - 5)
  var office = file.opened()
  expect office.set_count(computing, 3) fails _
  expect read_office(json.encode(office)) == office
}

test "what's saved can be read back even if a backup's numbers were at their limits" (seed: Int) {
  var file = Forgery(season_end(seed))
  place = file.college.counts.places().first() else return
  if each("places", "ids") == "places" {
    others = file.college.counts.total() - file.college.counts.get(place)
    file.college.counts.set(place, Size((1 << 56) - others))
  } else {
    file.next_id = Int.max_value() - 1
  }

  var office = file.opened()
  var rng = random.new(seed)
  for step in 1..=20 {
    if step % 10 == 0 { office.run_round() }
    random_change(edit office, edit rng) catch _ { continue }
    expect read_office(json.encode(office)) == office
  }
}
