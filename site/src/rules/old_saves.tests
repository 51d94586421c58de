import json
import random
import ./backup { read_office }
import ./fixtures { civil_counts, opened }
import ./forgery { Forgery }
import ./place { Place }
import ./seasons { random_change, random_season, season_end }

test "a backup from the first version still opens" {
  office = opened(fixtures.first_version)
  expect office.rounds.size == 3
  expect office.candidates.map(it => it.held?.branch else "-").join(" ")
    == "- CSE ME CSE CSE CSE ME -"
}

test "a backup whose round converted places that nobody took opens with its counts as they were" {
  office = opened(fixtures.before_settling)
  expect civil_counts(office.college.counts) == [5, 0, 0]
  expect office.rounds.map(round => civil_counts(round.counts)) == [[5, 0, 0]]
}

test "a backup from when silence counted as floating opens with the same round" {
  office = opened(fixtures.before_awaiting)
  expect office.rounds.map(it => (it.college, it.counts, it.list))
    == fixtures.three_offers().rounds.map(it => (it.college, it.counts, it.list))
  expect office.candidates.all(it => it.awaited_since is none)
}

test "a backup from when the frozen never moved opens with everyone in the same place" {
  office = opened(fixtures.before_moving_frozen)
  expect fixtures.holdings(office) == "B CSE (SC), C CSE (ST), D CSE (Open), E ME (Open), F ME (SC)"
  expect read_office(json.encode(office)) == office
}

test "an old round keeps its counts under a new one, unless it's taken back and run again" {
  var office = opened(fixtures.before_settling)
  fixtures.apply_for_civil(edit office, [""])
  office.run_round()
  expect read_office(json.encode(office)) == office
  expect office.rounds.map(round => civil_counts(round.counts)) == [[5, 0, 0], [5, 0, 0]]

  for at in [1, 0] { office.take_back_round(copy office.rounds[at]) }
  office.run_round()
  expect civil_counts(office.college.counts) == [2, 1, 2]
}

test "a season reads back though each of its rounds would differ under the other's rule" {
  var office = opened(fixtures.before_settling)
  office.set_count(Place { branch: "CE", category: "SC" }, 3)
  fixtures.apply_for_civil(edit office, ["", "", "", ""])
  office.run_round()
  expect office.rounds.map(round => civil_counts(round.counts)) == [[5, 0, 0], [6, 0, 2]]
  expect read_office(json.encode(office)) == office
}

test "any season opens unchanged if the frozen didn't move in its last round" (seed: Int) {
  season = random_season(seed)
  file = Forgery.after_old_round(season[season.size - 2])
  var office = file.opened()
  expect office.candidates == file.candidates
  expect office.rounds.map(it => it.list) == file.rounds.map(it => it.list)

  var carried_on = copy office
  carried_on.run_round()
  expect read_office(json.encode(carried_on)) == carried_on

  office.take_back_round(copy office.rounds[office.rounds.size - 1])
  office.run_round()
  expect office == season.last()
}

test "a round is refused if its frozen holders follow the other rule than it says" {
  var unmoved = Forgery.after_old_round(fixtures.two_frozen())
  expect not unmoved.is_refused()
  unmoved.rounds[1].freeze_rule = :keeps_branch
  expect unmoved.is_refused()

  var office = fixtures.two_frozen()
  office.run_round()
  var moved = Forgery(office)
  moved.rounds[1].freeze_rule = none
  expect moved.is_refused()
}

test "a round whose counts follow neither rule of conversion is refused" {
  var file = Forgery(opened(fixtures.before_settling))
  (st, sc) = (each(0..=2), each(0..=2))
  for (category, count) in [("Open", 5 - st - sc), ("ST", st), ("SC", sc)] {
    file.rounds[0].counts.set(Place { branch: "CE", category }, Size(count))
  }

  expect file.is_refused() == ((st, sc) != (0, 0) and (st, sc) != (1, 2))
}

test "any season opens if its last round converted everything, and can be carried on" (seed: Int) {
  var file = Forgery(season_end(seed))
  edit last = file.rounds[file.rounds.size - 1]
  for place in last.college.convertible() {
    unfilled = last.counts.get(place) - last.list.count(line => line.place == place)
    open = Place.open_in(place.branch)
    last.counts.set(place, last.counts.get(place) - unfilled)
    last.counts.set(open, last.counts.get(open) + unfilled)
  }

  file.college.counts = last.counts
  var office = file.opened()
  expect json.encode(office) == json.encode(file)

  var rng = random.new(seed)
  for _ in 0..14 {
    random_change(edit office, edit rng) catch _ { continue }
  }

  office.run_round()
  expect read_office(json.encode(office)) == office
}
