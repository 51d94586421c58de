import random
import ./rules/fixtures { application, five_awaited, with_id }
import ./rules/seasons { random_change, random_season }

// What one window loses when it makes `mine`, and another that hasn't heard then makes `theirs`.
fn loss(mine: fn(edit Office), theirs: fn(edit Office)) -> Loss {
  var first = five_awaited(), second = five_awaited()
  mine(edit first)
  theirs(edit second)
  base = Save(five_awaited())
  base.followed_by(first, "first").lost_to(base.followed_by(second, "second"))
}

test "a reply that both windows recorded isn't lost" {
  expect loss((edit it) => it.decide(2, :freeze), (edit it) => it.decide(2, :freeze)) == Loss {}
  expect loss((edit it) => it.decide(2, :freeze), (edit it) => it.decide(2, :float))
    == Loss { replies: ["Rank 2, B: Frozen"] }
}

test "a lost edit names nobody, and a lost round names only those who had replied" {
  expect loss(
    (edit it) => it.add_candidate(application("G", 7, "", "ME")),
    (edit it) => it.decide(1, :freeze),
  ) == Loss { has_other_changes: true }

  // F gets a place in this round.
  expect loss(
    (edit it) => {
      it.decide(5, :withdraw)
      it.lapse([with_id(it, 4)])
      it.run_round()
    },
    (edit it) => it.decide(1, :freeze),
  ) == Loss { replies: ["Rank 4, D: Lapsed", "Rank 5, E: Withdrawn"], has_other_changes: true }
}

test "a save reads as a backup, and text with no lineage or a damaged one reads as a save" {
  save = Save(Office()).followed_by(five_awaited(), "first")
  text = json.encode(save)
  expect read_save(text) == save and read_office(text) == five_awaited()
  expect read_save(each(json.encode(five_awaited()), text.replace(`"rest":1`, `"rest":[]`)))
    == Save(five_awaited())
}

test "whatever is changed, windows that take turns lose nothing, and a stale one is noticed" (
  seed: Int,
) {
  var rng = random.new(seed)
  var saves: List<Save> = [Save(Office())]
  for office in random_season(seed) {
    saves.push(saves[saves.size - 1].followed_by(office, ["a", "b"][rng.below(2)]))
  }

  at = rng.below(saves.size)
  (earlier, later) = (saves[at], saves[rng.between(at, saves.size - 1)])
  expect later.is_built_on(earlier) and earlier.lost_to(later) == Loss {}

  var changed = copy earlier.office()
  random_change(edit changed, edit rng) catch _ { return }
  lost = later.lost_to(earlier.followed_by(changed, "stale"))
  before = statuses_by_id(earlier.office().candidates)
  after = statuses_by_id(changed.candidates)
  for it in later.office().candidates {
    status = Status.of(it)
    is_named = lost.replies.any(line => line.starts_with("Rank {it.rank},"))
    if after.get(it.id) == status { expect not is_named }
    if status is not :awaited | :waiting
        and before.get(it.id) != status
        and after.get(it.id) != status {
      expect is_named
    }
  }

  if later.office().rounds != earlier.office().rounds and later.office().rounds != changed.rounds {
    expect lost.has_other_changes
  }
}
