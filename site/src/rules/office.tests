import ./fixtures {
  application, holdings, small_after_round_1, small_office, three_offers, who_is_awaited, with_id,
}
import ./seasons { all_places, season_end }

const first_list = "Asha CSE (Open), Bala CSE (Open), Charu ME (Open), Esha CSE (SC), Farid ME (SC)"

test "a withdrawal frees its place in the next round, and not before" {
  var office = small_after_round_1()
  office.decide(1, :withdraw)
  expect holdings(office) == first_list
  office.run_round()
  expect holdings(office)
    == "Bala CSE (Open), Charu CSE (Open), Dev ME (Open), Esha CSE (SC), Farid ME (SC)"
}

test "a late entrant with the best rank pushes nobody out, but is first in line" {
  var office = small_after_round_1()
  office.add_candidate(application("Hari", 1, "", "CSE"))
  office.run_round()
  expect holdings(office) == first_list
  office.decide(1, :withdraw)
  office.run_round()
  expect holdings(office) == first_list.replace("Asha", "Hari")
}

test "an application needs a rank of its own, and codes that the college has" {
  var office = small_office()
  (rank, categories, choices, expected) = each(
    (10, "", "CSE", "Rank 10 already belongs to Asha."),
    (11, "", "", "Choose at least one branch."),
    (11, "", "EE", "There's no branch called EE."),
    (11, "", "ME CSE ME", "ME is listed twice."),
    (11, "OBC", "ME", "There's no category called OBC."),
  )
  office.add_candidate(application("Hari", rank, categories, choices)) catch refusal {
    expect refusal.reason == expected
  }

  expect office == small_office()
}

test "a holder can be edited, but not out of their place" {
  var office = small_after_round_1()
  expect office.update_candidate(
    with_id(office, 5),
    application("Esha", 50, "", "CSE"),
  ) fails Refusal { reason: "Esha holds a place in CSE (SC), so SC has to stay." }

  expect office.update_candidate(
    with_id(office, 5),
    application("Esha", 50, "SC", "ME"),
  ) fails Refusal { reason: "Esha holds a place in CSE (SC), so CSE has to stay." }

  expect office.remove_candidate(with_id(office, 5)) fails Refusal { .. }
  office.update_candidate(with_id(office, 1), application("Asha", 99, "", "CSE"))
  office.run_round()
  expect holdings(office).ends_with("Farid ME (SC), Asha CSE (Open)")
}

test "only a place that's held can be frozen" {
  var office = small_after_round_1()
  expect office.decide(4, :freeze) fails Refusal { reason: "Dev has no place to freeze." }
}

test "taking back a round restores what it started from" {
  var office = small_after_round_1()
  office.decide(1, :withdraw)
  before = copy office
  office.run_round()
  office.decide(2, :freeze)
  office.take_back_round(copy office.rounds[1])
  expect office == before
}

test "a saved office reads back, unless it has been edited to break a promise" {
  saved = json.encode(small_after_round_1())
  expect json.try_decode<Office>(saved) == small_after_round_1()

  // Dev now qualifies for the SC places that lower ranks were given.
  forged = saved.replace(`"rank":40,"categories":[]`, `"rank":40,"categories":["SC"]`)
  expect json.try_decode<Office>(forged) is none
}

test "a count can't go below the places that are held" {
  var office = small_after_round_1()
  expect office.set_count(Place.open_in("CSE"), 1) fails Refusal {
    reason: "CSE (Open) can't go below the 2 places already held.",
  }

  office.set_count(Place.open_in("CSE"), 3)
  office.run_round()
  expect holdings(office).contains("Charu CSE (Open), Dev ME (Open)")
}

test "a branch or a category that has been removed can't be given places" {
  var office = small_office()
  each(office.remove_branch("ME"), office.remove_category("SC"))
  expect office.set_count(Place { branch: "ME", category: "SC" }, 9) fails Refusal {
    reason: "The college has no ME (SC).",
  }
}

test "a branch or a category can be removed only while nobody holds a place in it" {
  var office = small_after_round_1()
  expect office.remove_branch("ME") fails Refusal { .. }
  expect office.remove_category("SC") fails Refusal { .. }
  office.take_back_round(copy office.rounds[0])
  office.remove_branch("ME")
  office.remove_category("SC")
  expect office.candidates.all(it => it.categories.is_empty() and not it.choices.has("ME"))
  expect office.college.counts.total() == 3
}

test "removing a category that converts doesn't make the next one convert" {
  var office = small_office()
  office.set_conversion_depth(1)
  office.remove_category("ST")
  expect office.college.converting().is_empty() and office.college.conversion_order == ["SC"]
}

test "a converted place stays open in later rounds" {
  var office = small_office()
  office.set_conversion_depth(1)
  office.run_round()
  office.set_conversion_depth(0)
  office.add_candidate(application("Hari", 1, "ST", "CSE"))
  office.run_round()
  expect holdings(office).starts_with("Asha CSE (Open), Bala CSE (Open), Charu CSE (Open)")
}

test "setting a count is a change since the last round just when the number differs" (seed: Int) {
  office = season_end(seed)
  for place in all_places.filter(it => office.college.offers(it)) {
    var edited = copy office
    for extra in [1, 0] {
      edited.set_count(place, Size(office.college.counts.get(place) + extra))
      expect edited.is_as_last_round_left_it() == (extra == 0)
    }
  }
}

test "whoever gets a first place is awaited until any reply is recorded for them" {
  var office = three_offers()
  expect who_is_awaited(office) == "A 1, B 1, C 1"
  office.decide(2, candidate.all_replies[each(0..3)])
  expect who_is_awaited(office) == "A 1, C 1"
}

test "an upgrade or a change of category neither starts a wait nor ends one" {
  var office = three_offers()
  office.decide(1, :withdraw)
  (floater, expected) = each((2, "C 1, E 2"), (3, "B 1, E 2"), (5, "B 1, C 1, E 2"))
  office.decide(floater, :float)
  office.run_round()
  expect holdings(office) == "B CSE (Open), C ME (Open), E ME (SC)"
  expect who_is_awaited(office) == expected
}

test "an edit leaves someone awaited, and doesn't undo a reply that came while its form was open" {
  var office = three_offers()
  (first, second) = (with_id(office, 1), with_id(office, 2))
  office.decide(2, :float)
  office.update_candidate(first, application("Asha", 9, "", "ME CSE"))
  office.update_candidate(second, application("Bala", 2, "", "ME"))
  expect who_is_awaited(office) == "C 1, Asha 1"
}
