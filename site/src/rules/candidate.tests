const asha = Candidate { id: 7, name: "", rank: 40, categories: ["SC"], choices: ["ME", "CSE"] }

test "a wish list goes branch by branch, with the open place first" {
  expect asha.wish_list().map(place => "{place.branch} {place.category}")
    == ["ME Open", "ME SC", "CSE Open", "CSE SC"]
}

test "a candidate wants only a better branch, in a category of their own" {
  second_choice = Place.open_in("CSE")
  expect asha.wants(Place { branch: "ME", category: "SC" }, second_choice)
  expect asha.wants(second_choice, none)
  expect not asha.wants(Place { branch: "ME", category: "ST" }, second_choice)
  expect not asha.wants(second_choice, Place { branch: "CSE", category: "SC" })
  expect not asha.wants(Place.open_in("CE"), none)
}

test "within a branch, Open is tried first and then a candidate's own categories in order" {
  bala = Candidate { ..asha, categories: ["SC", "PwD"] }
  (given, expected) = each(("Open", ""), ("SC", "Open"), ("PwD", "Open SC"))
  earlier = ["Open", "SC", "ST", "PwD"].filter(
    category => bala.tries_before(
      Place { branch: "ME", category },
      Place { branch: "ME", category: given },
      :keeps_branch,
    )
  )
  expect earlier.join(" ") == expected
}

test "someone who has frozen or withdrawn wants nothing" {
  settled = Candidate { ..asha, decision: each(Decision.freeze, Decision.withdraw) }
  expect not settled.wants(Place.open_in("ME"), Place.open_in("CSE"))
  rule = each(FreezeRule.all)
  expect not settled.tries_before(Place.open_in("ME"), Place { branch: "ME", category: "SC" }, rule)
}

test "someone who has frozen a reserved place tries only that branch's Open before it" {
  held = Place { branch: "CSE", category: "PwD" }
  frozen = Candidate { ..asha, categories: ["SC", "PwD"], held, decision: :freeze }
  expect frozen.wish_list().filter(it => frozen.tries_before(it, held, :keeps_branch))
    == [Place.open_in("CSE")]
  expect not frozen.wish_list().any(it => frozen.tries_before(it, held, :keeps_place))
}

expect asha.label() == "Candidate 7"
