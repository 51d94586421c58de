import ./fixtures { application, holdings, three_offers, who_is_awaited, with_id }
import ./refusal

fn release(edit office: Office, number: Int) -> Size { Release(office, number).record(edit office) }

fn lapsed(office: Office) -> Text {
  office.candidates.filter(it => it.decision == :lapse).map(it => it.name).join(" ")
}

test "releasing a round leaves those who are awaited since a later one" {
  var office = three_offers()
  office.decide(1, :withdraw)
  office.run_round()
  expect Release(office, 2).seen.size == 3
  expect release(edit office, 1) == 2 and lapsed(office) == "B C"
  office.run_round()
  expect holdings(office) == "D CSE (Open), E ME (Open)" and who_is_awaited(office) == "D 3, E 2"
}

test "a Float before the next round saves a lapsed place, and after it they can only wait again" {
  var office = three_offers()
  expect release(edit office, 1) == 3 and holdings(office) == holdings(three_offers())
  office.decide(1, :float)
  office.run_round()
  expect holdings(office) == "A CSE (Open), D ME (Open), E ME (SC)" and lapsed(office) == "B C"
  expect office.decide(2, :freeze) fails _
  office.decide(2, :float)
  expect office.next_round().line_of(2)?.place is none
  office.decide(4, :withdraw)
  office.run_round()
  expect holdings(office) == "A CSE (Open), B ME (Open), E ME (SC)"
  expect who_is_awaited(office) == "B 3, E 2"
}

test "whoever is changed or newly placed while staff are asked is left alone" {
  var office = three_offers()
  asked = Release(office, 1)
  (change, expected) = each(("reply", "A C"), ("edit", "A C"), ("round", "A"), ("rerun", ""))
  match change {
    "reply" => office.decide(2, :float)
    "edit" => office.update_candidate(with_id(office, 2), application("B", 2, "", "ME"))
    else => {
      if change == "rerun" { office.take_back_round(copy office.rounds[0]) }
      office.decide(2, :withdraw)
      office.run_round()
    }
  }

  expect asked.record(edit office) == expected.words().list().size and lapsed(office) == expected
}

test "staff aren't told to record a withdrawal in order to remove someone who has lapsed" {
  var office = three_offers()
  _ = release(edit office, 1)
  expect office.remove_candidate(with_id(office, 1)) fails refusal.Refusal {
    reason: "A has lapsed, but holds a place until the next round frees it.",
  }
}
