import ./candidate { Decision }
import ./fixtures { with_each_reply }

fn replies(office: Office) -> Text { office.candidates.map(it => it.decision.name).join(" ") }

test "a reply clashes with the freezes and withdrawals that it would change, and can leave them" {
  (decision, clashes, expected) = each(
    (Decision.freeze, Clashes { withdrawals: 1 }, "withdraw freeze freeze"),
    (Decision.float, Clashes { withdrawals: 1, freezes: 1 }, "withdraw freeze float"),
    (Decision.withdraw, Clashes { freezes: 1 }, "withdraw freeze withdraw"),
  )
  var office = with_each_reply()
  reply = BulkReply { decision, seen: office.candidates }
  expect reply.clashes() == clashes
  expect reply.record(edit office, :leave).recorded == 3 - clashes.withdrawals - clashes.freezes
  expect replies(office) == expected
}

test "agreeing to replace covers only the replies that were seen" {
  var office = with_each_reply()
  reply = BulkReply { decision: :float, seen: office.candidates }
  office.decide(2, :withdraw)
  office.decide(3, :freeze)
  expect reply.record(edit office, :replace) == Tally { recorded: 1, changed_meanwhile: 2 }
  expect replies(office) == "float withdraw freeze"
}

test "someone whose withdrawal has taken effect blocks a freeze only if it's to be replaced" {
  var office = with_each_reply()
  office.run_round()
  reply = BulkReply { decision: :freeze, seen: office.candidates }
  expect reply.record(edit office, :replace) fails _
  expect reply.record(edit office, :leave) == Tally { recorded: 2, changed_meanwhile: 0 }
  expect replies(office) == "withdraw freeze freeze"
}
