import ./candidate { Decision, all_replies }
import ./fixtures { with_each_reply }

fn replies(office: Office) -> Text { office.candidates.map(it => it.decision.name).join(" ") }

test "a reply clashes with the freezes and withdrawals that it would change, and can leave them" {
  (decision, clashes, expected) = each(
    (Decision.freeze, Clashes { withdrawals: 1 }, "withdraw freeze freeze"),
    (Decision.float, Clashes { withdrawals: 1, freezes: 1 }, "withdraw freeze float"),
    (Decision.withdraw, Clashes { freezes: 1 }, "withdraw freeze withdraw"),
  )
  var office = with_each_reply()
  reply = BulkReply.same_for(office.candidates, decision)
  expect reply.clashes() == clashes
  expect reply.record(edit office, :leave).recorded == 3 - clashes.withdrawals - clashes.freezes
  expect replies(office) == expected
}

test "agreeing to replace covers only the replies that were seen" {
  var office = with_each_reply()
  reply = BulkReply.same_for(office.candidates, :float)
  office.decide(2, :withdraw)
  office.decide(3, :freeze)
  expect reply.record(edit office, :replace) == Tally { recorded: 1, changed_meanwhile: 2 }
  expect replies(office) == "float withdraw freeze"
}

test "someone whose withdrawal has taken effect blocks a freeze only if it's to be replaced" {
  var office = with_each_reply()
  office.run_round()
  reply = BulkReply.same_for(office.candidates, :freeze)
  expect reply.record(edit office, :replace) fails _
  expect reply.record(edit office, :leave) == Tally { recorded: 2, changed_meanwhile: 0 }
  expect replies(office) == "withdraw freeze freeze"
}

test "each candidate can be given a reply of their own" {
  var office = with_each_reply()
  reply = BulkReply { replies: Map.of(office.candidates, it => (it, all_replies[it.id - 1])) }
  expect reply.clashes() == Clashes { withdrawals: 1 }
  expect reply.record(edit office, :replace).recorded == 3
  expect replies(office) == "float freeze withdraw"
}
