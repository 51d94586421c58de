// Each promise is shown a list that breaks it, since one that passed every list would prove
// nothing.
const computing = Place.open_in("CSE")
const civil = Place.open_in("CE")

fn line(rank: candidate.Rank, held: Place?, place: Place?) -> Allotment {
  choices: List<Text> = ["CSE", "CE"]
  Allotment {
    candidate: Candidate { id: rank, name: "", rank, categories: [], choices, held },
    place,
  }
}

expect not nobody_holds_two([line(1, none, computing), line(1, none, civil)])
expect not no_count_is_exceeded([line(1, none, computing)], Counts())

test "floating may lead up, but not down, out or to a place that wasn't asked for" {
  expect line(1, civil, computing).respects_decision(:keeps_branch)
  expect not line(1, computing, civil).respects_decision(:keeps_branch)
  expect not line(1, civil, none).respects_decision(:keeps_branch)
  expect not line(1, none, Place.open_in("ME")).respects_decision(:keeps_branch)
  expect not line(1, none, Place { branch: "CSE", category: "SC" }).respects_decision(:keeps_branch)
}

test "a freeze may lead only to Open in the same branch, and not even there under the old rule" {
  (sc, st) = (Place { ..computing, category: "SC" }, Place { ..computing, category: "ST" })
  frozen = Candidate { ..line(1, sc, none).candidate, categories: ["SC", "ST"], decision: :freeze }
  ends: List<Place?> = [sc, computing, st, civil, Place { ..civil, category: "SC" }, none]
  lines = ends.map(place => Allotment { candidate: frozen, place })
  expect lines.filter(it => it.respects_decision(:keeps_branch)) == lines[..2]
  expect lines.filter(it => it.respects_decision(:keeps_place)) == lines[..1]
}

test "a lower rank may keep a place that a better one wants, but not be given it" {
  expect nobody_is_passed_over([line(1, none, civil), line(2, computing, computing)])
  expect not nobody_is_passed_over([line(1, none, civil), line(2, none, computing)])
}
