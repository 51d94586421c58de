// A round's changes as chains. One person leaves a place, a second takes it and leaves their own,
// a third takes that, and so on.
import ../rules/place { Counts, Place }
import ../rules/promises { Allotment }
import ../rules/round { Round }

// Everyone whose place changed is in just one chain. Places of one kind are all alike, so where
// several were left, it's arbitrary who is said to take whose.
pub fn chains(round: Round) -> List<List<Allotment>> {
  var moves = round.list.filter(line => line.place != line.candidate.held)
  var found = List<List<Allotment>>()
  while not moves.is_empty() {
    // If every move waits on another, those who are left have exchanged places in a ring.
    start = moves.find_where(move => move.place is none)
      else moves.find_where(move => takes_a_spare_place(move, moves))
      else 0
    found.push(take_chain(edit moves, start))
  }

  found
}

fn takes_a_spare_place(move: Allotment, moves: [Allotment]) -> Bool {
  moves.count(it => it.place == move.place) > moves.count(it => it.candidate.held == move.place)
}

fn take_chain(edit moves: List<Allotment>, start: Size) -> List<Allotment> {
  var chain: List<Allotment> = [moves.remove(start)]
  loop {
    left = chain[chain.size - 1].candidate.held else return chain
    next = moves.find_where(move => move.place == left) else return chain
    chain.push(moves.remove(next))
  }
}

pub type LeftOver = vacant(Place) | converted(Place)

// What became of the place that each chain frees at its end, if there is one. Where only some
// places of a kind converted, they're said to be those of the earliest chains.
pub fn left_overs(round: Round, found: [List<Allotment>]) -> List<LeftOver?> {
  var freed = Counts(), ends = List<LeftOver?>()
  for chain in found {
    if chain.last()?.candidate.held is some(left) and chain[0].place != left {
      freed.add_one(left)
      converted = Int(round.college.counts.get(left)) - round.counts.get(left)
      ends.push(if freed.get(left) <= converted { :converted(left) } else { :vacant(left) })
    } else {
      ends.push(none)
    }
  }

  ends
}
