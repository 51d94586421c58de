// Releasing the places of those who haven't replied.
import ./candidate { Candidate }
import ./office { Office }
import ./round { Round }

// `seen` has the candidates whom staff are asked about, and `rounds` the rounds that placed them.
pub type Release { pub readonly seen: List<Candidate>, rounds: List<Round> }

// Covers everyone who is awaited since the round with this number, or an earlier one.
pub fn Release.new(office: Office, number: Int) -> Release {
  claim result.rounds == office.rounds
  claim result.seen
    == office.candidates.filter(it => it.awaited_since is some(since) and since <= number)

  Release { seen: awaited_by(office.candidates, number), rounds: office.rounds }
}

pub fn awaited_by(candidates: [Candidate], number: Int) -> List<Candidate> {
  candidates.filter(it => it.awaited_since is some(since) and since <= number)
}

// A round that's taken back and run again places its candidates anew, even if they look the same.
spec fn Release.goes_to(self, candidate: Candidate, rounds: [Round]) -> Bool {
  @seen.has(candidate)
    and candidate.awaited_since is some(since)
    and 1 <= since <= @rounds.size
    and rounds.get(since - 1) == @rounds[since - 1]
}

// Returns how many lapsed. Anyone whom another tab has changed or newly placed is left alone.
pub fn Release.record(self, edit office: Office) -> Size {
  claim result == (old office.candidates).count(it => @goes_to(it, old office.rounds))
  claim office.candidates == (old office.candidates).map(it => if @goes_to(it, old office.rounds) {
    Candidate { ..it, decision: :lapse, awaited_since: none }
  } else {
    it
  })

  claim identical(office.college, old office.college)
    and identical(office.rounds, old office.rounds)

  // `Office.lapse` can't tell whether the round that placed someone is still the one that staff
  // were asked about, so that's decided here.
  is_same_round = List.filled_by(@rounds.size, at => office.rounds.get(at) == @rounds[at])
  unchanged = office.candidates.filter(
    it => it.awaited_since is some(since) and is_same_round.get(since - 1) == true and @seen.has(it)
  )
  office.lapse(unchanged)
  unchanged.size
}
