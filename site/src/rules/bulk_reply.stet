// One reply for many candidates, which replaces a freeze, withdrawal or lapse only if staff agree.
import ./candidate { Candidate, Reply }
import ./office { Office }

// `seen` has the selected candidates as they stood when staff gave the reply.
pub data BulkReply { decision: Reply, seen: List<Candidate> }

pub type OnClash = leave | replace

pub data Clashes { withdrawals: Size = 0, freezes: Size = 0, lapses: Size = 0 }

// What staff have to be asked about.
pub fn BulkReply.clashes(self) -> Clashes {
  claim result.withdrawals == @seen.count(it => it.decision == :withdraw and @decision != :withdraw)
  claim result.freezes == @seen.count(it => it.decision == :freeze and @decision != :freeze)
  claim result.lapses == @seen.count(it => it.decision == :lapse)

  Clashes {
    withdrawals: @seen.count(it => @clashes_with(it) and it.decision == :withdraw),
    freezes: @seen.count(it => @clashes_with(it) and it.decision == :freeze),
    lapses: @seen.count(it => @clashes_with(it) and it.decision == :lapse),
  }
}

// A freeze for someone who is waiting is refused whatever staff answer, so it would change nothing.
pub fn BulkReply.needs_asking(self) -> Bool {
  claim result
    == (@clashes() != Clashes {} and every it in @seen {
      not (@goes_to(it, :leave)
        and @decision == :freeze
        and it.decision != :freeze
        and it.held is none)
    })

  is_refused = @decision == :freeze and @seen.any(it => it.decision == :float and it.held is none)
  not is_refused and @seen.any(it => @clashes_with(it))
}

fn BulkReply.clashes_with(self, candidate: Candidate) -> Bool {
  candidate.decision != :float and candidate.decision != @decision
}

spec fn BulkReply.goes_to(self, candidate: Candidate, on_clash: OnClash) -> Bool {
  @seen.has(candidate)
    and (on_clash == :replace or candidate.decision == :float or candidate.decision == @decision)
}

// `changed_meanwhile` counts those who were left out because they're no longer as they were seen.
pub data Tally { recorded: Int, changed_meanwhile: Int }

pub fn BulkReply.record(self, edit office: Office, on_clash: OnClash) -> Tally {
  // A freeze, withdrawal or lapse changes only if staff were asked, and chose to replace it.
  claim every at, was in old office.candidates {
    was.decision == :float
      or office.candidates.get(at) == was
      or (on_clash == :replace and @seen.has(was))
  }

  claim succeeds == every was in old office.candidates {
    not (@goes_to(was, on_clash) and @decision == :freeze and was.held is none)
  }

  claim if succeeds {
    result.recorded == (old office.candidates).count(it => @goes_to(it, on_clash))
      and office.candidates == (old office.candidates).map(it => if @goes_to(it, on_clash) {
        Candidate { ..it, decision: @decision, awaited_since: none }
      } else {
        it
      })
  }

  claim identical(office.college, old office.college)

  var tally = Tally { recorded: 0, changed_meanwhile: @seen.size }
  for at, candidate in copy office.candidates {
    invariant office.candidates.size == old office.candidates.size
    invariant every who, was in old office.candidates {
      office.candidates[who]
        == if who < at and @goes_to(was, on_clash) {
          Candidate { ..was, decision: @decision, awaited_since: none }
        } else {
          was
        }
    }

    if not @seen.has(candidate) { continue }
    tally.changed_meanwhile -= 1
    if on_clash == :replace or not @clashes_with(candidate) {
      office.decide(candidate.id, @decision)
      tally.recorded += 1
    }
  }

  tally
}
