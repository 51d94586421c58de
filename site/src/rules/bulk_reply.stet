// Replies for many candidates, which replace a freeze, withdrawal or lapse only if staff agree.
import ./candidate { Candidate, Reply }
import ./office { Office }

// Each candidate is here as they stood when staff gave the reply.
pub data BulkReply { replies: Map<Candidate, Reply> }

pub fn BulkReply.same_for(seen: [Candidate], reply: Reply) -> BulkReply {
  claim every it in seen { result.replies.has(it) }
  claim every it, given in result.replies { seen.has(it) and given == reply }

  BulkReply { replies: Map.of(seen, it => (it, reply)) }
}

pub type OnClash = leave | replace

pub data Clashes { withdrawals: Int = 0, freezes: Int = 0, lapses: Int = 0 }

// What staff have to be asked about.
pub fn BulkReply.clashes(self) -> Clashes {
  claim result.withdrawals
    == @replies.count((it, reply) => it.decision == :withdraw and reply != :withdraw)
  claim result.freezes == @replies.count((it, reply) => it.decision == :freeze and reply != :freeze)
  claim result.lapses == @replies.count((it, _) => it.decision == :lapse)

  Clashes {
    withdrawals: @replies.count((it, reply) => is_clash(it, reply) and it.decision == :withdraw),
    freezes: @replies.count((it, reply) => is_clash(it, reply) and it.decision == :freeze),
    lapses: @replies.count((it, reply) => is_clash(it, reply) and it.decision == :lapse),
  }
}

// A freeze for someone who is waiting is refused whatever staff answer, so it would change nothing.
pub fn BulkReply.needs_asking(self) -> Bool {
  claim result
    == (@clashes() != Clashes {} and every it, reply in @replies {
      not (@goes_to(it, :leave) and reply == :freeze and it.decision != :freeze and it.held is none)
    })

  is_refused =
    @replies.any((it, reply) => reply == :freeze and it.decision == :float and it.held is none)
  not is_refused and @replies.any(is_clash)
}

fn is_clash(candidate: Candidate, reply: Reply) -> Bool {
  candidate.decision != :float and candidate.decision != reply
}

spec fn BulkReply.goes_to(self, candidate: Candidate, on_clash: OnClash) -> Bool {
  @replies.get(candidate) is some(reply)
    and (on_clash == :replace or candidate.decision == :float or candidate.decision == reply)
}

spec fn BulkReply.applied_to(self, candidate: Candidate, on_clash: OnClash) -> Candidate {
  if @goes_to(candidate, on_clash) and @replies.get(candidate) is some(decision) {
    Candidate { ..candidate, decision, awaited_since: none }
  } else {
    candidate
  }
}

// `changed_meanwhile` counts those who were left out because they're no longer as they were seen.
pub data Tally { recorded: Int, changed_meanwhile: Int }

pub fn BulkReply.record(self, edit office: Office, on_clash: OnClash) -> Tally {
  // Nobody changes who wasn't named, or who has been changed since.
  claim every at, was in old office.candidates {
    @replies.has(was) or office.candidates.get(at) == was
  }

  // A freeze, withdrawal or lapse changes only if staff were asked, and chose to replace it.
  claim every at, was in old office.candidates {
    was.decision == :float
      or office.candidates.get(at) == was
      or (on_clash == :replace and @replies.has(was))
  }

  claim succeeds == every was in old office.candidates {
    not (@goes_to(was, on_clash) and @replies.get(was) == :freeze and was.held is none)
  }

  claim if succeeds {
    result.recorded == (old office.candidates).count(it => @goes_to(it, on_clash))
      and office.candidates == (old office.candidates).map(it => @applied_to(it, on_clash))
  }

  claim identical(office.college, old office.college)

  var tally = Tally { recorded: 0, changed_meanwhile: @replies.size }
  for at, candidate in copy office.candidates {
    invariant office.candidates.size == old office.candidates.size
    invariant every who, was in old office.candidates {
      office.candidates[who] == if who < at { @applied_to(was, on_clash) } else { was }
    }

    reply = @replies.get(candidate) else continue
    tally.changed_meanwhile -= 1
    if on_clash == :replace or not is_clash(candidate, reply) {
      office.decide(candidate.id, reply)
      tally.recorded += 1
    }
  }

  tally
}
