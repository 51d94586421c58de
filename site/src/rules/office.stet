// All that the admissions office knows, and every way in which that can change.
import json { Json }
import ./allot { holders, holdings_are_valid, is_merit_list }
import ./candidate { Candidate, Rank, Reply }
import ./college { College }
import ./place { Place }
import ./promises { Allotment, filled }
import ./refusal { Refusal }
import ./round { Round, entrants }

part office/candidates
part office/places

pub type Office {
  pub readonly college: College,
  pub readonly candidates: List<Candidate>,
  pub readonly rounds: List<Round>,
  next_id: Int,
}
  claim is_merit_list(@candidates)
  claim holdings_are_valid(@candidates, @college.counts)
  claim every candidate in @candidates { candidate.id < @next_id }
  claim every round in @rounds {
    every line in round.list { line.candidate.id < @next_id }
  }
  // Everyone holds just what the last round gave them, as they did when each later round began.
  claim holds_what_was_given(@candidates, @rounds)
  // allow(slow-guard): a season has only a few rounds.
  claim every at, round in @rounds { holds_what_was_given(entrants(round.list), @rounds[..at]) }
  // Only a place that's held can be frozen.
  claim every candidate in @candidates { not candidate.has_frozen_nothing() }
  claim every round in @rounds {
    every line in round.list { not line.candidate.has_frozen_nothing() }
  }
  // Whoever is awaited holds a place, and competes as if floating.
  claim every candidate in @candidates { not candidate.is_wrongly_awaited() }
  claim every round in @rounds {
    every line in round.list { not line.candidate.is_wrongly_awaited() }
  }
  // No edit between rounds takes a place from anyone.
  claim every method except [run_round, take_back_round] {
    every was in old @candidates {
      was.held is none or any now in @candidates { now.id == was.id and now.held == was.held }
    }
  }
  // A freeze, a withdrawal or a lapse stands until staff record another decision. `lapse` claims
  // that it changes only the awaited.
  claim every method except [decide, lapse, take_back_round] {
    every was in old @candidates {
      every now in @candidates { now.id != was.id or now.decision == was.decision }
    }
  }
  // No other edit changes who is awaited, or since when.
  claim every method except [decide, lapse, run_round, take_back_round] {
    every was in old @candidates {
      every now in @candidates { now.id != was.id or now.awaited_since == was.awaited_since }
    }
  }
  // Nobody lapses unless they're released.
  claim every method except [lapse, take_back_round] {
    every now in @candidates {
      now.decision != :lapse
        or any was in old @candidates { was.id == now.id and was.decision == :lapse }
    }
  }
  // A holder who has replied never owes another reply or lapses, and keeps a place until they
  // withdraw.
  claim every method except [take_back_round] {
    every was in old @candidates {
      every now in @candidates {
        if now.id == was.id and was.held is not none and not is_silent(was) {
          not is_silent(now) and (now.held is not none or was.decision == :withdraw)
        }
      }
    }
  }
  // Someone who has frozen never leaves their branch, or moves into another reserved category.
  claim every method except [take_back_round] {
    every was in old @candidates {
      every now in @candidates {
        if now.id == was.id and was.decision == :freeze {
          now.held?.branch == was.held?.branch
            and (now.held?.category == was.held?.category or now.held?.category == "Open")
        }
      }
    }
  }
  // Nobody drops off the list, unless staff remove them.
  claim every method except [remove_candidate, take_back_round] {
    every was in old @candidates {
      any now in @candidates { now.id == was.id }
    }
  }
  // Past rounds never change.
  claim every method except [run_round, take_back_round] { identical(@rounds, old @rounds) }
  // Only these change the candidates, the counts or what converts, and each claims just how.
  claim every method except [
    add_candidate,
    update_candidate,
    remove_candidate,
    decide,
    lapse,
    remove_branch,
    remove_category,
    run_round,
    take_back_round,
  ] { @candidates == old @candidates }
  claim every method except [
    set_count,
    remove_branch,
    remove_category,
    run_round,
    take_back_round,
  ] { identical(@college.counts, old @college.counts) }
  claim every method except [
    set_conversion_order,
    set_conversion_depth,
    remove_category,
    take_back_round,
  ] { @college.converting() == (old @college).converting() }
  // Only these change the branches, the order that categories are tried in, or that of conversion.
  claim every method except [add_branch, rename_branch, remove_branch, take_back_round] {
    @college.branches == old @college.branches
  }
  claim every method except [add_category, remove_category, take_back_round] {
    @college.reserved == old @college.reserved
  }
  claim every method except [set_conversion_order, add_category, remove_category, take_back_round] {
    @college.conversion_order == old @college.conversion_order
  }

pub Office is Json

// Whether they're awaited or have lapsed. It judges the code, so it doesn't share `Status.of`.
spec fn is_silent(candidate: Candidate) -> Bool {
  candidate.awaited_since is not none or candidate.decision == :lapse
}

// Before the first round, nobody holds anything.
fn holds_what_was_given(candidates: [Candidate], rounds: [Round]) -> Bool {
  last = rounds.last() else return candidates.all(it => it.held is none)
  last.list.all(line => line.place is none or candidates.any(it => holds_place_of(it, line)))
    and candidates.all(it => it.held is none or last.list.any(line => holds_place_of(it, line)))
}

fn holds_place_of(candidate: Candidate, line: Allotment) -> Bool {
  candidate.id == line.candidate.id and candidate.held == line.place
}

pub fn Office.new(take college: College = College {}) -> Office {
  Office { college, candidates: [], rounds: [], next_id: 1 }
}

pub fn Office.next_round(self) -> Round { Round.run(@college, @candidates) }

pub fn Office.run_round(edit self) {
  claim @rounds.size == old @rounds.size + 1 and @rounds[..old @rounds.size] == old @rounds

  // The round starts from what everyone held, and they then hold just what it gave them.
  claim @rounds.last() is some(last)
    and entrants(last.list) == old @candidates
    and identical(last.college, old @college)
    and identical(@college.counts, last.counts)
    and @candidates == last.list.map(line => after_round(line, @rounds.size))

  // Nobody's rank, categories or choices are any different for the next round.
  claim every at, was in old @candidates {
    @candidates.get(at) is some(now)
      and was == (Candidate { ..now, held: was.held, awaited_since: was.awaited_since })
  }

  // Just those who had no place and got one owe a new reply.
  claim every at, was in old @candidates {
    @candidates.get(at) is some(now)
      and if was.held is none and now.held is not none {
        now.awaited_since == Int(@rounds.size)
      } else {
        now.awaited_since == was.awaited_since
      }
  }

  claim @rounds.last() is some(last) and last.refuses_fairly() and last.converts_correctly()
  claim @rounds.last()?.freeze_rule == :keeps_branch

  round = @next_round()
  @candidates = round.list.map(line => after_round(line, @rounds.size + 1))
  @college.counts = round.counts
  prove every place: Place { holders(@candidates, place) == filled(round.list, place) }
  @rounds.push(round)
}

// A candidate as the round with this number leaves them.
pub fn after_round(line: Allotment, number: Int) -> Candidate {
  claim result.held == line.place

  is_newly_placed = line.candidate.held is none and line.place is not none
  awaited_since = if is_newly_placed { some(number) } else { line.candidate.awaited_since }
  Candidate { ..line.candidate, held: line.place, awaited_since }
}

// A Float from someone who was awaited doesn't count, since a round treats them just the same.
pub fn Office.is_as_last_round_left_it(self) -> Bool {
  last = @rounds.last() else return false
  @candidates.map(it => it.without_wait())
      == last.list.map(line => after_round(line, @rounds.size).without_wait())
    and @college == College { ..last.college, counts: @college.counts }
    and @college.counts.agree_with(last.counts)
}

// Puts everything back as it was just before the last round was run, if that's still `seen`.
pub fn Office.take_back_round(edit self, seen: Round) {
  claim succeeds == ((old @rounds).last() == seen)
  claim if fails { identical(self, old self) }
  claim if succeeds and (old @rounds).last() is some(last) {
    @rounds == (old @rounds)[..old @rounds.size - 1]
      and identical(@college, last.college)
      and @candidates == entrants(last.list)
  }

  if @rounds.last() != seen {
    fail Refusal("The rounds have been changed in another tab, so none was taken back.")
  }

  round = @rounds.remove(@rounds.size - 1)
  @college = round.college
  @candidates = entrants(round.list)
}

// The candidates with their replies to the round at this position, or their replies so far.
pub fn Office.candidates_after(self, round_at: Size) -> List<Candidate> {
  match @rounds.get(round_at + 1) {
    some(next) => entrants(next.list)
    none => @candidates
  }
}
