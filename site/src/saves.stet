// What the browser stores. It has no lock, and a busy window can be seconds behind the others, so
// one may save over changes that it hasn't heard of. Each save therefore says which saves it was
// built on, and a window that hears of it can tell such a loss from a deliberate change.
import format
import json { Json }
import ./reports/status { statuses_by_id }
import ./rules/backup { read_office }
import ./rules/candidate { Candidate, Status }
import ./rules/office { Office }

// As text it's a backup with one more field, which the saves in rules/old_saves.stet lack.
pub type Save { flat: format.Flat<Office>, lineage: Lineage = Lineage {} }
pub Save is Json { is_saved = true }

// A save's number is one more than that of the save which it was built on.
data Lineage is Json {
  writers: Map<Text, Size> = Map(),  // The latest save by each writer that this one was built on.
  replies: Map<Int, Size> = Map(),  // The save that last changed each reply, by the candidate's id.
  rest: Size = 0,  // The save that last changed anything else.
}

pub fn Save.new(take office: Office) -> Save { Save { flat: format.Flat(office) } }

pub fn Save.office(self) -> read Office { @flat.value }

data LineageAlone is Json { lineage: Lineage = Lineage {} }

pub fn read_save(text: Str) -> Save? {
  // A season isn't refused for the sake of its lineage.
  claim (result is none) == (read_office(text) is none)
  claim if result is some(save) { read_office(text) == save.office() }

  office = try read_office(text)
  lineage = json.try_decode<LineageAlone>(text)?.lineage else Lineage {}
  Save { flat: format.Flat(office), lineage }
}

// Each of a writer's saves has to be built on its last, so one that's saved over needs a new name.
pub fn Save.followed_by(self, office: Office, writer: Str) -> Save {
  claim result.office() == office

  // A window that was up to date brings no warning, whatever it changes.
  claim result.is_built_on(self)

  // It takes no credit for another writer's saves, and marks each new reply as its own.
  claim every other: Text {
    other == writer or result.latest_by(other) == @latest_by(other)
  }

  claim every it in office.candidates {
    if is_new_reply(it, @office()) { result.lineage.replies.get(it.id) == @number() + 1 }
  }

  if office == @office() { return self }
  number = @number() + 1
  var writers = copy @lineage.writers, replies = Map<Int, Size>()
  writers[writer] = number
  before = Map.of(@office().candidates, it => (it.id, recorded_status(it)))
  for at, it in office.candidates {
    invariant every done in office.candidates[..at] {
      if is_new_reply(done, @office()) { replies.get(done.id) == number }
    }

    if recorded_status(it) != (before.get(it.id) else none) {
      replies[it.id] = number
    } else if @lineage.replies.get(it.id) is some(earlier) {
      replies[it.id] = earlier
    }
  }

  rest = if differ_only_in_replies(office, @office()) { @lineage.rest } else { number }
  Save { flat: format.Flat(office), lineage: Lineage { writers, replies, rest } }
}

pub fn Save.is_built_on(self, other: Save) -> Bool { @last_shared_with(other) == other.number() }

// `replies` has each candidate with the status that they had, in words.
pub data Loss is Json { replies: List<Text> = [], has_other_changes: Bool = false }

// The changes in this save that `arrived` never heard of, and doesn't have.
pub fn Save.lost_to(self, arrived: Save) -> Loss {
  Loss {
    replies: @replies_lost_to(arrived)
      .map(it => "Rank {it.rank}, {it.label()}: {Status.of(it).label}"),
    has_other_changes: @lineage.rest > @last_shared_with(arrived)
      and not differ_only_in_replies(@office(), arrived.office()),
  }
}

fn Save.replies_lost_to(self, arrived: Save) -> List<Candidate> {
  shared = @last_shared_with(arrived)
  now = statuses_by_id(arrived.office().candidates)
  @office().candidates
    .filter(it => (@lineage.replies.get(it.id) else 0) > shared and now.get(it.id) != Status.of(it))
}

// When two windows change one save, each reply of the first that the second doesn't have is named.
pub proof fn names_each_lost_reply(base: Save, first: Office, second: Office, a: Text, b: Text) {
  require a != b
  claim if base.followed_by(first, a) returns shown
      and base.followed_by(second, b) returns arrived {
    every it in first.candidates {
      if is_new_reply(it, base.office()) and is_new_reply(it, second) {
        shown.replies_lost_to(arrived).has(it)
      }
    }
  }
}

// Whether they have a reply or a lapse that `office` doesn't show.
spec fn is_new_reply(candidate: Candidate, office: Office) -> Bool {
  Status.of(candidate) is :floating | :frozen | :withdrawn | :lapsed
    and every it in office.candidates {
      it.id != candidate.id or Status.of(it) != Status.of(candidate)
    }
}

pub fn Loss.plus(self, later: Loss) -> Loss {
  known = Set.of(@replies)
  Loss {
    replies: @replies + later.replies.filter(it => not known.has(it)),
    has_other_changes: @has_other_changes or later.has_other_changes,
  }
}

fn Save.number(self) -> Size { @last_shared_with(self) }

// The number of the latest save that both were built on, or 0 if there's none.
fn Save.last_shared_with(self, other: Save) -> Size {
  claim every writer, latest in @lineage.writers { result >= min(latest, other.latest_by(writer)) }
  claim result == 0
    or any writer, latest in @lineage.writers { result == min(latest, other.latest_by(writer)) }

  var shared: Size = 0
  for writer, latest in @lineage.writers {
    shared = max(shared, min(latest, other.latest_by(writer)))
  }

  shared
}

fn Save.latest_by(self, writer: Str) -> Size { @lineage.writers.get(writer) else 0 }

fn recorded_status(candidate: Candidate) -> Status? {
  status = Status.of(candidate)
  if status.is_recorded { status } else { none }
}

fn differ_only_in_replies(one: Office, other: Office) -> Bool {
  one.college == other.college
    and one.rounds == other.rounds
    and one.candidates.map(it => it.without_reply())
      == other.candidates.map(it => it.without_reply())
}
