// The awaited to a spreadsheet, and replies from one.
import csv
import unicode
import ../rules/bulk_reply { BulkReply }
import ../rules/candidate { Candidate, Reply }
import ../rules/refusal { Refusal }
import ./sheet { Sheet, at_line, on_one_line, reply_rules }
import ./status { reply_label }

pub fn awaited_csv(candidates: [Candidate]) -> Text {
  var sheet = csv.Writer.for_people(',')
  sheet.write_row(["Rank", "Name", "Branch", "Category", "Since round", "Reply"])
  for it in candidates {
    since = it.awaited_since else continue
    place = it.held else panic("whoever is awaited holds a place")
    name = on_one_line(it.label())
    sheet.write_row(["{it.rank}", name, place.branch, place.category, "{since}", ""])
  }

  sheet.take_text()
}

// `skipped` counts the rows with a blank Reply. A refusal has a sentence about each wrong line, and
// no replies that could be recorded.
pub type Reading = accepted(found: BulkReply, skipped: Size) | refused(problems: List<Text>)

pub fn read_replies(candidates: [Candidate], text: Str) -> Reading {
  rows = reply_rows(Sheet.read(text, reply_rules)) catch refusal {
    return :refused([refusal.reason])
  }

  check_rows(rows, candidates)
}

// Such as "2 Float, 1 Freeze, 0 Wait, 1 Withdraw".
pub fn count_each(found: BulkReply) -> Text {
  labels = found.replies.map((it, reply) => reply_label(reply, it.held is not none))
  ["Float", "Freeze", "Wait", "Withdraw"]
    .map(word => "{labels.count(it => it == word)} {word}")
    .join(", ")
}

// The rank is none if it isn't a number.
data Row { line: Int, rank: Int?, name: Text, reply: Text }

fn reply_rows(sheet: Sheet) -> List<Row> {
  claim if succeeds {
    result.map(row => row.line) == sheet.rows.map(row => row.line)
  }

  sheet.check_layout()
  sheet.rows.map(row => Row {
    line: row.line,
    rank: sheet.cell(row, "rank").to_int(),
    name: sheet.cell(row, "name"),
    reply: sheet.cell(row, "reply"),
  })
}

fn check_rows(rows: [Row], candidates: [Candidate]) -> Reading {
  // The replies are just those that the rows give, so a single wrong row refuses them all.
  claim if result is :accepted(found, _) {
    every it, reply in found.replies {
      candidates.has(it) and any row in rows { row.gives(it, reply) }
    }
  }

  // Every row is read or counted as skipped.
  claim if result is :accepted(found, skipped) {
    skipped == rows.count(row => row.reply == "") and every row in rows {
      row.reply == "" or any it, reply in found.replies { row.gives(it, reply) }
    }
  }

  claim if result is :accepted(_, _) { repeats_no_rank(rows) }

  by_rank = Map.of(candidates, it => (Int(it.rank), it))
  var first_lines = Map<Int, Int>(), replies = Map<Candidate, Reply>(), problems = List<Text>()
  for at, row in rows {
    invariant if problems.is_empty() {
      every done in rows[..at] {
        done.reply == ""
          or (done.rank is some(rank)
            and first_lines.has(rank)
            and by_rank.get(rank) is some(it)
            and replies.get(it) is some(reply)
            and done.gives(it, reply))
      }
    }

    invariant if problems.is_empty() { repeats_no_rank(rows[..at]) }

    if row.reply == "" { continue }
    {
      rank = row.rank else fail Refusal("A rank is a whole number, from 1 up.")
      candidate = by_rank.get(rank) else fail Refusal("Nobody has rank {rank}.")
      if first_lines.get(rank) is some(first) {
        fail Refusal("Rank {rank} is already on line {first}.")
      }

      first_lines[rank] = row.line
      replies[candidate] = row.reply_of(candidate)
    } catch refusal {
      problems.push(at_line(row.line, refusal.reason))
    }
  }

  if not problems.is_empty() { return :refused(problems) }
  :accepted(BulkReply { replies }, rows.count(row => row.reply == ""))
}

// A row with a blank Reply doesn't make its rank a repeat.
spec fn repeats_no_rank(rows: [Row]) -> Bool {
  every later in 0..rows.size {
    every earlier in 0..later {
      rows[earlier].reply == "" or rows[later].reply == "" or rows[earlier].rank != rows[later].rank
    }
  }
}

spec fn Row.gives(self, candidate: Candidate, reply: Reply) -> Bool {
  word = @reply.lower_ascii()
  @rank == Int(candidate.rank) and @has_name_of(candidate) and match reply {
    :float => word == if candidate.held is none { "wait" } else { "float" }
    :freeze => word == "freeze" and candidate.held is not none
    :withdraw => word == "withdraw"
    :lapse => false
  }
}

// A download marks a name that looks like a formula, and a spreadsheet may or may not keep the
// mark.
fn Row.has_name_of(self, candidate: Candidate) -> Bool {
  shown = unicode.name_key(on_one_line(candidate.label()))
  @name == ""
    or unicode.name_key(@name) == shown
    or unicode.name_key(csv.unescape_formula(@name)) == shown
}

fn Row.reply_of(self, candidate: Candidate) -> Reply {
  name = candidate.label()
  if not @has_name_of(candidate) {
    fail Refusal("Rank {candidate.rank} is {name}, not “{@name}”.")
  }

  word = @reply.lower_ascii()
  has_place = candidate.held is not none
  allowed = if has_place { "Write Float, Freeze or Withdraw." } else { "Write Wait or Withdraw." }
  match (word[..], has_place) {
    ("float", true) | ("wait", false) => :float
    ("freeze", true) => :freeze
    ("withdraw", _) => :withdraw
    ("float" | "freeze", false) => fail Refusal("{name} has no place to {word}. {allowed}")
    ("wait", true) => fail Refusal("{name} holds a place, so can't wait. {allowed}")
    else => fail Refusal("“{@reply}” isn't a reply. {allowed}")
  }
}
