// Both imports, on sheets that have a column of awkward notes.
import random { Rng }
import ../rules/fixtures { five_awaited }
import ../rules/office { Office }
import ./candidate_csv { add_from_csv }
import ./reply_csv { read_replies }

const closed_notes: List<Text> = ["", "by phone", `""`, `""""`, `"a,b;c"`, `"said ""yes"""`]
const open_notes: List<Text> = [`"`, `"will ring`, `"""`, `"a,b;c`, "\"two\nlines\""]

// `first_open` is the first line that ends inside a quoted cell.
data Drawn { text: Text, first_open: Int? }

// Each row gets a note, in any one column, and may have an empty row before it.
fn draw_sheet(headings: Str, rows: [Text], edit rng: Rng) -> Drawn {
  separator = [",", "\t", ";"][rng.below(3)]
  column = Size(rng.below(headings.split(',').list().size + 1))
  var lines = List<Text>(), first_open: Int? = none
  for at, row in ["{headings}"] + rows {
    var cells = row.split(',').list().map(it => "{it}")
    if at > 0 and rng.chance(0.2) { lines.push(separator.repeat(rng.below(2) * cells.size)) }
    is_open = rng.chance(if at == 0 { 0.03 } else { 0.25 })
    notes: List<Text> = if is_open {
      open_notes
    } else if at == 0 {
      ["Notes"]
    } else {
      closed_notes
    }

    cells.insert(column, notes[rng.below(notes.size)])
    lines.push(cells.join(separator))
    if is_open and first_open is none { first_open = lines.size }
  }

  ending = ["\n", "\r\n", "\r", "\r\r\n"][rng.below(4)]
  Drawn { text: lines.join("\n").replace("\n", ending) + ending.repeat(rng.below(3)), first_open }
}

fn Drawn.is_rightly_judged(self, problems: [Text]) -> Bool {
  line = @first_open else return problems.is_empty()
  problems is [only] and only.starts_with("Line {line}: A quote mark")
}

test "every reply is read, or else the sheet is refused where a cell runs past its line" (
  seed: Int,
) {
  var rng = random.new(seed)
  ranks: List<Int> = [1, 2, 3, 4, 5]
  sheet = draw_sheet("Rank,Reply", ranks.map(rank => "{rank},Freeze"), edit rng)
  match read_replies(five_awaited().candidates, sheet.text) {
    :refused(problems) => expect sheet.is_rightly_judged(problems)
    :accepted(found, skipped) => {
      expect found.replies.map((it, _) => Int(it.rank)) == ranks and skipped == 0
      expect sheet.is_rightly_judged([])
    }
  }
}

test "every candidate is added, or else the sheet is refused where a cell runs past its line" (
  seed: Int,
) {
  var rng = random.new(seed), office = Office(five_awaited().college)
  ranks: List<Int> = [1, 2, 3, 4, 5]
  sheet = draw_sheet("Rank,Categories,Choices", ranks.map(rank => "{rank},SC,CSE"), edit rng)
  problems = add_from_csv(edit office, sheet.text).problems
  if problems.is_empty() { expect office.candidates.map(it => Int(it.rank)) == ranks }
  expect sheet.is_rightly_judged(problems)
}
