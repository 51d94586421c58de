// The rows of a spreadsheet that staff have pasted or uploaded. A row is one line, since the text
// can't show whether a quote mark is a ditto or opens a cell that takes in the lines below.
import csv
import unicode
import ../rules/college { find_code }
import ../rules/refusal { Refusal }

// How one import reads its sheet.
pub type SheetRules {
  // Those of the columns that it reads, which can never be repeated.
  pub readonly headings: List<Text>,
  required: List<Text>,
  quotes: csv.QuoteMode,
  allows_uneven_rows: Bool,  // Whether a row may have fewer or more cells than there are headings.
  allows_other_repeats: Bool,  // Whether the columns that it doesn't read may share a heading.
  heading_case: HeadingCase,
}

// The letters whose capitals don't matter in a heading, so that "É" may or may not repeat "é".
type HeadingCase = a_to_z | any_letter

// The two imports differ on purpose. This one is strict, since a cell that has slipped out of its
// column would cost someone a category or a choice.
pub const candidate_rules = SheetRules {
  headings: ["Rank", "Name", "Categories", "Choices"],
  // Categories is required, since a misspelled heading would cost everyone their reservation.
  required: ["Rank", "Categories", "Choices"],
  quotes: :strict,
  allows_uneven_rows: false,
  allows_other_repeats: false,
  heading_case: :a_to_z,
}

// This one is lenient, since staff keep notes beside the replies, and a spreadsheet doesn't escape
// the quotes in what's copied from it.
pub const reply_rules = SheetRules {
  headings: ["Rank", "Name", "Reply"],
  required: ["Rank", "Reply"],
  quotes: :allow_stray,
  allows_uneven_rows: true,
  allows_other_repeats: true,
  heading_case: :any_letter,
}

// Lines count from 1.
pub data SheetRow { line: Size, cells: List<Text> }

// `columns` has each heading trimmed and in lower case, and `rows` has the rows below them.
pub type Sheet {
  rules: SheetRules,
  top: SheetRow,
  pub readonly columns: List<Text>,
  pub readonly rows: List<SheetRow>,
}

// This refuses only a line that can't be split into cells. `check_layout` judges the rest.
pub fn Sheet.read(text: Str, rules: SheetRules) -> Sheet {
  Sheet.new(sheet_rows(text, rules.quotes), rules)
}

fn Sheet.new(take rows: List<SheetRow>, rules: SheetRules) -> Sheet {
  // Only the first row is taken for headings.
  claim result.rows == (old rows)[min(1, (old rows).size)..]

  top = if rows.is_empty() { SheetRow { line: 1, cells: [] } } else { rows.remove(0) }
  columns = top.cells.map(heading => match rules.heading_case {
    :a_to_z => unicode.trim(heading).lower_ascii()
    :any_letter => unicode.name_key(heading)
  })

  Sheet { rules, top, columns, rows }
}

pub fn Sheet.check_layout(self) {
  named = @columns.filter(column => column != "")
  if not @rules.allows_other_repeats and Set.of(named).size < named.size {
    fail unreadable(@top.line, :duplicate_column)
  }

  if @rules.required.any(heading => @count_headed(heading) == 0) {
    fail Refusal("The first row has to have the headings {listed(@rules.required)}.")
  }

  if @rules.headings.first_where(heading => @count_headed(heading) > 1) is some(heading) {
    fail Refusal("Only one column can have the heading {heading}.")
  }

  if not @rules.allows_uneven_rows
      and @rows.first_where(row => row.cells.size != @columns.size) is some(row) {
    fail unreadable(row.line, :wrong_cell_count)
  }
}

fn listed(words: [Text]) -> Text {
  last = words.size - 1
  "{words[..last].join(", ")} and {words[last]}"
}

fn Sheet.count_headed(self, heading: Str) -> Size {
  @columns.count(it => it == heading.lower_ascii())
}

// The headings of the columns that the import doesn't read, as they were typed.
pub fn Sheet.other_headings(self) -> List<Text> {
  @top.cells.filter(
    it => not it.is_blank() and find_code(@rules.headings, unicode.trim(it)) is none
  )
}

// The trimmed cell in one of `columns`, which is blank if there's none or the row stops short.
pub fn Sheet.cell(self, row: SheetRow, column: Str) -> Text {
  if @columns.find(column) is some(at) and row.cells.get(at) is some(text) {
    unicode.trim(text)
  } else {
    ""
  }
}

pub fn at_line(line: Int, problem: Str) -> Text { "Line {line}: {problem}" }

fn sheet_rows(text: Str, quotes: csv.QuoteMode) -> List<SheetRow> {
  plain = text.replace("\r\r\n", "\n").replace("\r\n", "\n").replace("\r", "\n")
  lines = plain.lines()
  rows_of(lines, separator_of(lines), quotes)
}

// The guess follows quotes from line to line, so a mark that's left open would mislead it.
fn separator_of(lines: [Str]) -> csv.Separator {
  paired = lines.filter(line => line.bytes.count(byte => byte == '"') % 2 == 0)
  csv.guess_separator(paired.join("\n"))
}

fn rows_of(lines: [Str], separator: csv.Separator, quotes: csv.QuoteMode) -> List<SheetRow> {
  // Only empty rows are passed over.
  claim if succeeds {
    every at, text in lines {
      row = read_line(text, at + 1, separator, quotes)
      row.is_empty() or result.has(row)
    }
  }

  var rows = List<SheetRow>()
  for at, text in lines {
    row = read_line(text, at + 1, separator, quotes)
    if not row.is_empty() { rows.push(row) }
  }

  rows
}

fn SheetRow.is_empty(self) -> Bool { @cells.all(cell => unicode.trim(cell) == "") }

fn read_line(text: Str, line: Size, separator: csv.Separator, quotes: csv.QuoteMode) -> SheetRow {
  strict = csv.repair(text, separator, csv.Leniency { quotes })
  var reader = csv.reader(strict, separator)
  _ = reader.next() catch error { fail unreadable(line, error.kind) }
  SheetRow { line, cells: reader.row }
}

fn unreadable(line: Size, kind: csv.ErrorKind) -> Refusal {
  if kind != :unclosed_quote {
    return Refusal("That can't be read as a table: {csv.ParseError { line, kind }}.")
  }

  problem =
    "A quote mark (\") opens a cell that doesn't end on that line, and each row has to be one "
      + "line. Take out that mark and any like it, such as ditto marks, or the line break in the cell."
  Refusal(at_line(line, problem))
}

// A download has to keep each row on one line too, though an earlier import may have left a line
// break in a name.
pub fn on_one_line(text: Str) -> Text { text.replace("\r", " ").replace("\n", " ") }
