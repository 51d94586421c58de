// The rows of a spreadsheet that staff have pasted or uploaded. A row is one line, since the text
// can't show whether a quote mark is a ditto or opens a cell that takes in the lines below.
import csv
import unicode
import ../rules/refusal { Refusal }

// Lines count from 1.
pub data SheetRow { line: Size, cells: List<Text> }

// The first of these has the headings.
pub fn sheet_rows(text: Str, quotes: csv.QuoteMode) -> List<SheetRow> {
  plain = text.replace("\r\r\n", "\n").replace("\r\n", "\n").replace("\r", "\n")
  lines = plain.lines()
  rows_of(lines, separator_of(lines), quotes)
}

// The guess follows quotes from line to line, so a mark that's left open would mislead it.
fn separator_of(lines: [Str]) -> csv.Separator {
  paired = lines.filter(line => line.bytes.count(byte => byte == '"') % 2 == 0)
  csv.guess_separator(paired.join("\n"))
}

// A download has to keep each row on one line too, though an earlier import may have left a line
// break in a name.
pub fn on_one_line(text: Str) -> Text { text.replace("\r", " ").replace("\n", " ") }

fn rows_of(lines: [Str], separator: csv.Separator, quotes: csv.QuoteMode) -> List<SheetRow> {
  // Only empty rows are passed over.
  claim if succeeds {
    every at, text in lines {
      row = read_line(text, at + 1, separator, quotes)
      row.is_empty() or result.has(row)
    }
  }

  var rows = List<SheetRow>()
  for at, text in lines {
    row = read_line(text, at + 1, separator, quotes)
    if not row.is_empty() { rows.push(row) }
  }

  rows
}

fn SheetRow.is_empty(self) -> Bool { @cells.all(cell => unicode.trim(cell) == "") }

fn read_line(text: Str, line: Size, separator: csv.Separator, quotes: csv.QuoteMode) -> SheetRow {
  strict = csv.repair(text, separator, csv.Leniency { quotes })
  var reader = csv.reader(strict, separator)
  _ = reader.next() catch error { fail unreadable(line, error.kind) }
  SheetRow { line, cells: reader.row }
}

pub fn unreadable(line: Size, kind: csv.ErrorKind) -> Refusal {
  if kind != :unclosed_quote {
    return Refusal("That can't be read as a table: {csv.ParseError { line, kind }}.")
  }

  Refusal(
    "Line {line}: A quote mark (\") opens a cell that doesn't end on that line, and each row has to be one "
      + "line. Take out that mark and any like it, such as ditto marks, or the line break in the cell."
  )
}
