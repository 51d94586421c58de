// Candidates to and from a spreadsheet.
import csv
import unicode
import ../rules/candidate { Candidate, parse_rank }
import ../rules/college { College, find_code }
import ../rules/office { Application, Office }
import ../rules/refusal { Refusal }
import ./sheet { SheetRow, on_one_line, sheet_rows, unreadable }

const headings: List<Text> = ["Rank", "Name", "Categories", "Choices"]

// These are the usual ways to write that someone has no reserved category.
const unreserved_words: List<Text> = ["Open", "General", "GEN", "UR", "-"]

pub fn candidates_csv(candidates: [Candidate]) -> Text {
  var sheet = csv.Writer.for_people(',')
  sheet.write_row(headings)
  for it in candidates {
    name = on_one_line(it.name)
    sheet.write_row(["{it.rank}", name, it.categories.join(" "), it.choices.join(" ")])
  }

  sheet.take_text()
}

// Adds each row that's acceptable, and returns a sentence about each that isn't.
pub fn add_from_csv(edit office: Office, text: Str) -> List<Text> {
  {
    rows = sheet_rows(text, :strict)
    columns = columns_of(rows)
    add_rows(edit office, columns, rows[1..])
  } catch refusal {
    [refusal.reason]
  }
}

// The headings of the columns that an import leaves out, for staff to check.
pub fn skipped_columns(text: Str) -> List<Text> {
  // A table that can't be read is reported by add_from_csv.
  rows = sheet_rows(text, :strict) catch _ { return [] }
  first = rows.first() else return []
  first.cells.filter(
    name => not name.is_blank() and find_code(headings, unicode.trim(name)) is none
  )
}

// The headings in lower case, if each names one column and every row has a cell under each.
fn columns_of(rows: [SheetRow]) -> List<Text> {
  columns: List<Text> = (rows.first()?.cells else []).map(name => unicode.trim(name).lower_ascii())
  named = columns.filter(name => name != "")
  if Set.of(named).size < named.size { fail unreadable(rows[0].line, :duplicate_column) }

  // Categories is required, since a misspelled heading would cost everyone their reservation.
  if not ["rank", "categories", "choices"].all(name => columns.has(name)) {
    fail Refusal("The first row has to have the headings Rank, Categories and Choices.")
  }

  if rows.first_where(row => row.cells.size != columns.size) is some(row) {
    fail unreadable(row.line, :wrong_cell_count)
  }

  columns
}

fn add_rows(edit office: Office, columns: [Text], rows: [SheetRow]) -> List<Text> {
  // Each row adds a candidate or is reported.
  claim office.candidates.size + result.size == old office.candidates.size + rows.size

  var problems = List<Text>()
  for row in rows {
    office.add_candidate(application_in(row.cells, columns, office.college)) catch refusal {
      problems.push("Line {row.line}: {refusal.reason}")
    }
  }

  problems
}

fn application_in(row: [Text], columns: [Text], college: College) -> Application {
  for at, value in row {
    if columns[at].is_blank() and not value.is_blank() {
      fail Refusal("“{value}” has no heading. Put all of a candidate's choices in one cell.")
    }
  }

  categories = codes_in(cell(row, columns.find("categories")), college.reserved)
  Application {
    name: cell(row, columns.find("name")),
    rank: parse_rank(cell(row, columns.find("rank"))),
    categories: categories.filter(
      it => college.reserved.has(it) or find_code(unreserved_words, it) is none
    ),
    choices: codes_in(cell(row, columns.find("choices")), college.branch_codes()),
  }
}

fn cell(row: [Text], column: Size?) -> Text {
  at = column else return ""
  csv.unescape_formula(unicode.trim(row[at]))
}

fn codes_in(text: Str, known: [Text]) -> List<Text> {
  spaced = text.replace(",", " ").replace(";", " ").replace(">", " ")
  unicode.words(spaced).map(word => find_code(known, word) else word)
}
