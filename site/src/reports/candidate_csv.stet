// Candidates to and from a spreadsheet.
import csv
import unicode
import ../rules/candidate { Candidate, parse_rank }
import ../rules/college { College, find_code }
import ../rules/office { Application, Office }
import ../rules/refusal { Refusal }

const headings: List<Text> = ["Rank", "Name", "Categories", "Choices"]

// These are the usual ways to write that someone has no reserved category.
const unreserved_words: List<Text> = ["Open", "General", "GEN", "UR", "-"]

pub fn candidates_csv(candidates: [Candidate]) -> Text {
  var sheet = csv.Writer.for_people(',')
  sheet.write_row(headings)
  for it in candidates {
    sheet.write_row(["{it.rank}", it.name, it.categories.join(" "), it.choices.join(" ")])
  }

  sheet.take_text()
}

// Adds each row that's acceptable, and returns a sentence about each that isn't.
pub fn add_from_csv(edit office: Office, text: Str) -> List<Text> {
  add_rows(edit office, text) catch error { ["That can't be read as a table: {error}."] }
}

// The headings of the columns that an import leaves out, for staff to check.
pub fn skipped_columns(text: Str) -> List<Text> {
  (sheet, separator) = repaired(text)

  // A table that can't be read is reported by add_from_csv.
  rows = csv.named_reader(sheet, separator) catch _ { return [] }
  rows.names.filter(name => not name.is_blank() and find_code(headings, unicode.trim(name)) is none)
}

fn repaired(text: Str) -> (Text, csv.Separator) {
  separator = csv.guess_separator(text)
  (csv.repair(text, separator), separator)
}

fn add_rows(edit office: Office, text: Str) -> List<Text> {
  (sheet, separator) = repaired(text)
  var rows = csv.named_reader(sheet, separator)
  rows.rename_columns(name => unicode.trim(name).lower_ascii())

  // Categories is required, since a misspelled heading would cost everyone their reservation.
  if not ["rank", "categories", "choices"].all(name => rows.names.has(name)) {
    return ["The first row has to have the headings Rank, Categories and Choices."]
  }

  var problems = List<Text>()
  while rows.next() {
    if rows.row.all(cell => cell.is_blank()) { continue }
    office.add_candidate(application_in(rows, office.college)) catch refusal {
      problems.push("Line {rows.line}: {refusal.reason}")
    }
  }

  problems
}

fn application_in(row: csv.Reader, college: College) -> Application {
  for at, value in row.row {
    if row.names[at].is_blank() and not value.is_blank() {
      fail Refusal("“{value}” has no heading. Put all of a candidate's choices in one cell.")
    }
  }

  categories = codes_in(cell(row, "categories"), college.reserved)
  Application {
    name: cell(row, "name"),
    rank: parse_rank(cell(row, "rank")),
    categories: categories.filter(
      it => college.reserved.has(it) or find_code(unreserved_words, it) is none
    ),
    choices: codes_in(cell(row, "choices"), college.branch_codes()),
  }
}

fn cell(row: csv.Reader, column: Str) -> Text {
  csv.unescape_formula(unicode.trim(row.get(column) else ""))
}

fn codes_in(text: Str, known: [Text]) -> List<Text> {
  spaced = text.replace(",", " ").replace(";", " ").replace(">", " ")
  unicode.words(spaced).map(word => find_code(known, word) else word)
}
