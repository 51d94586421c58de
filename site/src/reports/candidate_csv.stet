// Candidates to and from a spreadsheet.
import csv
import unicode
import ../rules/candidate { Candidate, parse_rank }
import ../rules/college { College, find_code }
import ../rules/office { Application, Office }
import ../rules/refusal { Refusal }
import ./sheet { Sheet, SheetRow, at_line, candidate_rules, on_one_line }

// These are the usual ways to write that someone has no reserved category.
const unreserved_words: List<Text> = ["Open", "General", "GEN", "UR", "-"]

pub fn candidates_csv(candidates: [Candidate]) -> Text {
  var sheet = csv.Writer.for_people(',')
  sheet.write_row(candidate_rules.headings)
  for it in candidates {
    name = on_one_line(it.name)
    sheet.write_row(["{it.rank}", name, it.categories.join(" "), it.choices.join(" ")])
  }

  sheet.take_text()
}

// `problems` has a sentence about each wrong line, or about the whole sheet. `skipped_columns` has
// the headings of those that are left out, for staff to check.
pub data Imported { added: Int = 0, problems: List<Text> = [], skipped_columns: List<Text> = [] }

// Adds each row that's acceptable.
pub fn add_from_csv(edit office: Office, text: Str) -> Imported {
  sheet = Sheet.read(text, candidate_rules) catch refusal {
    return Imported { problems: [refusal.reason] }
  }

  skipped_columns = sheet.other_headings()
  sheet.check_layout() catch refusal {
    return Imported { problems: [refusal.reason], skipped_columns }
  }

  problems = add_rows(edit office, sheet)
  Imported { added: sheet.rows.size - problems.size, problems, skipped_columns }
}

fn add_rows(edit office: Office, sheet: Sheet) -> List<Text> {
  // Each row adds a candidate or is reported.
  claim office.candidates.size + result.size == old office.candidates.size + sheet.rows.size

  var problems = List<Text>()
  for row in sheet.rows {
    office.add_candidate(application_in(sheet, row, office.college)) catch refusal {
      problems.push(at_line(row.line, refusal.reason))
    }
  }

  problems
}

fn application_in(sheet: Sheet, row: SheetRow, college: College) -> Application {
  for at, value in row.cells {
    if sheet.columns[at].is_blank() and not value.is_blank() {
      fail Refusal("“{value}” has no heading. Put all of a candidate's choices in one cell.")
    }
  }

  // A download marks any cell that looks like a formula, and the mark mustn't be stored.
  name = csv.unescape_formula(sheet.cell(row, "name"))
  rank = csv.unescape_formula(sheet.cell(row, "rank"))
  categories = csv.unescape_formula(sheet.cell(row, "categories"))
  choices = csv.unescape_formula(sheet.cell(row, "choices"))
  Application {
    name,
    rank: parse_rank(rank),
    categories: codes_in(categories, college.reserved)
      .filter(it => college.reserved.has(it) or find_code(unreserved_words, it) is none),
    choices: codes_in(choices, college.branch_codes()),
  }
}

fn codes_in(text: Str, known: [Text]) -> List<Text> {
  spaced = text.replace(",", " ").replace(";", " ").replace(">", " ")
  unicode.words(spaced).map(word => find_code(known, word) else word)
}
