// A round's list, as rows for a table or a spreadsheet.
import csv
import fields
import ../rules/candidate { Status }
import ../rules/promises { Allotment }
import ../rules/round { Round }
import ./outcome { Outcome }

pub data ListRow {
  id: Int,
  rank: Int,
  name: Text,
  branch: Text,
  category: Text,
  choice: Int?,
  outcome: Outcome,
  left: Text,
  reply: Status? = none,
}

pub ListRow is fields.Fields

pub fn ListRow.of(line: Allotment) -> ListRow {
  candidate = line.candidate
  ListRow {
    id: candidate.id,
    rank: candidate.rank,
    name: candidate.label(),
    branch: line.place?.branch else "",
    category: line.place?.category else "",
    choice: line.place.map(place => Int(candidate.preference(place)) + 1),
    outcome: Outcome.of(line),
    left: if candidate.held is some(held) and line.place != held { held.label() } else { "" },
  }
}

pub fn list_csv(round: Round) -> Text {
  var sheet = csv.Writer.for_people(',')
  sheet.write_row(["Rank", "Name", "Branch", "Category", "Choice", "Outcome", "Place left"])
  for row in round.list.map(ListRow.of) {
    choice = row.choice.map(number => "{number}") else ""
    sheet.write_row([
      "{row.rank}",
      row.name,
      row.branch,
      row.category,
      choice,
      row.outcome.label,
      row.left,
    ])
  }

  sheet.take_text()
}
