// The best and the last rank that hold each kind of place after a round.
import csv
import ../rules/place { Place }
import ../rules/promises { filled }
import ../rules/round { Round }

pub data Cutoff { opening: Int, closing: Int }

pub fn cutoff(round: Round, place: Place) -> Cutoff? {
  claim (result is none) == every line in round.list { line.place != place }
  claim if result is some(ranks) {
    (every line in round.list {
      if line.place == place { ranks.opening <= line.candidate.rank <= ranks.closing }
    })
      and (any line in round.list { line.place == place and line.candidate.rank == ranks.opening })
      and (any line in round.list { line.place == place and line.candidate.rank == ranks.closing })
  }

  held = round.lines_at(place).map(line => Int(line.candidate.rank))
  Cutoff { opening: try held.min(), closing: try held.max() }
}

pub fn closing_ranks_csv(round: Round) -> Text {
  var sheet = csv.Writer.for_people(',')
  sheet.write_row(["Branch", "Category", "Places", "Filled", "Opening rank", "Closing rank"])
  for place in round.college.branches.flat_map(branch => round.college.places_in(branch.code)) {
    ranks = cutoff(round, place)
    sheet.write_row([
      place.branch,
      place.category,
      "{round.counts.get(place)}",
      "{filled(round.list, place)}",
      ranks.map(it => "{it.opening}") else "",
      ranks.map(it => "{it.closing}") else "",
    ])
  }

  sheet.take_text()
}
