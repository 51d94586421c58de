// What a round did for each candidate, and in all.
import ../rules/place { Place }
import ../rules/promises { Allotment }
import ../rules/round { Round }

pub table Outcome | label: Str         | tone: Literal {
  admitted        | "New place"        | "primary"
  upgraded        | "Upgraded"         | "success"
  shifted         | "Changed category" | "warning"
  kept            | "Kept"             | ""
  waiting         | "No place"         | ""
  withdrawn       | "Withdrawn"        | "danger"
  lapsed          | "Lapsed"           | "danger"
}

pub fn Outcome.of(line: Allotment) -> Outcome {
  if line.candidate.decision == :withdraw { return :withdrawn }
  if line.candidate.decision == :lapse { return :lapsed }
  place = line.place else return :waiting
  held = line.candidate.held else return :admitted
  if place == held { :kept } else if place.branch == held.branch { :shifted } else { :upgraded }
}

pub data Totals {
  places: Int,
  filled: Int,
  admitted: Int,
  upgraded: Int,
  waiting: Int,
  converted: Int,
}

pub fn Totals.of(round: Round) -> Totals {
  outcomes = round.list.map(Outcome.of)
  Totals {
    places: round.counts.total(),
    filled: round.list.count(line => line.place is not none),
    admitted: outcomes.count(it => it == :admitted),
    upgraded: outcomes.count(it => it == :upgraded),
    waiting: outcomes.count(it => it == :waiting),
    converted: conversions(round).sum(conversion => conversion.count),
  }
}

pub data Conversion { place: Place, count: Int }

// The reserved places that became open in this round, in the order of conversion.
pub fn conversions(round: Round) -> List<Conversion> {
  round.college.convertible()
    .map(place => Conversion {
      place,
      count: Int(round.college.counts.get(place)) - round.counts.get(place),
    })
    .filter(conversion => conversion.count > 0)
}
