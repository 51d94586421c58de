import icons { Icon }
import ../reports/closing_ranks { closing_ranks_csv, cutoff }
import ../rules/place { Place }
import ../rules/promises { filled }
import ../rules/round { Round }
import ./branch_table { BranchTable, category_of }
import ./category { category_class }
import ./download { download_csv }

pub view ClosingRanks(round: Round, previous: Round?, number: Int) {
  <div class="row">
    <p class="muted">
      "The closing rank is the last rank that holds such a place. The bar runs from the opening rank to it."
    </p>
    <button
      class="ghost end screen-only"
      on.click={download_csv("round-{number}-closing-ranks", closing_ranks_csv(round))}
    >
      <Icon name={icons.download}/>"Download closing ranks"
    </button>
  </div>
  <BranchTable college={round.college} label="Closing ranks" pins_branch={true}>
    view cell(row, field) {
      if category_of(field) is some(category) {
        <Cell round={round} previous={previous} place={Place { branch: row.code, category }}/>
      } else {
        <b>{row.code}</b><small class="wide-only">{row.name}</small>
      }
    }
  </BranchTable>
}

view Cell(round: Round, previous: Round?, place: Place) {
  live vacant = round.counts.get(place) - filled(round.list, place)
  live last_rank = F64(round.list.last()?.candidate.rank else 1)

  <div class="cutoff {category_class(round.college, place.category)}">
    if cutoff(round, place) is some(ranks) {
      <div>
        <strong>"{ranks.closing}"</strong>
        if previous is some(before)
            and cutoff(before, place) is some(was)
            and was.closing != ranks.closing {
          <span class="was">" was {was.closing}"</span>
        }
      </div>
      <div class="track">
        <i
          style.left="{(100.0 * F64(ranks.opening) / @last_rank).round_to(1)}%"
          style.width="{(100.0 * F64(ranks.closing - ranks.opening) / @last_rank).round_to(1)}%"
        ></i>
      </div>
      <span class="detail">
        "from {ranks.opening}" if @vacant > 0 { ", {@vacant} vacant" }
      </span>
    } else {
      <span class="detail">
        if @vacant > 0 {
          "{@vacant} vacant"
        } else if round.college.counts.get(place) > 0 {
          "All converted to Open"
        } else {
          "No places"
        }
      </span>
    }
  </div>
}
