import icons { Icon }
import extra/data_table
import ../reports/closing_ranks { closing_ranks_csv, cutoff }
import ../rules/place { Place }
import ../rules/promises { filled }
import ../rules/round { Round }
import ./branch_table { BranchRow, PrintedTables, branch_columns, branch_rows, category_of }
import ./category { category_class }
import ./download { download_csv }

pub view ClosingRanks(round: Round, previous: Round?, number: Int) {
  live ranks = data_table.table(
    branch_rows(round.college),
    row => row.code,
    branch_columns(round.college.categories()),
  )

  <div class="row">
    <p class="muted">
      "The closing rank is the last rank that holds such a place. The bar runs from the opening rank to it."
    </p>
    <button
      class="ghost end screen-only"
      on.click={download_csv("round-{number}-closing-ranks", closing_ranks_csv(round))}
    >
      <Icon name={icons.download}/>"Download closing ranks"
    </button>
  </div>
  <data_table.Table
    table={@ranks}
    label="Closing ranks"
    cards={false}
    class="pin-first screen-only"
  >
    view cell(row, field) {
      <Field round={round} previous={previous} row={row} field={field}/>
    }
  </data_table.Table>
  <PrintedTables shown={@ranks} college={round.college} label="Closing ranks">
    view cell(row, field) {
      <Field round={round} previous={previous} row={row} field={field}/>
    }
  </PrintedTables>
  if @ranks.page_count > 1 { <data_table.Footer table={@ranks}/> }
}

view Field(round: Round, previous: Round?, row: BranchRow, field: Str) {
  if category_of(field) is some(category) {
    <Cell round={round} previous={previous} place={Place { branch: row.code, category }}/>
  } else {
    <b>{row.code}</b><small class="wide-only">{row.name}</small>
  }
}

view Cell(round: Round, previous: Round?, place: Place) {
  live vacant = round.counts.get(place) - filled(round.list, place)
  live last_rank = F64(round.list.last()?.candidate.rank else 1)

  <div class="cutoff {category_class(round.college, place.category)}">
    if cutoff(round, place) is some(ranks) {
      <div>
        <strong>"{ranks.closing}"</strong>
        if previous is some(before)
            and cutoff(before, place) is some(was)
            and was.closing != ranks.closing {
          <span class="was">" was {was.closing}"</span>
        }
      </div>
      <div class="track">
        <i
          style.left="{(100.0 * F64(ranks.opening) / @last_rank).round_to(1)}%"
          style.width="{(100.0 * F64(ranks.closing - ranks.opening) / @last_rank).round_to(1)}%"
        ></i>
      </div>
      <span class="detail">
        "from {ranks.opening}" if @vacant > 0 { ", {@vacant} vacant" }
      </span>
    } else {
      <span class="detail">
        if @vacant > 0 {
          "{@vacant} vacant"
        } else if round.college.counts.get(place) > 0 {
          "All converted to Open"
        } else {
          "No places"
        }
      </span>
    }
  </div>
}
