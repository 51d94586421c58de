// A round's list. While it's the latest, replies can be recorded on it, one by one or many at once.
import icons { Icon }
import extra/data_table { DataTable, FilterOption, column }
import ../desk
import ../reports/allotment_list { ListRow, list_csv }
import ../reports/explanation { ordinal }
import ../reports/outcome { Outcome }
import ../reports/status { silence, statuses_by_id }
import ../rules/candidate { Status }
import ../rules/college { College }
import ../rules/round { Round }
import ./bulk_reply { BulkReplyButtons }
import ./category { CategoryBadge }
import ./download { download_csv }
import ./reply { ReplyButtons }

fn columns(takes_replies: Bool) -> List<data_table.Column> {
  outcomes = Outcome.all.map(it => FilterOption { value: it.name, label: it.label })
  replies = Status.all.map(it => FilterOption { value: it.name, label: it.label })
  var shown: List<data_table.Column> = [
    column("rank", "Rank"),
    column("name", "Candidate", cell_class: "card-top"),
    column("branch", "Branch", filter: true),
    column("category", "Category", filter: true),
    column("choice", "Choice"),
    column("outcome", "Outcome", options: outcomes),
  ]
  if takes_replies {
    shown.push(column("reply", "Reply", sortable: false, options: replies, searchable: false))
  }

  shown
}

pub view AllotmentList(round: Round, number: Int, on.open: Int) {
  live is_latest = number == desk.current.rounds.size
  live replies = statuses_by_id(desk.current.candidates)
  live rows =
    round.list.map(line => ListRow { ..ListRow.of(line), reply: @replies.get(line.candidate.id) })
  live list = data_table.table(
    @rows,
    row => "{row.id}",
    columns(@is_latest),
    default_sort: "rank",
    selectable: @is_latest,
  )

  // The list still has anyone who has been removed since the round, but they can't reply.
  live chosen = desk.current.candidates.filter(it => @list.selected.has("{it.id}"))

  <div class="allotment-list">
    <DataTable table={@list} label="Allotment list">
      view cell(row, field) {
        <Cell college={round.college} row={row} field={field} on.open={on.open(row.id)}/>
      }
      view buttons() {
        if @is_latest and not @chosen.is_empty() {
          <BulkReplyButtons chosen={@chosen} on.record={@list.clear_selection()}/>
        }
        <button class="ghost" on.click={download_csv("round-{number}-list", list_csv(round))}>
          <Icon name={icons.download}/>"Download whole list"
        </button>
      }
    </DataTable>

    // Paper has no pages to turn or filters to see, so this says how much of the list it has.
    <p class="print-only muted">
      "{@list.page.size} of {round.list.size.with_noun("candidate", "candidates")}"
    </p>
  </div>
}

view Cell(college: College, row: ListRow, field: Str, on.open) {
  match field {
    "rank" => "{row.rank}"
    "name" => <button class="link" on.click={on.open()}>{row.name}</button>
    "branch" => <b>{row.branch}</b>
    "category" => if row.category != "" {
      <CategoryBadge college={college} category={row.category}/>
    }
    "choice" => "{row.choice.map(ordinal) else ""}"
    "outcome" => {
      <span class="status {row.outcome.tone}">{row.outcome.label}</span>
      if row.left != "" { <small class="muted">" from {row.left}"</small> }
    }
    else => if desk.current.candidate(row.id) is some(candidate) {
      <span class="print-only">{Status.of(candidate).label}</span>
      <div class="reply-cell screen-only">
        <ReplyButtons candidate={candidate}/>
        if silence(candidate) is some(said) { <small class="silence muted">{said}</small> }
      </div>
    }
  }
}
