// The screen that lists every candidate as they stand now.
import fields
import icons { Icon }
import extra/data_table { DataTable, actions_column, column }
import widgets/dialog
import ../desk
import ../reports/candidate_csv { candidates_csv }
import ../reports/status { silence }
import ../rules/candidate { Candidate, Status }
import ./candidate_form { CandidateForm }
import ./candidate_import { CandidateImport }
import ./candidate_sheet { CandidateSheet }
import ./category { CategoryBadge }
import ./download { download_csv }
import ./make_up { MakeUpDialog }

data Row {
  id: Int,
  rank: Int,
  name: Text,
  categories: Text,
  choices: Text,
  holds: Text,
  status: Text,
  silence: Text?,
}

Row is fields.Fields

fn Row.of(candidate: Candidate) -> Row {
  Row {
    id: candidate.id,
    rank: candidate.rank,
    name: candidate.label(),
    categories: candidate.categories.join(" "),
    choices: candidate.choices.join(" › "),
    holds: candidate.held?.label() else "",
    status: Status.of(candidate).label,
    silence: silence(candidate),
  }
}

type Popup = closed | adding | importing | making_up | editing(Candidate) | explaining(id: Int)

pub view CandidatesScreen() {
  var popup = Popup.closed
  live has_branches = not desk.current.college.branches.is_empty()

  <header>
    <hgroup>
      <h1>"Candidates"</h1>
      <p>
        "{desk.current.candidates.size.with_noun("candidate", "candidates")}."
        if not desk.current.rounds.is_empty() { " Changes apply from the next round." }
      </p>
    </hgroup>
    <div class="row screen-only">
      <button class="ghost" disabled={not @has_branches} on.click={@popup = :making_up}>
        <Icon name={icons.dices}/>"Make some up"
      </button>
      <button class="ghost" disabled={not @has_branches} on.click={@popup = :importing}>
        <Icon name={icons.upload}/>"Import"
      </button>
      <button class="primary" disabled={not @has_branches} on.click={@popup = :adding}>
        <Icon name={icons.plus}/>"Add candidate"
      </button>
    </div>
  </header>
  if not desk.current.candidates.is_empty() {
    <CandidateTable on.popup={@popup = value}/>
  } else if @has_branches {
    <p class="empty">"Nobody has applied yet. Add candidates with the buttons above."</p>
  } else {
    <div class="empty">
      <p>"Candidates need some branches to choose from."</p>
      <a class="button" href="?screen=places">"Set up the places"</a>
    </div>
  }

  match @popup {
    :closed => {}
    :importing => <CandidateImport on.close={@popup = :closed}/>
    :making_up => <MakeUpDialog on.close={@popup = :closed}/>
    :adding => <CandidateForm key="new" existing={none} on.close={@popup = :closed}/>
    :editing(candidate) => <CandidateForm
      key={candidate.id}
      existing={candidate}
      on.close={@popup = :closed}
    />
    :explaining(id) => <CandidateSheet
      id={id}
      round_at={desk.current.rounds.size - 1}
      on.close={@popup = :closed}
    />
  }
}

view CandidateTable(on.popup: Popup) {
  live columns = [
    column("rank", "Rank"),
    column("name", "Candidate", cell_class: "card-top"),
    column("categories", "Reserved categories"),
    column("choices", "Choices", cell_class: "wrap"),
    column("holds", "Holds"),
    column("status", "Status", filter: true),
    actions_column("Edit or remove", width: 96),
  ]
  live list = data_table.table(
    desk.current.candidates.map(Row.of),
    row => "{row.id}",
    @columns,
    default_sort: "rank",
  )

  fn start_editing(id: Int) {
    if desk.current.candidate(id) is some(candidate) { on.popup(:editing(candidate)) }
  }

  <DataTable table={@list} label="Candidates">
    view cell(row, field) {
      match field {
        "rank" => "{row.rank}"
        "name" => <button class="link" on.click={on.popup(:explaining(row.id))}>{row.name}</button>
        "categories" => for category in row.categories.words().list() {
          <CategoryBadge college={desk.current.college} category={category}/>
        }
        "status" => "{row.silence else row.status}"
        "actions" => <span class="row-buttons">
          <button
            class="ghost icon small"
            aria-label="Edit {row.name}"
            on.click={start_editing(row.id)}
          >
            <Icon name={icons.pencil}/>
          </button>
          <button class="ghost icon small" aria-label="Remove {row.name}" on.click={remove(row.id)}>
            <Icon name={icons.trash_2}/>
          </button>
        </span>
        else => "{@list.cell_text(row, field)}"
      }
    }
    view buttons() {
      <button
        class="ghost"
        on.click={download_csv("candidates", candidates_csv(desk.current.candidates))}
      >
        <Icon name={icons.download}/>"Download all"
      </button>
    }
  </DataTable>
}

action remove(id: Int) {
  skip if running

  seen = desk.current.candidate(id) else return
  detail = "They stay in the lists of rounds that have been run."
  if await dialog.confirm(
    "Remove {seen.label()}, rank {seen.rank}?",
    detail,
    accept: "Remove candidate",
    is_destructive: true,
  ) {
    desk.attempt((edit office) => office.remove_candidate(seen))
  }
}
