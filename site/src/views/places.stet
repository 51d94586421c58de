// The screen where staff say how many places there are, and in which order they convert.
import icons { Icon }
import extra/data_table { Column, actions_column, column }
import widgets/dialog
import ../desk
import ../rules/allot { holders }
import ../rules/place { Place }
import ../rules/refusal { Refusal }
import ./branch_table { BranchRow, BranchTable, category_of }
import ./category { category_class }
import ./conversion_order { ConversionOrder }
import ./unsaved { AskBeforeLeaving, SavedField }

pub view PlacesScreen() {
  live college = desk.current.college

  <header>
    <hgroup>
      <h1>"Places"</h1>
      <p>
        "{@college.counts.total().with_noun("place", "places")} in {@college.branches.size.with_noun("branch", "branches")}."
        if not desk.current.rounds.is_empty() {
          " These include conversions so far, and changes apply from the next round."
        }
      </p>
    </hgroup>
  </header>
  if @college.branches.is_empty() {
    <p class="empty">"Start by adding a branch of study. You can then fill in its places."</p>
  } else {
    <Matrix/>
  }
  <div class="columns">
    <section class="wide stack"><ConversionOrder/></section>
    <section class="stack"><NewBranch/></section>
    <section class="stack"><NewCategory/></section>
  </div>
}

view Matrix() {
  live college = desk.current.college
  live extra_columns: List<Column> = [
    column("total", "Total", numeric: true, has_data: false),
    actions_column("Remove"),
  ]

  <BranchTable college={@college} label="Places" extra_columns={@extra_columns}>
    view cell(row, field) {
      match (field, category_of(field)) {
        (_, some(category)) => <CountField place={Place { branch: row.code, category }}/>
        ("code", _) => <BranchName row={row}/>
        ("total", _) => <b class="total">"{@college.count_of(@college.places_in(row.code))}"</b>
        else => <button
          class="ghost icon"
          aria-label="Remove {row.code}"
          on.click={remove_branch(row.code)}
        >
          <Icon name={icons.trash_2}/>
        </button>
      }
    }
    view printed_cell(row, field) {
      if category_of(field) is some(category) {
        place = Place { branch: row.code, category }
        <div class="count"><b>"{@college.counts.get(place)}"</b><Held place={place}/></div>
      } else {
        <b>{row.code}</b>
        <small>{row.name}</small>
        <small>"{@college.count_of(@college.places_in(row.code))} in all"</small>
      }
    }
  </BranchTable>
}

view BranchName(row: BranchRow) {
  <div class="branch-name">
    <b>{row.code}</b>
    <SavedField
      aria-label="Name of {row.code}"
      saved={row.name}
      on.save={desk.attempt((edit office) => office.rename_branch(row.code, value))}
    />
  </div>
}

view CountField(place: Place) {
  <div class="count {category_class(desk.current.college, place.category)}">
    <SavedField
      inputmode="numeric"
      aria-label="Places in {place.label()}"
      saved="{desk.current.college.counts.get(place)}"
      on.save={desk.attempt((edit office) => office.set_count(place, parse_count(value)))}
    />
    <Held place={place}/>
  </div>
}

view Held(place: Place) {
  if desk.current.rounds.is_empty() { return }
  <small>"{holders(desk.current.candidates, place)} held"</small>
}

fn parse_count(typed: Str) -> Size {
  if typed.trim().to_int() is some(count) and 0 <= count <= 99_999 { return Size(count) }
  fail Refusal("Enter a whole number of places, from 0 to 99,999.")
}

action remove_branch(code: Text) {
  skip if running

  detail = "Its places go, and it's taken off every candidate's choices."
  if await dialog.confirm("Remove {code}?", detail, accept: "Remove branch", is_destructive: true) {
    desk.attempt((edit office) => office.remove_branch(code))
  }
}

view NewBranch() {
  var code = ""
  var name = ""

  fn add() {
    if not desk.attempt((edit office) => office.add_branch(@code, @name)) { return }
    (@code, @name) = ("", "")
    Window.focus("branch-code")
  }

  if @code != "" or @name != "" { <AskBeforeLeaving/> }
  <h2>"New branch"</h2>
  <form on.submit={add()}>
    <label>"Branch code" <input id="branch-code" placeholder="e.g. MIN" value={edit @code}/></label>
    <label>"Branch name" <input placeholder="e.g. Mining" value={edit @name}/></label>
    <footer><button disabled={@code.is_blank()}>"Add branch"</button></footer>
  </form>
}

view NewCategory() {
  var code = ""

  if @code != "" { <AskBeforeLeaving/> }
  <h2>"New reserved category"</h2>
  <form on.submit={if desk.attempt((edit office) => office.add_category(@code)) { @code = "" }}>
    <label>"Category code" <input placeholder="e.g. OBC-NCL" value={edit @code}/></label>
    <small class="muted">
      "Everyone tries Open first, and then their own categories in the order of the table's columns."
    </small>
    <footer><button disabled={@code.is_blank()}>"Add category"</button></footer>
  </form>
}
