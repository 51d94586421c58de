// The dialog that adds a candidate, or edits one.
import icons { Icon }
import extra/sortable { Sortable }
import widgets/dialog
import ../desk
import ../rules/candidate { Candidate, parse_rank }
import ../rules/office { Application }
import ./unsaved { AskBeforeLeaving }

pub view CandidateForm(existing: Candidate?, on.close) {
  var name: Text = existing?.name else ""
  var rank = existing.map(it => "{it.rank}") else ""
  var categories: List<Text> = existing?.categories else []
  var choices: List<Text> = existing?.choices else []
  live entered = (@name, @rank, @categories, @choices)
  var at_first = @entered
  var problem = ""
  var notice = ""

  fn save() -> Bool {
    (@problem, @notice) = ("", "")
    desk.change((edit office) => {
      application = Application {
        name: @name,
        rank: parse_rank(@rank),
        categories: @categories,
        choices: @choices,
      }

      match existing {
        some(candidate) => office.update_candidate(candidate, application)
        none => office.add_candidate(application)
      }
    }) catch refusal {
      @problem = refusal.reason
      return false
    }

    true
  }

  fn start_another() {
    @notice = "Added rank {@rank.trim()}."
    (@name, @rank, @categories, @choices) = ("", "", [], [])
    Window.focus("rank")
  }

  title = if existing is none { "New candidate" } else { "Edit candidate" }

  if @entered != @at_first { <AskBeforeLeaving/> }

  // A stray click outside mustn't throw away a half-filled form.
  <dialog.AlertDialog aria-label={title} on.close={on.close()}>
    <form on.submit={if save() { on.close() }}>
      <h2>{title}</h2>
      <div class="identity">
        <label>
          "Rank"
          <input id="rank" inputmode="numeric" autocomplete="off" autofocus value={edit @rank}/>
        </label>
        <label>"Name (optional)" <input autocomplete="off" value={edit @name}/></label>
      </div>
      <CategoryPicker categories={edit @categories}/>
      <ChoicePicker choices={edit @choices}/>
      if @problem != "" { <p class="alert danger" role="alert">{@problem}</p> }
      if @notice != "" { <p class="success" role="status">{@notice}</p> }
      <footer>
        <button type="button" class="ghost" on.click={on.close()}>"Cancel"</button>
        if existing is none {
          <button type="button" on.click={if save() { start_another() }}>
            "Save and add another"
          </button>
        }
        <button class="primary">"Save"</button>
      </footer>
    </form>
  </dialog.AlertDialog>
}

view CategoryPicker(edit categories: List<Text>) {
  if desk.current.college.reserved.is_empty() { return }
  <fieldset>
    <legend>"Reserved categories they qualify for"</legend>
    <div class="row">
      for code in desk.current.college.reserved {
        <label>
          <input
            type="checkbox"
            checked={@categories.has(code)}
            on.change={
              if checked { @categories.push(code) } else { @categories.retain(it => it != code) }
            }
          />
          {code}
        </label>
      }
    </div>
  </fieldset>
}

view ChoicePicker(edit choices: List<Text>) {
  live college = desk.current.college

  <fieldset>
    <legend>"Branches, favourite first"</legend>
    if not @choices.is_empty() {
      <Sortable
        items={@choices}
        id={code => code}
        name={code => code}
        label="Choices"
        on.move={value.apply(edit @choices, code => code)}
      >
        view row(code) {
          <div class="row choice">
            <span>"{(@choices.find(code) else 0) + 1}. {@college.branch_name(code)}"</span>
            <button
              type="button"
              class="ghost icon small end"
              aria-label="Drop {code}"
              on.click={@choices.retain(it => it != code)}
            >
              <Icon name={icons.x}/>
            </button>
          </div>
        }
      </Sortable>
    }
    <div class="row" tabindex="-1">
      for branch in @college.branches if not @choices.has(branch.code) {
        <button
          type="button"
          class="small"
          aria-label="Choose {branch.code}"
          data-tip={branch.name}
          on.click={@choices.push(branch.code)}
        >
          <Icon name={icons.plus}/>{branch.code}
        </button>
      }
    </div>
  </fieldset>
}
