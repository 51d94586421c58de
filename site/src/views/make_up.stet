// The dialog that adds made-up candidates.
import random
import widgets/dialog
import ../desk
import ../rules/sample

type BatchSize = Int where 1 <= it <= 1000, "Make up from 1 to 1,000 at a time."

pub view MakeUpDialog(on.close) {
  var count: BatchSize? = 50

  fn make_up() {
    wanted = @count else return
    var rng = random.new(Random.below(1_000_000_000))
    if desk.attempt((edit office) => sample.add_made_up(edit office, wanted, edit rng)) {
      on.close()
    }
  }

  <dialog.Dialog aria-label="Make up candidates" on.close={on.close()}>
    <form on.submit={make_up()}>
      <h2>"Make up candidates"</h2>
      <p class="muted">
        "They get random categories and choices, and rank after everyone who is here."
      </p>
      <label>
        "How many, up to 1,000" <input inputmode="numeric" autofocus value={edit @count}/>
      </label>
      <footer>
        <button type="button" class="ghost" on.click={on.close()}>"Cancel"</button>
        <button class="primary" disabled={@count is none}>"Make them up"</button>
      </footer>
    </form>
  </dialog.Dialog>
}
