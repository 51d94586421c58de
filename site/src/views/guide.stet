// What a newcomer is told: a welcome, the steps to a first round, and the rules.
import icons { Icon }
import widgets/dialog
import ../desk
import ../welcome
import ./file_menu { start_empty_college }

pub view Welcome() {
  var is_reading = false

  if not welcome.is_due { return }
  <div class="welcome screen-only">
    <p>
      <b>"This is a made-up college. "</b>
      "Record who freezes or withdraws, and run the next round to see who moves up."
    </p>
    <button class="link" on.click={@is_reading = true}>"Read the rules"</button>
    <button class="link" on.click={start_empty_college()}>"Start your own"</button>
    <button class="ghost icon small" aria-label="Dismiss the welcome" on.click={welcome.dismiss()}>
      <Icon name={icons.x}/>
    </button>
  </div>
  if @is_reading { <Rules on.close={@is_reading = false}/> }
}

pub view FirstSteps() {
  <header>
    <hgroup>
      <h1>"No round has been run yet"</h1><p>"It takes three steps to get the first list."</p>
    </hgroup>
  </header>
  <div class="columns first-steps">
    <div class="card stack">
      <h2>"1. Places"</h2>
      <p>"Add your branches and reserved categories, and say how many places each has."</p>
      <a href="?screen=places">
        "{desk.current.college.counts.total().with_noun("place", "places")} so far"
      </a>
    </div>
    <div class="card stack">
      <h2>"2. Candidates"</h2>
      <p>"Enter their ranks, categories and choices, import a spreadsheet, or make some up."</p>
      <a href="?screen=candidates">
        "{desk.current.candidates.size.with_noun("candidate", "candidates")} so far"
      </a>
    </div>
    <div class="card stack">
      <h2>"3. Rounds"</h2>
      <p>
        "Run round 1 with the button above. Then record who freezes or withdraws, and run another."
      </p>
    </div>
  </div>
}

pub view RulesButton() {
  var is_reading = false

  <button
    class="ghost icon"
    aria-label="How it works"
    data-tip="How it works"
    on.click={@is_reading = true}
  >
    <Icon name={icons.info}/>
  </button>
  if @is_reading { <Rules on.close={@is_reading = false}/> }
}

view Rules(on.close) {
  <dialog.Dialog class="rules" aria-label="How places are allotted" on.close={on.close()}>
    <div class="stack">
      <h2 tabindex="-1" autofocus>"How places are allotted"</h2>
      <p>
        "Everyone applies to their favourite branch, first for an Open place and then in their own "
        "categories. The best ranks are held for the time being, and the rest try their next choice, "
        "until nobody stronger applies. This is called deferred acceptance."
      </p>
      <h3>"Between rounds, a candidate can"</h3>
      <ul>
        <li><b>"Float: "</b>"keep their place while trying for a better choice."</li>
        <li>
          <b>"Freeze: "</b>
          "keep that branch, and stop competing for any other. From a reserved place they move to Open "
          "in that branch once it has room at their rank, and their place is given out again. They stay "
          "frozen, and owe no new reply."
        </li>
        <li><b>"Withdraw: "</b>"leave, which frees their place in the next round."</li>
      </ul>
      <h3>"If they don't reply"</h3>
      <ul>
        <li>
          <b>"Awaited: "</b>
          "someone who had no place and gets one is awaited since that round, until "
          "a reply is recorded. Meanwhile they compete as if floating. Once they've replied, an upgrade "
          "or a change of category needs no new reply."
        </li>
        <li>
          <b>"Lapsed: "</b>
          "with Release places, staff choose a round, and everyone awaited since then "
          "or earlier lapses. Nobody lapses in any other way. They lose their place in the next round, "
          "unless they float or freeze first. After that they may wait again, with no claim on it."
        </li>
      </ul>
      <h3>"Replies from a spreadsheet"</h3>
      <p>
        "Download the awaited, fill in the Reply column, and import it. A holder may Float, Freeze or "
        "Withdraw, and anyone else may Wait or Withdraw. A blank Reply is skipped, and one wrong line "
        "refuses the whole import. The page asks before it changes a freeze, a withdrawal or a lapse. "
        "One Undo takes back a whole import or release."
      </p>
      <h3>"In every round"</h3>
      <ul>
        <li>"Nobody holds two places, and no category exceeds its count."</li>
        <li>"Someone who floats never ends up with a worse choice."</li>
        <li>
          "Someone who has frozen stays in their branch, in the category that they held or in Open."
        </li>
        <li>
          "Nobody who's still competing sees a place that they prefer, and qualify for, newly given to a lower rank."
        </li>
        <li>
          "A reserved place converts to Open only if staff allow it, no eligible candidate wants it, and "
          "someone then takes it. Each branch converts them in staff's order, and the rest stay reserved."
        </li>
      </ul>
      <p class="muted">"Your data stays in this browser. The File menu downloads a backup."</p>
      <button on.click={on.close()}>"Close"</button>
    </div>
  </dialog.Dialog>
}
