// One candidate: where they stand now, and what happened to them in each round.
import icons { Icon }
import widgets/dialog
import ../desk
import ../reports/explanation { as_choice, as_they_were, headline, in_words, outlook }
import ../reports/reasons { steps }
import ../reports/status { silence }
import ../rules/candidate { Candidate }
import ../rules/place { open_category }
import ../rules/promises { Allotment }
import ../rules/round { Round }
import ./category { CategoryBadge }
import ./reply { ReplyButtons }

// The round at `round_at` starts out unfolded.
pub view CandidateSheet(id: Int, round_at: Int, on.close) {
  live current = desk.current.candidate(id)

  // Someone who has been removed is still in the rounds that they took part in.
  live last_seen = desk.current.rounds.filter_map(round => round.line_of(id)).last()?.candidate

  candidate = @current else @last_seen else return

  <dialog.Sheet
    side={:right}
    class="candidate-sheet"
    aria-label={candidate.label()}
    on.close={on.close()}
  >
    <div class="stack">
      <Heading candidate={candidate} on.close={on.close()}/>
      if @current is none {
        <p class="alert">"This candidate has since been removed."</p>
      } else {
        <Standing candidate={candidate}/>
      }
      for at, round in reverse desk.current.rounds key at {
        line = round.line_of(id) else continue
        <details open={at == round_at}>
          // A folded round is read out and printed too, so the note is beside its headline.
          <summary>
            <span>
              <b>"Round {at + 1}. "</b>
              {headline(line)}
              if as_they_were(line.candidate, candidate) is some(note) { " " <b>{note}</b> }
            </span>
          </summary>
          <Steps round={round} line={line}/>
        </details>
      }
    </div>
  </dialog.Sheet>
}

view Heading(candidate: Candidate, on.close) {
  <div class="heading">
    <div>
      <h2>{candidate.label()}</h2>
      <div class="row">
        "Rank {candidate.rank}"
        for category in [open_category] + candidate.categories {
          <CategoryBadge college={desk.current.college} category={category}/>
        }
      </div>
    </div>
    <button
      class="ghost icon screen-only"
      aria-label="Print explanation"
      data-tip="Print"
      on.click={Window.print()}
    >
      <Icon name={icons.printer}/>
    </button>
    <button class="ghost icon screen-only" aria-label="Close" autofocus on.click={on.close()}>
      <Icon name={icons.x}/>
    </button>
  </div>
}

view Standing(candidate: Candidate) {
  <div class="standing">
    <b>
      if candidate.held is some(place) {
        "Holds {as_choice(candidate, place)}"
      } else {
        "Holds no place"
      }
    </b>
    if silence(candidate) is some(said) { <span class="status warning">{said}</span> }
    <div class="screen-only"><ReplyButtons candidate={candidate}/></div>
    <p class="muted" role="status">{outlook(candidate)}</p>
  </div>
}

view Steps(round: Round, line: Allotment) {
  <ol class="steps">
    for step in steps(round, line) {
      <li class={step.verdict.name}>
        <div class="choice">
          <b>{round.college.branch_name(step.branch)}</b>
          <span class="badge" class.success={step.verdict == :given}>{step.verdict.label}</span>
        </div>
        for reason in step.reasons {
          <div class="reason">
            <CategoryBadge college={round.college} category={reason.category}/>
            <p>{in_words(reason.cause)}</p>
          </div>
        }
      </li>
    }
  </ol>
}
