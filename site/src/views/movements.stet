// What a round changed: the places that it converted, and who moved into whose place.
import icons { Icon }
import ../reports/chains { LeftOver, left_overs }
import ../reports/outcome { Outcome, conversions }
import ../rules/promises { Allotment }
import ../rules/round { Round }

pub view Movements(round: Round, is_first: Bool, on.open: Int) {
  live converted =
    conversions(round).map(it => "{it.count} {it.place.category} in {it.place.branch}")
  live found = chains.chains(round).sorted_by(chain => -chain.size)
  live ends = left_overs(round, @found)

  <div class="stack">
    if not @converted.is_empty() {
      <p class="converted"><b>"Converted to Open: "</b>"{@converted.join(", ")}."</p>
    }
    if is_first {
      <p class="empty">
        "Every place is new in the first round. From the second, this shows who moved into whose place."
      </p>
    } else if @found.is_empty() {
      <p class="empty">"Nobody moved in this round."</p>
    } else {
      <p class="muted">
        "Read each row from the left. Each person takes the place that the one before them gave up."
      </p>
      for at, chain in @found key at {
        <Chain chain={chain} left_over={@ends[at]} on.open={on.open(value)}/>
      }
    }
  </div>
}

view Chain(chain: [Allotment], left_over: LeftOver?, on.open: Int) {
  <ol class="chain">
    for at, move in chain key move.candidate.id {
      <li>
        if at > 0 { <Icon name={icons.chevron_right}/> }
        <button class="plain move {Outcome.of(move).name}" on.click={on.open(move.candidate.id)}>
          <span>
            <b>{move.candidate.label()}</b><span class="muted">" rank {move.candidate.rank}"</span>
          </span>
          <small>{describe(move)}</small>
        </button>
      </li>
    }
    if left_over is some(end) {
      <li>
        <Icon name={icons.chevron_right}/>
        <span class="move left-over">
          match end {
            :vacant(place) => { <b>"Nobody"</b><small>"takes {place.label()}"</small> }
            :converted(place) => { <b>{place.label()}</b><small>"converts to Open"</small> }
          }
        </span>
      </li>
    }
  </ol>
}

fn describe(move: Allotment) -> Text {
  match (move.candidate.held, move.place) {
    (some(held), some(place)) => "{held.label()} → {place.label()}"
    (some(held), none) if move.candidate.decision == :lapse =>
      "didn't reply, so loses {held.label()}"
    (some(held), none) => "withdraws from {held.label()}"
    (none, some(place)) => "gets {place.label()}"
    (none, none) => "has no place"
  }
}
