// The screen that shows each round's results.
import ../desk
import ../reports/outcome { Totals }
import ./seat_map { SeatMap }

pub view RoundsScreen() {
  live round_at = Size(max(desk.current.rounds.size - 1, 0))

  if desk.current.rounds.get(@round_at) is some(round) {
    <header><h1>"Round {@round_at + 1}"</h1></header>
    <Figures totals={Totals.of(round)}/>
    <div>
      <SeatMap
        round={round}
        replies={desk.current.replies_to(@round_at)}
        marks_changes={@round_at > 0}
      />
    </div>
  }
}

view Figures(totals: Totals) {
  <dl class="stats">
    <div><dt>"Places filled"</dt><dd>"{totals.filled} of {totals.places}"</dd></div>
    <div><dt>"Newly placed"</dt><dd>"{totals.admitted}"</dd></div>
    <div><dt>"Upgraded"</dt><dd>"{totals.upgraded}"</dd></div>
    <div><dt>"Still waiting"</dt><dd>"{totals.waiting}"</dd></div>
    <div><dt>"Converted to Open"</dt><dd>"{totals.converted}"</dd></div>
  </dl>
}
