// The screen that shows each round's results.
import icons { Icon }
import widgets/dialog
import widgets/tabs
import ../desk
import ../reports/outcome { Totals }
import ../reports/status { statuses_by_id }
import ../rules/round { Round }
import ./allotment_list { AllotmentList }
import ./candidate_sheet { CandidateSheet }
import ./closing_ranks { ClosingRanks }
import ./guide { FirstSteps, Welcome }
import ./movements { Movements }
import ./next_round { NextRound }
import ./seat_map { SeatMap }

table Report    | label: Str {
  seat_map      | "Seat map"
  list          | "List and replies"
  closing_ranks | "Closing ranks"
  movements     | "Who moved"
}

pub view RoundsScreen() {
  var picked: Size? = none
  var opened: Int? = none
  live latest = Size(max(desk.current.rounds.size - 1, 0))
  live round_at = min(@picked else @latest, @latest)

  <Welcome/>
  <NextRound on.run={@picked = none}/>
  if desk.current.rounds.get(@round_at) is some(round) {
    <header>
      <h1>"Round {@round_at + 1} results"</h1>
      <RoundPicker round_at={@round_at} on.pick={@picked = value}/>
    </header>
    <Figures totals={Totals.of(round)}/>
    <Reports round={round} round_at={@round_at} on.open={@opened = value}/>
  } else {
    <FirstSteps/>
  }

  if @opened is some(id) {
    <CandidateSheet id={id} round_at={@round_at} on.close={@opened = none}/>
  }
}

view Reports(round: Round, round_at: Size, on.open: Int) {
  var shown = Report.seat_map

  <div>
    <tabs.Tabs
      id="reports"
      class="screen-only"
      aria-label="Reports"
      items={Report.all}
      selected={@shown}
      on.select={@shown = value}
    >
      view label(report) { {report.label} }
    </tabs.Tabs>
    <tabs.Panel id="reports">
      match @shown {
        :seat_map => <SeatMap
          round={round}
          replies={statuses_by_id(desk.current.candidates_after(round_at))}
          marks_changes={round_at > 0}
          on.open={on.open(value)}
        />
        :list => <AllotmentList
          key={round_at}
          round={round}
          number={round_at + 1}
          on.open={on.open(value)}
        />
        :closing_ranks => <ClosingRanks
          round={round}
          previous={desk.current.rounds.get(Int(round_at) - 1)}
          number={round_at + 1}
        />
        :movements => <Movements round={round} is_first={round_at == 0} on.open={on.open(value)}/>
      }
    </tabs.Panel>
  </div>
}

view RoundPicker(round_at: Size, on.pick: Size) {
  live count = desk.current.rounds.size

  <div class="row screen-only">
    <button class="ghost" on.click={take_back(@count)}>
      <Icon name={icons.rotate_ccw}/>"Take back round {@count}"
    </button>
    if @count > 1 {
      <div class="segmented" role="group" aria-label="Round to show">
        for at in 0..@count {
          <button aria-pressed={at == round_at} on.click={on.pick(at)}>"Round {at + 1}"</button>
        }
      </div>
    }
  </div>
}

action take_back(number: Size) {
  skip if running

  seen = desk.current.rounds.last() else return
  detail = "Candidates and places go back to how they were just before it was run. "
    + "Replies and edits made since then are lost."
  if await dialog.confirm(
    "Take back round {number}?",
    detail,
    accept: "Take back",
    is_destructive: true,
  ) {
    desk.attempt((edit office) => office.take_back_round(seen))
  }
}

view Figures(totals: Totals) {
  <dl class="stats">
    <div><dt>"Places filled"</dt><dd>"{totals.filled} of {totals.places}"</dd></div>
    <div><dt>"Newly placed"</dt><dd>"{totals.admitted}"</dd></div>
    <div><dt>"Upgraded"</dt><dd>"{totals.upgraded}"</dd></div>
    <div><dt>"Still waiting"</dt><dd>"{totals.waiting}"</dd></div>
    <div><dt>"Converted to Open"</dt><dd>"{totals.converted}"</dd></div>
  </dl>
}
