// Every place in the college as a tile, with the rank of whoever holds it.
import icons { Icon }
import ../reports/outcome { Outcome }
import ../rules/candidate { Status }
import ../rules/place { Place }
import ../rules/promises { Allotment }
import ../rules/round { Round }
import ./category { category_class }

// Past this many in a group, one tile stands for all of its vacant places.
const most_vacant_tiles = 8

// `marks_changes` picks out those who moved, which in the first round would be everyone.
pub view SeatMap(round: Round, replies: Map<Int, Status>, marks_changes: Bool, on.open: Int) {
  <Legend marks_changes={marks_changes}/>
  for branch in round.college.branches {
    places = round.college.places_in(branch.code)
    total = places.sum(place => round.counts.get(place))
    filled = round.list.count(line => line.place?.branch == branch.code)
    <div class="branch" role="group" aria-label={branch.name}>
      <div class="branch-title">
        <h3>{branch.code}</h3>
        <span>{branch.name}</span>
        <small class="muted">"{filled} of {total} filled"</small>
      </div>
      <div class="groups">
        for place in places if round.counts.get(place) > 0 key place.category {
          <Group
            round={round}
            place={place}
            replies={replies}
            marks_changes={marks_changes}
            on.open={on.open(value)}
          />
        }
      </div>
    </div>
  }
}

view Group(
  round: Round,
  place: Place,
  replies: Map<Int, Status>,
  marks_changes: Bool,
  on.open: Int,
) {
  live lines = round.lines_at(place)
  live vacant = Int(round.counts.get(place)) - @lines.size
  live gained = Int(round.counts.get(place)) - round.college.counts.get(place)

  <div class="group {category_class(round.college, place.category)}">
    <h4>
      {place.category} if @gained > 0 { <span>" +{@gained} converted"</span> }
    </h4>
    <div class="tiles">
      for line in @lines key line.candidate.id {
        <Seat
          line={line}
          place={place}
          reply={replies.get(line.candidate.id) else panic("a holder can't be removed")}
          marks_changes={marks_changes}
          on.open={on.open(line.candidate.id)}
        />
      }
      if @vacant > most_vacant_tiles {
        <span class="tile vacant">"{@vacant} vacant"</span>
      } else {
        for _ in 0..@vacant {
          <span class="tile vacant" role="img" aria-label="Vacant"></span>
        }
      }
    </div>
  </div>
}

view Seat(line: Allotment, place: Place, reply: Status, marks_changes: Bool, on.open) {
  live change = if marks_changes { Outcome.of(line) } else { Outcome.kept }
  live description = "Rank {line.candidate.rank}, {line.candidate.label()}, {place.label()}"

  <button
    class="plain tile {@change.name} {reply.name}"
    aria-label={@description}
    aria-description={reply.label}
    data-tip={@description}
    on.click={on.open()}
  >
    "{line.candidate.rank}"
    if @change == :upgraded { <span class="mark up"><Icon name={icons.arrow_up}/></span> }
    if reply == :frozen { <span class="mark"><Icon name={icons.lock}/></span> }
    if reply == :awaited { <span class="mark"><Icon name={icons.hourglass}/></span> }
    if reply == :lapsed { <span class="mark"><Icon name={icons.x}/></span> }
  </button>
}

view Legend(marks_changes: Bool) {
  <div class="legend cat-open">
    <p>
      "Each tile is a place, with its holder's rank. Pick one to see why, or to record a reply."
    </p>
    if marks_changes {
      <span><i class="tile admitted"></i>"New"</span>
      <span><i class="tile upgraded"><Icon name={icons.arrow_up}/></i>"Upgraded"</span>
    }
    <span><i class="tile awaited"><Icon name={icons.hourglass}/></i>"Awaited"</span>
    <span><i class="tile"><Icon name={icons.lock}/></i>"Frozen"</span>
    <span><i class="tile withdrawn"></i>"Withdrawing"</span>
    <span><i class="tile lapsed"><Icon name={icons.x}/></i>"Lapsed"</span>
    <span><i class="tile vacant"></i>"Vacant"</span>
  </div>
}
