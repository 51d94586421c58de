import ../rules/forgery { season_before_moving_frozen }
import ../rules/seasons { season_end }

test "just after a round of either rule, another can be run only if it would move someone" (
  seed: Int,
) {
  set_time_limit(120s)
  latest = season_end(seed)
  for office in [latest, season_before_moving_frozen(seed)] {
    would_move = office.next_round().list.any(line => line.place != line.candidate.held)
    expect (obstacle(office) is none) == would_move
  }
}
