// A backup's fields without its rules, so that a test can edit it as anyone could.
import json
import ./backup { read_office }
import ./candidate { Candidate, FreezeRule }
import ./college { College }
import ./model
import ./office { Office, after_round }
import ./place { Counts }
import ./promises { Allotment }
import ./seasons { random_season }

pub data Forgery is json.Json {
  college: College,
  candidates: List<Candidate>,
  rounds: List<ForgedRound>,
  next_id: Int,
}

pub data ForgedRound is json.Json {
  college: College,
  counts: Counts,
  list: List<Allotment>,
  freeze_rule: FreezeRule?,
}

pub fn Forgery.new(office: Office) -> Forgery {
  untouched = json.try_decode<Forgery>(json.encode(office)) else panic("the format has changed")
  if untouched.is_refused() { panic("it's refused before it has been edited") }
  untouched
}

pub fn Forgery.is_refused(self) -> Bool { read_office(json.encode(self)) is none }

pub fn Forgery.opened(self) -> Office {
  read_office(json.encode(self)) else panic("it was refused")
}

// The backup that a version in which the frozen never moved would write after the next round. It's
// worked out by the textbook.
pub fn Forgery.after_old_round(office: Office) -> Forgery {
  places = model.textbook_round(office, :keeps_place)
  counts = model.textbook_counts(office, places)
  list = List.filled_by(places.size, who => Allotment {
    candidate: office.candidates[who],
    place: places[who],
  })

  var file = Forgery(office)
  file.rounds.push(ForgedRound { college: office.college, counts, list, freeze_rule: none })
  file.college.counts = counts
  file.candidates = list.map(line => after_round(line, file.rounds.size))
  file
}

// The end of a random season, if that version had run its last round.
pub fn season_before_moving_frozen(seed: Int) -> Office {
  season = random_season(seed)
  Forgery.after_old_round(season[season.size - 2]).opened()
}
