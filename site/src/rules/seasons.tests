// Seasons of four rounds, with every kind of edit made at random between them.
import random { Rng }
import ./candidate { Candidate, Rank, all_replies }
import ./office { Application, Office }
import ./place { Place }
import ./release { Release }

pub const branches: List<Text> = ["A", "B", "C"]
const reserved: List<Text> = ["X", "Y", "Z"]
const categories: List<Text> = ["Open"] + reserved

pub const all_places: List<Place> =
  branches.flat_map(branch => categories.map(category => Place { branch, category }))

// Returns the office as it stood after each edit and each round.
pub fn random_season(seed: Int) -> List<Office> {
  var office = Office(), season = List<Office>(), rng = random.new(seed)
  for code in branches { office.add_branch(code, "") }
  for code in reserved { office.add_category(code) }
  for place in all_places { office.set_count(place, Size(rng.below(3))) }

  for changes in [44, 14, 14, 14] {
    for _ in 0..changes {
      // Some of these are refused, as a repeated rank is, and staff then carry on.
      random_change(edit office, edit rng) catch _ { continue }
      season.push(office)
    }

    office.run_round()
    season.push(office)
  }

  season
}

// The office just after the season's last round.
pub fn season_end(seed: Int) -> Office {
  random_season(seed).last() else panic("a season is never empty")
}

const stranger = Candidate { id: 0, name: "", rank: 1, categories: [], choices: [] }

pub fn random_change(edit office: Office, edit rng: Rng) {
  someone: Candidate = rng.choice(office.candidates) else stranger
  match rng.below(14) {
    0..=3 => office.add_candidate(random_application(office, edit rng))
    4..=5 => office.decide(someone.id, all_replies[rng.below(3)])
    6 => office.update_candidate(someone, random_application(office, edit rng))
    7 => office.remove_candidate(someone)
    8 => office.set_conversion_order(pick(office.college.reserved, 3, edit rng))
    9 => office.set_conversion_depth(Size(rng.below(4)))
    10..=11 => office.set_count(all_places[rng.below(all_places.size)], Size(rng.below(3)))
    12 => _ = Release(office, rng.between(1, 3)).record(edit office)
    else => rare_change(edit office, edit rng)
  }
}

fn rare_change(edit office: Office, edit rng: Rng) {
  (branch, category) = (branches[rng.below(3)], reserved[rng.below(3)])
  match rng.below(10) {
    0 => office.remove_branch(branch)
    1 => office.remove_category(category)
    2..=4 => office.add_branch(branch, "")
    5..=7 => office.add_category(category)
    8 => office.rename_branch(branch, "Renamed")
    else => if office.rounds.last() is some(last) { office.take_back_round(copy last) }
  }
}

fn random_application(office: Office, edit rng: Rng) -> Application {
  (category_count, choice_count) = (rng.below(3), rng.between(1, 3))
  Application {
    name: "",
    rank: Rank(rng.between(1, 60)),
    categories: pick(office.college.reserved, category_count, edit rng),
    choices: pick(office.college.branch_codes(), choice_count, edit rng),
  }
}

fn pick(codes: [Text], at_most: Int, edit rng: Rng) -> List<Text> {
  rng.sample(codes, Size(min(at_most, codes.size)))
}
