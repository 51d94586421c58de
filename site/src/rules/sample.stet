// Made-up candidates, and a made-up college to try the page on.
import random { Rng }
import ./candidate { Rank }
import ./college { College }
import ./office { Application, Office }
import ./place { open_category }
import ./refusal { Refusal }

// Names end in an initial, since a surname can suggest a caste.
const given_names: List<Text> = [
  "Aarav", "Aditi", "Akhil", "Ananya", "Anjali", "Arjun", "Bhavna", "Chetan", "Deepa", "Dhruv",
  "Divya", "Farhan", "Gauri", "Gurpreet", "Harini", "Imran", "Ishaan", "Jaya", "Joseph", "Kabir",
  "Karthik", "Kavya", "Kiran", "Lakshmi", "Manoj", "Meera", "Mohan", "Nandini", "Naveen", "Neha",
  "Nikhil", "Pooja", "Pranav", "Priya", "Rahul", "Revathi", "Rohan", "Sana", "Sanjay", "Shreya",
  "Simran", "Sneha", "Suresh", "Tanvi", "Tenzin", "Uma", "Varun", "Vidya", "Yash", "Zoya",
]

// The counts are for Open, PwD, EWS, OBC, SC and ST.
const sample_branches: [(Str, Str, [Size; 6]); 6] = [
  ("CSE", "Computer Science", [8, 1, 2, 5, 3, 1]),
  ("ECE", "Electronics and Communication", [7, 1, 2, 4, 3, 1]),
  ("EEE", "Electrical and Electronics", [6, 1, 1, 4, 2, 1]),
  ("ME", "Mechanical", [7, 1, 2, 4, 2, 2]),
  ("CE", "Civil", [6, 1, 1, 4, 2, 1]),
  ("CHE", "Chemical", [5, 1, 1, 4, 2, 1]),
]

// The first round has been run and most replies are in, so the second is ready to run.
pub fn sample_office() -> Office {
  build_sample() catch refusal { panic("the sample was refused: {refusal.reason}") }
}

fn build_sample() -> Office {
  var office = Office(), rng = random.new(2027)
  for category in ["PwD", "EWS", "OBC", "SC", "ST"] { office.add_category(category) }
  for (code, name, counts) in sample_branches {
    office.add_branch(code, name)
    for at, place in office.college.places_in(code) { office.set_count(place, counts[at]) }
  }

  office.set_conversion_order(["PwD", "EWS", "OBC", "ST", "SC"])
  add_made_up(edit office, 140, edit rng)
  office.run_round()
  make_up_replies(edit office, edit rng)
  office.set_conversion_depth(2)
  office
}

// Most of those who have their first choice freeze it, and a few leave for other colleges. The rest
// float, apart from a few who haven't answered.
fn make_up_replies(edit office: Office, edit rng: Rng) {
  for holder in office.candidates.filter(candidate => candidate.held is not none) {
    if rng.chance(0.1) {
      office.decide(holder.id, :withdraw)
    } else if rng.chance(if holder.preference(holder.held) == 0 { 0.6 } else { 0.1 }) {
      office.decide(holder.id, :freeze)
    } else if holder.id % 7 != 0 {
      office.decide(holder.id, :float)
    }
  }
}

// They're ranked after everyone who is there already.
pub fn add_made_up(edit office: Office, count: Size, edit rng: Rng) {
  if office.college.branches.is_empty() { fail Refusal("Add a branch first.") }
  for _ in 0..count {
    last_rank = office.candidates.last()?.rank else 1
    rank = last_rank.checked_add(rng.between(1, 12)) else fail Refusal("There are no ranks left.")
    office.add_candidate(Application {
      name: "{given_names[rng.below(given_names.size)]} {Char(u8(rng.between('A', 'V')))}",
      rank: Rank(rank),
      categories: made_up_categories(office.college, edit rng),
      choices: made_up_choices(office.college, edit rng),
    })
  }
}

// A category is about as common as its places are.
fn made_up_categories(college: College, edit rng: Rng) -> List<Text> {
  categories = college.categories()
  weights = categories.map(category => F64(college.count_of(college.places_of(category))))
  drawn = categories[rng.weighted(weights) else 0]
  if drawn == open_category { [] } else { [drawn] }
}

// A branch is more popular the earlier it's listed.
fn made_up_choices(college: College, edit rng: Rng) -> List<Text> {
  var left = college.branch_codes(), choices = List<Text>()
  for _ in 0..rng.between(min(2, left.size), left.size) {
    weights = List.filled_by(left.size, at => 1.0 / F64(at + 1))
    choices.push(left.remove(rng.weighted(weights) else 0))
  }

  choices
}
