import random
import ../rules/fixtures { application, three_offers, with_id }
import ../rules/office { Office }
import ../rules/seasons { season_end }

// Each reply that's read, or else each problem.
fn said(text: Str, office: Office = three_offers()) -> List<Text> {
  match read_replies(office.candidates, text) {
    :accepted(found, _) => found.replies.map((it, reply) => "{it.rank} {reply.name}")
    :refused(problems) => problems
  }
}

test "the download of the awaited has no replies until they're filled in" {
  sheet = awaited_csv(three_offers().candidates)
  expect sheet.lines() == [
    "Rank,Name,Branch,Category,Since round,Reply",
    "1,A,CSE,Open,1,",
    "2,B,ME,Open,1,",
    "3,C,ME,SC,1,",
  ]
  expect said(sheet) == [] and said(sheet.trim() + "Freeze") == ["3 freeze"]
}

test "a download that's filled in is accepted, whatever the name" (name: Text) {
  var office = three_offers()
  awkward = each("", "=", "'=", "Rao, \"K\"", "Rao\r\nK") + name
  office.update_candidate(with_id(office, 3), application(awkward, 3, "SC", "ME"))
  filled = csv.with_changes(awaited_csv(office.candidates), csv.Writer.for_people(','), [
    :set(4, 5, "Float"),
  ])
  expect said("\u{feff}{filled}", office) == ["3 float"]
}

test "capitals, spaces, other columns and rows with no reply don't matter" {
  text = each(
    "Rank,Reply\n1,freeze\n2, FLOAT\n3,\n4,Withdraw",
    "Rank,Reply\r1,Freeze,phoned\r2,Float\r3\r1, \r99,\r4,Withdraw",
    "Note\t REPLY\t\tname\tNote\tRank\nsaid \"yes\"\tFreeze\tx\t a\u{a0}\t\t 1\n\tFloat\t\t\t\t2\n\t\t\tZ\t\t3\n\tWithdraw\t\tD\t\t4",
  )
  expect said(text) == ["1 freeze", "2 float", "4 withdraw"]
}

test "every wrong line is named, with why" {
  expect said(
    "Rank,Name,Reply\n1,a,Freeze\n9,,Float\n4,D,Freeze\n2,C,Withdraw\n3,C,Wait\n5,E,Yes\n1,A,Freeze"
  )
    == [
      "Line 3: Nobody has rank 9.",
      "Line 4: D has no place to freeze. Write Wait or Withdraw.",
      "Line 5: Rank 2 is B, not “C”.",
      "Line 6: C holds a place, so can't wait. Write Float, Freeze or Withdraw.",
      "Line 7: “Yes” isn't a reply. Write Wait or Withdraw.",
      "Line 8: Rank 1 is already on line 2.",
    ]
  expect said("Rank,Reply\n\n4,Float\n3,\n4,Wait\n,Wait\n1,Lapse") == [
    "Line 3: D has no place to float. Write Wait or Withdraw.",
    "Line 5: Rank 4 is already on line 3.",
    "Line 6: A rank is a whole number, from 1 up.",
    "Line 7: “Lapse” isn't a reply. Write Float, Freeze or Withdraw.",
  ]
}

test "a table needs one column of ranks and one of replies" {
  expect said(each("1,Float", "Rank,Answer\n1,Float", "Name,Reply\nA,Float"))
    == ["The first row has to have the headings Rank and Reply."]
  expect said("Rank,Reply,reply\n1,,Withdraw") == ["Only one column can have the heading Reply."]
  expect said("Rank,Reply\n1,Float,\"late\n2,Float")[0].starts_with("Line 2: A quote mark")
  expect said("Rank,Reply\n1,Float\n2,Float,\"a,\"b")[0].contains("closing quote, on line 3")
}

test "any text is read or refused, without a panic" (text: Text) {
  reading = read_replies(three_offers().candidates, each("", "Rank,Name,Reply\n") + text)
  expect reading != :refused([])
}

test "a random sheet is refused for just its wrong lines, or changes just the replies it names" (
  seed: Int,
) {
  var rng = random.new(seed)
  var office = season_end(seed)
  var text = "Name,Reply,Rank"
  var wrong = List<Text>()
  var named = Set<Int>(), blanks = 0
  var expected = copy office.candidates
  if expected.is_empty() { return }
  for line in 2..=rng.between(2, 5) {
    edit it = expected[rng.below(expected.size)]
    word = ["", "Float", "Freeze", "Wait", "Withdraw"][rng.below(5)]
    name = if rng.chance(0.1) { "Stranger" } else { it.label() }
    text.add("\n{name},{word},{it.rank}")
    if word == "" {
      blanks += 1
      continue
    }

    allowed = if it.held is none { "Wait Withdraw" } else { "Float Freeze Withdraw" }
    if not named.add(it.id) or name == "Stranger" or not allowed.contains(word) {
      wrong.push("Line {line}")
    }

    it.awaited_since = none
    it.decision = match word {
      "Freeze" => :freeze
      "Withdraw" => :withdraw
      else => :float
    }
  }

  match read_replies(office.candidates, text) {
    :refused(problems) => expect problems.map(it => "{it.cut(':').0}") == wrong
    :accepted(found, skipped) => {
      _ = found.record(edit office, :replace)
      expect wrong.is_empty() and office.candidates == expected and skipped == blanks
    }
  }
}
