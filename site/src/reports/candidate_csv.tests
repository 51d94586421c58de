import random
import ../rules/fixtures { application, small_office }

test "a download imports as it was, even with awkward names" {
  var office = small_office()
  office.add_candidate(application(each("", "=1+1", "Rao, \"K\"", "மீனா"), 99, "SC ST", "ME CSE"))
  var fresh = Office(office.college)
  expect add_from_csv(edit fresh, "\u{feff}" + candidates_csv(office.candidates)).problems
    .is_empty()
  expect fresh.candidates == office.candidates
}

test "a name that has a line break is downloaded on one line, so that it can be imported" {
  var office = Office(small_office().college), fresh = Office(small_office().college)
  office.add_candidate(application("Rao\nK", 1, "", "ME"))
  expect add_from_csv(edit fresh, candidates_csv(office.candidates)).problems.is_empty()
  expect fresh.candidates.map(it => it.name) == ["Rao K"]
}

test "rows can be pasted from a spreadsheet, in any case and any order of columns" {
  var office = Office(small_office().college)
  pasted = "CHOICES\tRank\tCategories\nme > cse\t 9\tGeneral\n\t\t\ncse\t4\tst, sc\n"
  expect add_from_csv(edit office, pasted).problems.is_empty()
  expect candidates_csv(office.candidates).lines()[1..] == ["4,,SC ST,CSE", "9,,,ME CSE"]
}

test "any text either adds candidates or is refused, without a panic" (text: Text) {
  var office = small_office()
  _ = add_from_csv(edit office, each("", "Rank,Name,Categories,Choices\n") + text)
  expect small_office().candidates.all(candidate => office.candidates.has(candidate))
}

test "whatever the columns, each cell is imported, or else staff are told of it" (seed: Int) {
  var rng = random.new(seed), office = Office(small_office().college)
  var columns: List<(Text, Text)> = [("Rank", "7"), ("categories", "SC"), (" CHOICES", "CSE")]
  optional: List<(Text, Text)> = [
    ("Name", "Hari"), ("Student", "Indu"), ("Choice 2", "ME"), ("", "ST"), (" ", "EE"), ("", " "),
  ]
  columns.append(rng.sample(optional, Size(rng.below(4))))
  rng.shuffle(edit columns)
  separator = each(",", "\t", ";")
  text = columns.map(it => it.0).join(separator) + "\n" + columns.map(it => it.1).join(separator)

  found = add_from_csv(edit office, text)
  is_refused = not found.problems.is_empty()
  expect is_refused
    == columns.any(((heading, value)) => heading.is_blank() and not value.is_blank())
  if is_refused { return }
  imported = candidates_csv(office.candidates).lines()[1]
  lost = columns.filter(((_, value)) => not imported.contains(value.trim()))
  expect found.skipped_columns == lost.map(it => it.0)
}

test "no-break spaces, and an old Mac's line endings, import as the usual ones do" {
  plain = "Rank ,Name,Categories,Choices,Notes\n 4, Hari ,SC ST ,ME CSE,late\n"
  text = each(plain.replace(" ", "\u{a0}"), plain.replace("\n", "\r"))
  var office = Office(small_office().college)
  expect add_from_csv(edit office, text) == Imported { added: 1, skipped_columns: ["Notes"] }
  expect candidates_csv(office.candidates).lines()[1..] == ["4,Hari,SC ST,ME CSE"]
}

test "a repeated heading, a row of the wrong length or a stray quote refuses the import at its line" {
  (text, line) = each(
    ("\nRank,Categories,Choices,rank\n1,,CSE,2", 2),
    ("Rank,Categories,Choices\n1,,CSE\n2,,CSE,ME", 3),
    ("Rank,Categories,Choices,Name\n1,,CSE", 2),
    ("Rank,Categories,Choices\n1,,CSE \"ME\"", 2),
  )
  var office = Office(small_office().college)
  expect add_from_csv(edit office, text).problems is [only] and only.contains("on line {line}")
}
