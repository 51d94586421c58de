test "a code is one word, and isn't used twice in any case" {
  var college = College {}
  college.add_branch("CSE", " ")
  college.add_category("OBC-NCL")
  expect college.branch_name("CSE") == "CSE"
  expect college.add_branch("cse", "Again") fails Refusal { reason: "CSE is already in use." }
  expect college.add_category("OPEN") fails Refusal { reason: "Open is already in use." }
  expect college.add_category(each("", "S C", "SC;ST")) fails Refusal { .. }
  expect college.categories() == ["Open", "OBC-NCL"]
}

test "conversion goes as far down the order as its depth" {
  branches: List<Branch> = [Branch { code: "CE", name: "Civil" }]
  var college = College { branches, conversion_order: ["ST", "SC"] }
  expect college.convertible().is_empty()
  college.conversion_depth = 1
  expect college.convertible() == [Place { branch: "CE", category: "ST" }]
}

test "a new category doesn't convert, even if the depth went past the end of the order" {
  var college = College { conversion_depth: 1 }
  college.add_category("SC")
  expect college.converting().is_empty()
}
