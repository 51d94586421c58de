part of office

pub fn Office.set_count(edit self, place: Place, count: Size) {
  held = holders(@candidates, place)
  if count < held {
    fail Refusal(
      "{place.label()} can't go below the {held.with_noun("place", "places")} already held."
    )
  }

  @college.counts.set(place, count)
}

pub fn Office.add_branch(edit self, code: Str, name: Str) { @college.add_branch(code.trim(), name) }

pub fn Office.add_category(edit self, code: Str) { @college.add_category(code.trim()) }

pub fn Office.rename_branch(edit self, code: Str, name: Str) {
  if name.is_blank() { fail Refusal("A branch needs a name.") }
  if edit @college.branches.first_where(branch => branch.code == code) is some(branch) {
    branch.name = name.trim()
  }
}

// The branch goes from everyone's choices too.
pub fn Office.remove_branch(edit self, code: Str) {
  if @candidates.any(candidate => candidate.held is some(place) and place.branch == code) {
    fail Refusal("{code} can't be removed while someone holds a place in it.")
  }

  @college.branches.retain(branch => branch.code != code)
  @college.counts.drop_branch(code)
  @candidates = @candidates.map(it => Candidate { ..it, choices: without(it.choices, code) })
}

// The category goes from everyone's application too.
pub fn Office.remove_category(edit self, code: Str) {
  if @candidates.any(candidate => candidate.held is some(place) and place.category == code) {
    fail Refusal("{code} can't be removed while someone holds a place in it.")
  }

  @college.conversion_depth = without(@college.converting(), code).size
  @college.conversion_order = without(@college.conversion_order, code)
  @college.reserved = without(@college.reserved, code)
  @college.counts.drop_category(code)
  @candidates = @candidates.map(it => Candidate { ..it, categories: without(it.categories, code) })
}

fn without(codes: [Text], code: Str) -> List<Text> { codes.filter(other => other != code) }

pub fn Office.set_conversion_order(edit self, order: [Text]) {
  if order.sorted() != @college.reserved.sorted() {
    fail Refusal("The order has to list each reserved category once.")
  }

  @college.conversion_order = order
}

pub fn Office.set_conversion_depth(edit self, depth: Size) {
  @college.conversion_depth = min(depth, @college.conversion_order.size)
}
