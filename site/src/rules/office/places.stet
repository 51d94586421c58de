part of office

pub fn Office.set_count(edit self, place: Place, count: Size) {
  claim succeeds
    == (old @college.offers(place)
      and count >= holders(old @candidates, place)
      and (old @college.counts).can_hold(place, count))
  claim every other: Place {
    @college.counts.get(other)
      == if succeeds and other == place { count } else { old @college.counts.get(other) }
  }

  // Another tab may have removed its branch or its category.
  if not @college.offers(place) { fail Refusal("The college has no {place.label()}.") }
  held = holders(@candidates, place)
  if count < held {
    fail Refusal(
      "{place.label()} can't go below the {held.with_noun("place", "places")} already held."
    )
  }

  if not @college.counts.can_hold(place, count) { fail Refusal("That's too many places in all.") }
  @college.counts.set(place, count)
}

pub fn Office.add_branch(edit self, code: Str, name: Str) { @college.add_branch(code.trim(), name) }

pub fn Office.add_category(edit self, code: Str) { @college.add_category(code.trim()) }

pub fn Office.rename_branch(edit self, code: Str, name: Str) {
  if name.is_blank() { fail Refusal("A branch needs a name.") }
  if edit @college.branches.first_where(branch => branch.code == code) is some(branch) {
    branch.name = name.trim()
  }
}

// The branch goes from everyone's choices too.
pub fn Office.remove_branch(edit self, code: Str) {
  claim succeeds == every was in old @candidates { was.held?.branch != code }
  claim if fails { identical(self, old self) }
  claim if succeeds {
    @candidates == (old @candidates).map(it => Candidate {
      ..it,
      choices: it.choices.filter(other => other != code),
    })
  }

  claim every place: Place {
    @college.counts.get(place)
      == if succeeds and place.branch == code { 0 } else { old @college.counts.get(place) }
  }

  if @candidates.any(candidate => candidate.held is some(place) and place.branch == code) {
    fail Refusal("{code} can't be removed while someone holds a place in it.")
  }

  @college.branches.retain(branch => branch.code != code)
  @college.counts.drop_branch(code)
  @candidates = @candidates.map(it => Candidate { ..it, choices: without(it.choices, code) })
  prove every place: Place {
    holders(@candidates, place) == holders(old @candidates, place)
  }

  prove every it in @candidates {
    if it.held is some(place) { it.may_hold(place) }
  }
}

// The category goes from everyone's application too.
pub fn Office.remove_category(edit self, code: Str) {
  claim succeeds == every was in old @candidates { was.held?.category != code }
  claim if fails { identical(self, old self) }
  claim if succeeds {
    @candidates == (old @candidates).map(it => Candidate {
      ..it,
      categories: it.categories.filter(other => other != code),
    }) and @college.converting() == (old @college).converting().filter(other => other != code)
  }

  claim every place: Place {
    @college.counts.get(place)
      == if succeeds and place.category == code { 0 } else { old @college.counts.get(place) }
  }

  if @candidates.any(candidate => candidate.held is some(place) and place.category == code) {
    fail Refusal("{code} can't be removed while someone holds a place in it.")
  }

  @college.conversion_depth = without(@college.converting(), code).size
  @college.conversion_order = without(@college.conversion_order, code)
  @college.reserved = without(@college.reserved, code)
  @college.counts.drop_category(code)
  @candidates = @candidates.map(it => Candidate { ..it, categories: without(it.categories, code) })
  prove every place: Place {
    holders(@candidates, place) == holders(old @candidates, place)
  }

  prove every it in @candidates {
    if it.held is some(place) { it.may_hold(place) }
  }
}

fn without(codes: [Text], code: Str) -> List<Text> { codes.filter(other => other != code) }

pub fn Office.set_conversion_order(edit self, order: [Text]) {
  claim if fails { identical(self, old self) } else { @college.conversion_order == order }
  claim @college.conversion_depth == old @college.conversion_depth

  if order.sorted() != @college.reserved.sorted() {
    fail Refusal("The order has to list each reserved category once.")
  }

  @college.conversion_order = order
}

pub fn Office.set_conversion_depth(edit self, depth: Size) {
  claim @college.conversion_order == old @college.conversion_order
  claim @college.converting().size == min(depth, @college.conversion_order.size)

  @college.conversion_depth = min(depth, @college.conversion_order.size)
}
