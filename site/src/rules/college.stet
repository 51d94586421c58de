// The branches, the categories and the places that a college has to give.
import json { Json }
import ./place { Counts, Place, open_category }
import ./refusal { Refusal }

pub data Branch is Json { key code: Text, name: Text }

pub data College is Json {
  branches: List<Branch> = [],
  reserved: List<Text> = [],  // A candidate who has several of these tries them in this order.
  counts: Counts = Counts(),
  conversion_order: List<Text> = [],
  conversion_depth: Size = 0,  // This many categories may convert, from the start of that order.
}

pub fn College.categories(self) -> List<Text> { [open_category] + @reserved }

pub fn College.branch_codes(self) -> List<Text> { @branches.map(branch => branch.code) }

pub fn College.branch_name(self, code: Str) -> Text {
  @branches.first_where(branch => branch.code == code)?.name else code
}

pub fn College.offers(self, place: Place) -> Bool {
  @branches.any(branch => branch.code == place.branch)
    and (place.is_open() or @reserved.has(place.category))
}

pub fn College.places_in(self, branch: Str) -> List<Place> {
  @categories().map(category => Place { branch, category })
}

pub fn College.places_of(self, category: Str) -> List<Place> {
  @branches.map(branch => Place { branch: branch.code, category })
}

pub fn College.count_of(self, places: [Place]) -> Int { places.sum(place => @counts.get(place)) }

// The categories whose unfilled places may convert when a round is run.
pub fn College.converting(self) -> [Text] {
  @conversion_order[..min(@conversion_depth, @conversion_order.size)]
}

// Whether it's in one of the branches, and staff have let conversion go as far as its category.
pub spec fn College.lets_convert(self, place: Place) -> Bool {
  (any branch in @branches { branch.code == place.branch })
    and any at, category in @conversion_order {
      at < @conversion_depth and category == place.category
    }
}

pub fn College.convertible(self) -> List<Place> {
  claim every place: Place { result.has(place) == @lets_convert(place) }

  @converting().flat_map(category => @places_of(category))
}

pub fn College.add_branch(edit self, code: Str, name: Str) {
  check_new_code(code, @branch_codes())
  @branches.push(Branch { code, name: if name.is_blank() { code } else { name.trim() } })
}

pub fn College.add_category(edit self, code: Str) {
  check_new_code(code, @categories())
  @reserved.push(code)

  // A backup's depth may go past the end of the order, and the new category mustn't convert.
  @conversion_depth = @converting().size
  @conversion_order.push(code)
}

// Codes are typed in spreadsheets, where case is ignored and other characters separate them.
fn check_new_code(code: Str, existing: [Text]) {
  if code.is_empty() or not code.bytes.all(is_code_character) {
    fail Refusal("A code is one word of letters, digits or hyphens, such as CSE or OBC-NCL.")
  }

  if find_code(existing, code) is some(taken) { fail Refusal("{taken} is already in use.") }
}

fn is_code_character(byte: u8) -> Bool { byte is 'a'..='z' | 'A'..='Z' | '0'..='9' | '-' }

// Returns a code as the college spells it.
pub fn find_code(codes: [Text], typed: Str) -> Text? {
  codes.first_where(code => code.equals_no_case_ascii(typed))
}
