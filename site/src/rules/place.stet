// Kinds of place, and how many there are of each.
import json { Json }

// Everyone qualifies for this category. All the others are reserved.
pub const open_category = "Open"

// A kind of place, such as an SC place in Civil Engineering, named by its two codes.
pub data Place is Json { branch: Text, category: Text }

pub fn Place.open_in(branch: Str) -> Place { Place { branch, category: open_category } }

pub fn Place.is_open(self) -> Bool { @category == open_category }

pub fn Place.label(self) -> Text { "{@branch} ({@category})" }

// A number for every kind of place, which is 0 until it's set.
pub type Counts { numbers: Map<Place, Size> }
pub Counts is Json

pub fn Counts.new() -> Counts { Counts { numbers: Map() } }

pub fn Counts.get(self, place: Place) -> Size { @numbers.get(place) else 0 }

pub fn Counts.set(edit self, place: Place, count: Size) {
  claim every other: Place {
    @get(other) == if other == place { count } else { old @get(other) }
  }

  @numbers[place] = count
}

pub fn Counts.add_one(edit self, place: Place) { @set(place, @get(place) + 1) }

pub fn Counts.drop_branch(edit self, code: Str) {
  @numbers.retain((place, _) => place.branch != code)
}

pub fn Counts.drop_category(edit self, code: Str) {
  @numbers.retain((place, _) => place.category != code)
}

pub fn Counts.total(self) -> Int { @numbers.values().sum() }

// The kinds of place that there are any of.
pub fn Counts.places(self) -> List<Place> { @numbers.keys().filter(place => @get(place) > 0) }

// Unlike `==`, this doesn't tell a count that was set to 0 from one that was never set.
pub fn Counts.agree_with(self, other: Counts) -> Bool {
  claim result == every place: Place { @get(place) == other.get(place) }
  claim if result {
    every branch: Text { @total_in(branch) == other.total_in(branch) }
  }

  (ours, theirs) = (@without_zeros(), other.without_zeros())
  if ours.numbers != theirs.numbers { return false }
  proof permutation_of_equal_maps(ours.numbers, theirs.numbers)
  true
}

fn Counts.without_zeros(self) -> Counts {
  claim every place: Place {
    result.get(place) == @get(place) and result.numbers.has(place) == (@get(place) > 0)
  }

  claim every branch: Text { result.total_in(branch) == @total_in(branch) }

  var numbers = copy @numbers
  numbers.retain((_, count) => count > 0)
  Counts { numbers }
}

// A file may have counts so large that their total, or a conversion, would overflow.
pub fn Counts.can_be_added_up(self) -> Bool {
  Size.of(@numbers.values().sum(count => i128(count))) is not none
}

// Whether they can still be added up once this count is set.
pub fn Counts.can_hold(self, place: Place, count: Size) -> Bool {
  claim result == (@total() - @get(place) + count <= 1 << 56)

  var changed = copy self
  changed.set(place, count)
  changed.can_be_added_up()
}

// Turns some of a branch's reserved places into open ones.
pub fn Counts.convert(edit self, reserved: Place, count: Size) {
  proved require not reserved.is_open(), count <= @get(reserved)
  claim @get(reserved) == old @get(reserved) - count
  claim @get(Place.open_in(reserved.branch)) == old @get(Place.open_in(reserved.branch)) + count
  claim every other: Place {
    other == reserved or other == Place.open_in(reserved.branch) or @get(other) == old @get(other)
  }

  claim every branch: Text { @total_in(branch) == old @total_in(branch) }
  claim @total_reserved() == old @total_reserved() - count

  open = Place.open_in(reserved.branch)
  @numbers[reserved] = @get(reserved) - count
  @numbers[open] = @get(open) + count
}

pub spec fn Counts.total_in(self, branch: Str) -> Int {
  @numbers.entry_list().sum(it => if it.key.branch == branch { Int(it.value) } else { 0 })
}

// If none of a branch's other counts is larger, then nor is their total.
pub proof fn others_add_up_to_no_more(less: Counts, more: Counts, left_out: Place) {
  require every place: Place {
    place.branch != left_out.branch or less.get(place) <= more.get(place)
  }

  claim less.total_in(left_out.branch) - less.get(left_out)
    <= more.total_in(left_out.branch) - more.get(left_out)
  decreases less.numbers.size

  if less.numbers.keys().last() is some(place) {
    others_add_up_to_no_more(less.without(place), more.without(place), left_out)
  }
}

spec fn Counts.without(self, place: Place) -> Counts {
  claim result.numbers.size == @numbers.size - Int(@numbers.has(place))
  claim every other: Place {
    result.get(other) == if other == place { 0 } else { @get(other) }
  }

  claim every branch: Text {
    result.total_in(branch)
      == @total_in(branch) - if branch == place.branch { @get(place) } else { 0 }
  }

  var numbers = copy @numbers
  _ = numbers.swap_remove(place)
  Counts { numbers }
}

pub spec fn Counts.total_reserved(self) -> Int {
  claim result >= 0

  @numbers.entry_list().sum(it => if it.key.is_open() { 0 } else { Int(it.value) })
}
