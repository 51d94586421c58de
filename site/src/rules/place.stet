// Kinds of place, and how many there are of each.
import json { Json }

// Everyone qualifies for this category. All the others are reserved.
pub const open_category = "Open"

// A kind of place, such as an SC place in Civil Engineering, named by its two codes.
pub data Place is Json { branch: Text, category: Text }

pub fn Place.open_in(branch: Str) -> Place { Place { branch, category: open_category } }

pub fn Place.is_open(self) -> Bool { @category == open_category }

// A number for every kind of place, which is 0 until it's set.
pub type Counts { numbers: Map<Place, Size> }
pub Counts is Json

pub fn Counts.new() -> Counts { Counts { numbers: Map() } }

pub fn Counts.get(self, place: Place) -> Size { @numbers.get(place) else 0 }

pub fn Counts.set(edit self, place: Place, count: Size) {
  claim every other: Place {
    @get(other) == if other == place { count } else { old @get(other) }
  }

  @numbers[place] = count
}

pub fn Counts.total(self) -> Int { @numbers.values().sum() }
