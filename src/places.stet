// Sets of registers and flags.
import ./processor { Place, place_count }

pub type Places { bits: u16 = 0 }

pub Places is Equal

pub fn empty() -> Places { Places {} }

pub fn matching(belongs: fn(Place) -> Bool) -> Places {
  var found = empty()
  for place in 0..place_count {
    if belongs(place) { found.add(place) }
  }

  found
}

pub fn Places.has(self, place: Place) -> Bool { (@bits >> place) & 1 == 1 }

pub fn Places.add(edit self, place: Place) { @bits |= 1 << place }

pub fn Places.union(self, other: Places) -> Places { Places { bits: @bits | other.bits } }

pub fn Places.without(self, other: Places) -> Places { Places { bits: @bits & ~other.bits } }

pub fn Places.complement(self) -> Places { matching(place => not @has(place)) }

test "a set has just what matched" (chosen: List<Place>, place: Place) {
  expect matching(each_place => chosen.has(each_place)).has(place) == chosen.has(place)
}
