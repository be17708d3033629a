// Which rooms have a leakage path to outside. Only those have a pressure.
import graph
import ./worksheet { Door, Place }

spec fn leaks_between(doors: [Door], a: Place, b: Place) -> Bool {
  any door in doors {
    door.leakage > 0 and ((door.from == a and door.to == b) or (door.from == b and door.to == a))
  }
}

// No place that has a path is missing, as no leaky door leads out of the set.
pub spec fn misses_no_path(doors: [Door], places: Set<Place>) -> Bool {
  places.has(:outside) and every door in doors {
    door.leakage == 0 or places.has(door.from) == places.has(door.to)
  }
}

// Every place has a path, as each leaks to an earlier one, back to outside.
pub spec fn all_have_paths(doors: [Door], places: [Place]) -> Bool {
  every at in 0..places.size {
    places[at] is :outside
      or any earlier in 0..at { leaks_between(doors, places[earlier], places[at]) }
  }
}

fn neighbors(doors: [Door], place: Place) -> List<Place> {
  claim every other in result { leaks_between(doors, place, other) }
  claim every door in doors {
    if door.leakage > 0 and door.touches(place) { result.has(door.other_side(place)) }
  }

  doors.filter(door => door.leakage > 0 and door.touches(place)).map(door => door.other_side(place))
}

// Returns outside, and every room that a chain of leaky doors joins to it.
pub fn vented_places(doors: [Door]) -> Set<Place> {
  claim misses_no_path(doors, result)
  claim all_have_paths(doors, result.keys())

  graph.reachable([Place.outside], place => neighbors(doors, place))
}
