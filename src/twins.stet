// Doors that join the same places. All of them count, but they're pointed out, since one door may
// have been entered from each of its sides.
import ./worksheet { Door, Place }

// The names of two such doors.
pub data Twins { first: Text, second: Text }

pub fn Twins.warning(self) -> Text { "{@first} and {@second} join the same places. Both count." }

// Where several of this place's doors lead to one side, pairs the first with each later one. The
// pairs are in the order of those later doors.
pub fn at_place(doors: [Door], place: Place) -> List<Twins> {
  var found = List<Twins>(), first_to = Map<Place, Text>()
  for door in doors {
    if not door.touches(place) { continue }
    other_side = door.other_side(place)
    if first_to.get(other_side) is some(first) {
      found.push(Twins { first, second: door.name })
    } else {
      first_to[other_side] = door.name
    }
  }

  found
}

// Pairs the earliest other door between the same places with this one, which is among `doors`.
pub fn of_door(doors: [Door], door: Door) -> Twins? {
  for pair in at_place(doors, door.from) {
    if pair.second == door.name { return pair }
    if pair.first == door.name { return Twins { first: pair.second, second: door.name } }
  }

  none
}
