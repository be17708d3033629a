// Doors that join the same places. All of them count, but they're pointed out, since one door may
// have been entered from each of its sides.
import ./worksheet { Door, Place }

// The names of two such doors.
pub data Twins { first: Text, second: Text }

pub fn Twins.warning(self) -> Text { "{@first} and {@second} join the same places. Both count." }

// For each of this place's doors that leads where an earlier one does, the earliest such and
// itself.
pub fn at_place(doors: [Door], place: Place) -> List<Twins> {
  var found = List<Twins>(), first_to = Map<Place, Text>()
  for door in doors {
    if not door.touches(place) { continue }
    other_side = door.other_side(place)
    if first_to.get(other_side) is some(first) {
      found.push(Twins { first, second: door.name })
    } else {
      first_to[other_side] = door.name
    }
  }

  found
}

// The earliest other door between the same places, and then this one, which is among `doors`.
pub fn of_door(doors: [Door], door: Door) -> Twins? {
  for pair in at_place(doors, door.from) {
    if pair.second == door.name { return pair }
    if pair.first == door.name { return Twins { first: pair.second, second: door.name } }
  }

  none
}
