// What the engineer enters: rooms, hoods, doors and operating cases. They refer to each other by
// name, so the saved file can be read by people, and a removal renumbers nothing.
import json { Json }
import unicode

pub type Thousandths = Decimal(3)

// A flow in L/s, or a leakage in L/s per Pa.
pub type Amount = Thousandths where it >= 0, "can't be negative"

pub type Place = outside | room(Text)
pub type Sash = closed | open

// `exhaust` is the room's general exhaust, without its hoods.
pub data Room { name: Text, supply: Amount, exhaust: Amount }
pub data Hood { name: Text, room: Text, open_flow: Amount, closed_flow: Amount }

// A door belongs to neither side, so there's just one record of it. If `is_required` is true, air
// has to cross it from `from` to `to`.
pub data Door { name: Text, from: Place, to: Place, leakage: Amount, is_required: Bool }

// A hood that isn't in `hoods` is as `other_hoods` says. That keeps a case such as "All open" true
// to its name when a hood is added.
pub data Case { name: Text, other_hoods: Sash, hoods: Map<Text, Sash> = Map() }

pub data Worksheet { rooms: List<Room>, hoods: List<Hood>, doors: List<Door>, cases: List<Case> }

pub Worksheet is Json { is_saved = true }

pub type Kind = room | hood | door | case

pub type Problem =
  | blank_name(Kind)
  | unprintable_name(Kind)
  | name_taken(Kind, Text)
  | room_named_outside
  | no_such(Kind, Text)
  | same_sides(Text)

pub fn Problem.message(self) -> Text {
  match self {
    :blank_name(kind) => "A {kind.name} needs a name."
    :unprintable_name(kind) => "A {kind.name}'s name can't hold control characters."
    :name_taken(kind, name) => "There's already a {kind.name} named {name}."
    :room_named_outside => "A room can't be named Outside."
    :no_such(kind, name) => "There's no {kind.name} named {name}."
    :same_sides(name) => "Door {name} needs two different sides."
  }
}

pub fn Place.title(self) -> Text {
  match self {
    :outside => "Outside"
    :room(name) => name
  }
}

pub fn Room.place(self) -> Place { :room(@name) }

pub fn Door.touches(self, place: Place) -> Bool { @from == place or @to == place }

pub fn Door.other_side(self, place: Place) -> Place {
  if @from == place { @to } else { @from }
}

pub fn Case.sash(self, hood: Hood) -> Sash { @hoods.get(hood.name) else @other_hoods }

pub fn Hood.flow(self, case: Case) -> Amount {
  match case.sash(self) {
    :open => @open_flow
    :closed => @closed_flow
  }
}

pub fn Worksheet.new() -> Worksheet {
  cases: List<Case> = [
    Case { name: "All closed", other_hoods: :closed },
    Case { name: "All open", other_hoods: :open },
  ]
  Worksheet { rooms: [], hoods: [], doors: [], cases }
}

// What the room's hoods draw together, in thousandths of a L/s.
pub fn Worksheet.hood_exhaust(self, room: Room, case: Case) -> i128 {
  @hoods.sum(hood => if hood.room == room.name { i128(hood.flow(case).units) } else { 0 })
}

// The air that has to leave the room by its doors, in thousandths of a L/s. It's negative if air
// has to come in.
pub fn Worksheet.surplus(self, room: Room, case: Case) -> i128 {
  i128(room.supply.units) - room.exhaust.units - @hood_exhaust(room, case)
}

fn check_names(kind: Kind, names: [Text]) {
  var seen = Set<Text>()
  for name in names {
    if unicode.trim(name).is_empty() { fail Problem.blank_name(kind) }
    if name.chars.any(char => char.is_unsafe_to_print()) { fail Problem.unprintable_name(kind) }
    if not seen.add(unicode.name_key(name)) { fail Problem.name_taken(kind, name) }
  }
}

// Fails unless every name is usable and unique, and every reference leads somewhere.
pub fn Worksheet.check(self) {
  room_names = @rooms.map(room => room.name)
  hood_names = @hoods.map(hood => hood.name)
  check_names(:room, room_names)
  check_names(:hood, hood_names)
  check_names(:door, @doors.map(door => door.name))
  check_names(:case, @cases.map(case => case.name))
  if room_names.any(name => unicode.name_key(name) == "outside") { fail Problem.room_named_outside }

  for hood in @hoods {
    if not room_names.has(hood.room) { fail Problem.no_such(:room, hood.room) }
  }

  for door in @doors {
    if door.from == door.to { fail Problem.same_sides(door.name) }
    for side in [door.from, door.to] {
      if side is :room(name) and not room_names.has(name) { fail Problem.no_such(:room, name) }
    }
  }

  for case in @cases {
    for name, _ in case.hoods {
      if not hood_names.has(name) { fail Problem.no_such(:hood, name) }
    }
  }
}

pub fn Worksheet.from_json(contents: [u8]) -> Worksheet {
  sheet = json.decode_saved<Worksheet>(contents)
  sheet.check()
  sheet
}

pub fn Worksheet.to_json(self) -> Text { json.pretty(json.encode(self)) + "\n" }
