// What the engineer enters: rooms, hoods, doors and operating cases. They refer to each other by
// name, so the saved file can be read by people, and a removal renumbers nothing.
import json { Json }
import unicode

pub type Thousandths = Decimal(3)

// A flow in L/s, a leakage in L/s per Pa, or a limit in Pa.
pub type Amount = Thousandths where it >= 0, "can't be negative"

pub type Place = outside | room(Text)
pub type Sash = closed | open

// `exhaust` is the room's general exhaust, without its hoods.
pub data Room { name: Text, supply: Amount, exhaust: Amount }
pub data Hood { name: Text, room: Text, open_flow: Amount, closed_flow: Amount }

// A door belongs to neither side, so there's just one record of it. If `is_required` is true, air
// has to cross it from `from` to `to`. The limits are on `from`'s pressure less `to`'s.
pub data Door {
  name: Text,
  from: Place,
  to: Place,
  leakage: Amount,
  is_required: Bool,
  least_pa: Amount? = none,
  greatest_pa: Amount? = none,
}

// A hood that isn't in `hoods` is as `other_hoods` says. That keeps a case such as "All open" true
// to its name when a hood is added.
pub data Case { name: Text, other_hoods: Sash, hoods: Map<Text, Sash> = Map() }

pub data Worksheet { rooms: List<Room>, hoods: List<Hood>, doors: List<Door>, cases: List<Case> }

pub Worksheet is Json { is_saved = true }

pub type Kind = room | hood | door | case

pub type Problem =
  | blank_name(Kind)
  | unprintable_name(Kind)
  | name_taken(Kind, Text)
  | room_named_outside
  | no_such(Kind, Text)
  | same_sides(Text)
  | limit_on_either_way(Text)
  | least_above_greatest(Text)

pub fn Problem.message(self) -> Text {
  match self {
    :blank_name(kind) => "A {kind.name} needs a name."
    :unprintable_name(kind) => "A {kind.name}'s name can't hold control characters."
    :name_taken(kind, name) => "There's already a {kind.name} named {name}."
    :room_named_outside => "A room can't be named Outside."
    :no_such(kind, name) => "There's no {kind.name} named {name}."
    :same_sides(name) => "Door {name} needs two different sides."
    :limit_on_either_way(name) => "Door {name} is \"either way\", so it can't have a limit."
    :least_above_greatest(name) => "Door {name}'s least Pa is above its greatest."
  }
}

pub fn Place.title(self) -> Text {
  match self {
    :outside => "Outside"
    :room(name) => name
  }
}

pub fn Room.place(self) -> Place { :room(@name) }

pub fn Door.touches(self, place: Place) -> Bool { @from == place or @to == place }

pub fn Door.other_side(self, place: Place) -> Place {
  if @from == place { @to } else { @from }
}

pub spec fn Hood.is_open_in(self, case: Case) -> Bool {
  if case.hoods.has(@name) { case.hoods[@name] is :open } else { case.other_hoods is :open }
}

// In thousandths of a L/s.
pub spec fn Hood.draw_in(self, case: Case) -> Int {
  if @is_open_in(case) { @open_flow.units } else { @closed_flow.units }
}

pub spec fn Case.with_default(self, other_hoods: Sash) -> Case { Case { ..self, other_hoods } }

pub fn Case.sash(self, hood: Hood) -> Sash {
  claim (result is :open) == hood.is_open_in(self)

  @hoods.get(hood.name) else @other_hoods
}

pub fn Hood.flow(self, case: Case) -> Amount {
  claim result.units == @draw_in(case)

  match case.sash(self) {
    :open => @open_flow
    :closed => @closed_flow
  }
}

pub fn Worksheet.new() -> Worksheet {
  cases: List<Case> = [
    Case { name: "All closed", other_hoods: :closed },
    Case { name: "All open", other_hoods: :open },
  ]
  Worksheet { rooms: [], hoods: [], doors: [], cases }
}

pub spec fn Worksheet.draw_from(self, room: Room, case: Case) -> Int {
  @hoods.filter(hood => hood.room == room.name).sum(hood => hood.draw_in(case))
}

// The room's supply, less its exhaust and its own hoods. Claims use this, and not `surplus`.
pub spec fn Worksheet.net_supply(self, room: Room, case: Case) -> Int {
  room.supply.units - room.exhaust.units - @draw_from(room, case)
}

// What the room's hoods draw together, in thousandths of a L/s.
pub fn Worksheet.hood_exhaust(self, room: Room, case: Case) -> i128 {
  claim result == @draw_from(room, case)

  @hoods.sum(hood => if hood.room == room.name { i128(hood.flow(case).units) } else { 0 })
}

// The air that has to leave the room by its doors, in thousandths of a L/s. It's negative if air
// has to come in.
pub fn Worksheet.surplus(self, room: Room, case: Case) -> i128 {
  claim result == @net_supply(room, case)

  i128(room.supply.units) - room.exhaust.units - @hood_exhaust(room, case)
}

pub spec fn Worksheet.only_changes_supply_of(self, sheet: Worksheet, room: Size) -> Bool {
  room < sheet.rooms.size
    and @rooms.size == sheet.rooms.size
    and identical(self, Worksheet { ..sheet, rooms: @rooms })
    and @rooms[room] == Room { ..sheet.rooms[room], supply: @rooms[room].supply }
    and every at, other in sheet.rooms { at == room or @rooms[at] == other }
}

spec fn is_usable(name: Str) -> Bool {
  not unicode.trim(name).is_empty() and every char in name.chars { not char.is_unsafe_to_print() }
}

// Each name is usable, and no two differ only in case.
spec fn are_good_names(names: [Text]) -> Bool {
  every at, name in names {
    is_usable(name)
      and every earlier in 0..at { unicode.name_key(names[earlier]) != unicode.name_key(name) }
  }
}

pub spec fn Worksheet.has_good_names(self) -> Bool {
  are_good_names(@rooms.map(room => room.name))
    and are_good_names(@hoods.map(hood => hood.name))
    and are_good_names(@doors.map(door => door.name))
    and are_good_names(@cases.map(case => case.name))
    and every room in @rooms { unicode.name_key(room.name) != "outside" }
}

pub spec fn Worksheet.has_room(self, name: Str) -> Bool {
  any room in @rooms { room.name == name }
}

pub spec fn Worksheet.has_hood(self, name: Str) -> Bool {
  any hood in @hoods { hood.name == name }
}

pub spec fn Worksheet.has_place(self, place: Place) -> Bool {
  if place is :room(name) { @has_room(name) } else { true }
}

pub spec fn Worksheet.has_both_sides(self, door: Door) -> Bool {
  door.from != door.to and @has_place(door.from) and @has_place(door.to)
}

pub spec fn Worksheet.has_hoods_of(self, case: Case) -> Bool {
  every name, _ in case.hoods { @has_hood(name) }
}

pub spec fn Worksheet.has_sound_references(self) -> Bool {
  every hood in @hoods { @has_room(hood.room) }
    and every door in @doors { @has_both_sides(door) }
    and every case in @cases { @has_hoods_of(case) }
}

pub spec fn Door.has_sound_limits(self) -> Bool {
  match (@least_pa, @greatest_pa) {
    (none, none) => true
    (some(least), some(greatest)) => @is_required and least <= greatest
    else => @is_required
  }
}

pub spec fn Worksheet.has_sound_limits(self) -> Bool {
  every door in @doors { door.has_sound_limits() }
}

pub spec fn Worksheet.is_valid(self) -> Bool {
  @has_good_names() and @has_sound_references() and @has_sound_limits()
}

fn check_names(kind: Kind, names: [Text]) {
  claim succeeds == are_good_names(names)

  var seen = Set<Text>()
  for name in names {
    if unicode.trim(name).is_empty() { fail Problem.blank_name(kind) }
    if name.chars.any(char => char.is_unsafe_to_print()) { fail Problem.unprintable_name(kind) }
    if not seen.add(unicode.name_key(name)) { fail Problem.name_taken(kind, name) }
  }
}

fn Worksheet.check_room_exists(self, name: Str) {
  claim succeeds == @has_room(name)

  if not @rooms.any(room => room.name == name) { fail Problem.no_such(:room, name) }
}

fn Worksheet.check_sides(self, door: Door) {
  claim succeeds == @has_both_sides(door)

  if door.from == door.to { fail Problem.same_sides(door.name) }
  if door.from is :room(name) { @check_room_exists(name) }
  if door.to is :room(name) { @check_room_exists(name) }
}

fn Worksheet.check_limits(self) {
  claim succeeds == @has_sound_limits()

  for door in @doors {
    if not door.is_required and (door.least_pa is not none or door.greatest_pa is not none) {
      fail Problem.limit_on_either_way(door.name)
    }

    if door.least_pa is some(least) and door.greatest_pa is some(greatest) and least > greatest {
      fail Problem.least_above_greatest(door.name)
    }
  }
}

fn Worksheet.check_hoods_of(self, case: Case) {
  claim succeeds == @has_hoods_of(case)

  for name, _ in case.hoods {
    if not @hoods.any(hood => hood.name == name) { fail Problem.no_such(:hood, name) }
  }
}

fn Worksheet.check_references(self) {
  claim succeeds == @has_sound_references()

  for hood in @hoods { @check_room_exists(hood.room) }
  for door in @doors { @check_sides(door) }
  for case in @cases { @check_hoods_of(case) }
}

// Fails unless every name is usable and unique, every reference leads somewhere, and every door's
// limits make sense.
pub fn Worksheet.check(self) {
  claim succeeds == @is_valid()

  check_names(:room, @rooms.map(room => room.name))
  check_names(:hood, @hoods.map(hood => hood.name))
  check_names(:door, @doors.map(door => door.name))
  check_names(:case, @cases.map(case => case.name))
  if @rooms.any(room => unicode.name_key(room.name) == "outside") {
    fail Problem.room_named_outside
  }

  @check_references()
  @check_limits()
}

pub fn Worksheet.from_json(contents: [u8]) -> Worksheet {
  claim if succeeds { result.is_valid() }

  sheet = json.decode_saved<Worksheet>(contents)
  sheet.check()
  sheet
}

pub fn Worksheet.to_json(self) -> Text { json.pretty(json.encode(self)) + "\n" }
