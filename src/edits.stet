// Changes to a worksheet. Each keeps the references between records right, but may leave a name
// that's blank or taken, so the result still has to pass `check`.
import ./worksheet { Case, Door, Hood, Kind, Room, Sash, Worksheet }

pub type Entry = room(Room) | hood(Hood) | door(Door) | case(Case)

// A record, by its position in the worksheet's list of that kind.
pub data Target { kind: Kind, at: Size }

pub fn Entry.name(self) -> Text {
  match self {
    :room(room) => room.name
    :hood(hood) => hood.name
    :door(door) => door.name
    :case(case) => case.name
  }
}

pub fn entry_at(sheet: Worksheet, target: Target) -> Entry {
  match target.kind {
    :room => :room(sheet.rooms[target.at])
    :hood => :hood(sheet.hoods[target.at])
    :door => :door(sheet.doors[target.at])
    :case => :case(sheet.cases[target.at])
  }
}

pub fn add(edit sheet: Worksheet, entry: Entry) {
  match entry {
    :room(room) => sheet.rooms.push(room)
    :hood(hood) => sheet.hoods.push(hood)
    :door(door) => sheet.doors.push(door)
    :case(case) => sheet.cases.push(case)
  }
}

// Puts the entry in place of the record of its kind at this position.
pub fn revise(edit sheet: Worksheet, at: Size, entry: Entry) {
  match entry {
    :room(room) => revise_room(edit sheet, at, room)
    :hood(hood) => revise_hood(edit sheet, at, hood)
    :door(door) => sheet.doors[at] = door
    :case(case) => sheet.cases[at] = case
  }
}

fn revise_room(edit sheet: Worksheet, at: Size, room: Room) {
  // Its hoods and doors follow it to its new name, and nothing else changes.
  spec was = old sheet
  spec place = was.rooms[at].place()
  claim sheet.rooms == was.rooms.with_item_at(at, room) and identical(sheet.cases, was.cases)
  claim sheet.hoods == was.hoods.map(hood => if :room(hood.room) == place {
    Hood { ..hood, room: room.name }
  } else {
    hood
  })

  claim sheet.doors == was.doors.map(door => Door {
    ..door,
    from: if door.from == place { room.place() } else { door.from },
    to: if door.to == place { room.place() } else { door.to },
  })

  former = replace(edit sheet.rooms[at], room)
  for edit hood in sheet.hoods {
    if hood.room == former.name { hood.room = room.name }
  }

  for edit door in sheet.doors {
    if door.from == former.place() { door.from = room.place() }
    if door.to == former.place() { door.to = room.place() }
  }
}

fn revise_hood(edit sheet: Worksheet, at: Size, hood: Hood) {
  spec was = old sheet
  claim identical(sheet, Worksheet {
    ..was,
    hoods: was.hoods.with_item_at(at, hood),
    cases: sheet.cases,
  })

  claim sheet.cases.size == was.cases.size
  claim every number, case in was.cases {
    if hood.name == was.hoods[at].name or not case.hoods.has(hood.name) {
      sheet.cases[number].sash(hood) == case.sash(was.hoods[at])
    }
  }

  former = replace(edit sheet.hoods[at], hood)
  for edit case in sheet.cases {
    if case.hoods.swap_remove(former.name) is some(sash) { case.hoods[hood.name] = sash }
  }
}

pub fn remove(edit sheet: Worksheet, target: Target) {
  spec was = old sheet
  claim match target.kind {
    :room => sheet.rooms == was.rooms.without(target.at)
    :hood => sheet.hoods == was.hoods.without(target.at)
    :door => sheet.doors == was.doors.without(target.at)
    :case => identical(sheet.cases, was.cases.without(target.at))
  }

  claim target.kind is :room or sheet.rooms == was.rooms

  match target.kind {
    :room => remove_room(edit sheet, target.at)
    :hood => remove_hood(edit sheet, target.at)
    :door => _ = sheet.doors.remove(target.at)
    :case => _ = sheet.cases.remove(target.at)
  }
}

// Its hoods and doors go with it.
fn remove_room(edit sheet: Worksheet, at: Size) {
  spec was = old sheet
  claim sheet.rooms == was.rooms.without(at)
  claim sheet.doors == was.doors.filter(door => not door.touches(was.rooms[at].place()))
  claim sheet.hoods == was.hoods.filter(hood => hood.room != was.rooms[at].name)

  room = sheet.rooms.remove(at)
  sheet.doors.retain(door => not door.touches(room.place()))
  while sheet.hoods.find_where(hood => hood.room == room.name) is some(inside) {
    invariant sheet.hoods.filter(hood => hood.room != room.name)
      == was.hoods.filter(hood => hood.room != room.name)

    remove_hood(edit sheet, inside)
  }
}

fn remove_hood(edit sheet: Worksheet, at: Size) {
  spec was = old sheet
  claim identical(sheet, Worksheet { ..was, hoods: was.hoods.without(at), cases: sheet.cases })

  hood = sheet.hoods.remove(at)
  for edit case in sheet.cases { case.hoods.swap_remove(hood.name) }
}

// Where the room at this position is after one change or its undoing, or none if it's gone. This
// relies on no change reordering the rooms, or renaming one while it adds or removes another.
pub fn follow_room(before: [Room], after: [Room], at: Size) -> Size? {
  if after.size == before.size { return at }
  after.find_where(room => room.name == before[at].name)
}

pub proof fn follows_a_removal(sheet: Worksheet, after: [Room], gone: Size, at: Size) {
  require sheet.has_good_names(), gone < sheet.rooms.size, at < sheet.rooms.size
  require after == sheet.rooms.without(gone)
  claim if follow_room(sheet.rooms, after, at) returns found {
    if found is some(now) { at != gone and after[now] == sheet.rooms[at] } else { at == gone }
  }
}

// Opens the hood in this case if it's closed, and closes it if it's open.
pub fn toggle_hood(edit case: Case, hood: Hood) {
  claim case.sash(hood) != (old case).sash(hood)
  claim every other: Hood {
    other.name == hood.name or case.sash(other) == (old case).sash(other)
  }

  // Whatever the default becomes, this hood stays as it's set here, and the rest do as they would
  // have.
  claim every default: Sash { case.with_default(default).sash(hood) == case.sash(hood) }
  claim every default: Sash, other: Hood {
    other.name == hood.name
      or case.with_default(default).sash(other) == (old case).with_default(default).sash(other)
  }

  case.hoods[hood.name] = if case.sash(hood) is :open { :closed } else { :open }
}
