// Proofs that a door's difference moves in a straight line as one room's supply changes. They hold
// for any pressures that balance the rooms, so they don't rely on the solver.
import ./conservation { one_room_is_it, share }
import ./leak_paths { misses_no_path }
import ./pressures { Pressures }
import ./worksheet { Case, Door, Place, Worksheet }

// What a place would lose through the door, if `level` gave each place's pressure.
spec fn loss(door: Door, place: Place, level: fn(Place) -> Int) -> Int {
  flow = (level(door.from) - level(door.to)) * door.leakage.units
  if door.from == place { flow } else if door.to == place { -flow } else { 0 }
}

// The door's flow times its difference.
spec fn power(door: Door, level: fn(Place) -> Int) -> Int {
  claim result >= 0
  claim (result == 0) == (door.leakage == 0 or level(door.from) == level(door.to))

  drop = level(door.from) - level(door.to)
  drop * drop * door.leakage.units
}

proof fn power_comes_from_rooms(sheet: Worksheet, door: Door, level: fn(Place) -> Int) {
  require sheet.has_good_names() and sheet.has_both_sides(door) and level(:outside) == 0
  claim power(door, level)
    == sheet.rooms.sum(room => level(room.place()) * loss(door, room.place(), level))

  flow = (level(door.from) - level(door.to)) * door.leakage.units
  (given, taken) = (level(door.from) * flow, level(door.to) * -flow)
  one_room_is_it(sheet, door.from, given)
  one_room_is_it(sheet, door.to, taken)
  sum_same(
    sheet.rooms,
    room => level(room.place()) * loss(door, room.place(), level),
    room => share(room, door.from, given) + share(room, door.to, taken),
  )
}

// If no room gains or loses any air, none crosses a door. That's because the doors' powers add up
// to the sum of each room's pressure times its loss.
proof fn still_without_surplus(sheet: Worksheet, level: fn(Place) -> Int) {
  require sheet.is_valid() and level(:outside) == 0
  require every room in sheet.rooms {
    level(room.place()) == 0 or sheet.doors.sum(door => loss(door, room.place(), level)) == 0
  }

  claim every door in sheet.doors { door.leakage == 0 or level(door.from) == level(door.to) }

  prove every door in sheet.doors {
    power(door, level)
      == sheet.rooms.sum(room => level(room.place()) * loss(door, room.place(), level))
  } by {
    power_comes_from_rooms(sheet, door, level)
  }

  sum_by_rows_or_columns(
    sheet.rooms,
    sheet.doors,
    (room, door) => level(room.place()) * loss(door, room.place(), level),
    _ => 0,
    door => power(door, level),
  )

  // No power is negative, so a total of zero leaves each of them zero.
  prove sheet.doors.sum(door => power(door, level)) == 0
  prove every door in sheet.doors { power(door, level) == 0 }
}

// Three sets of pressures, each with a weight.
spec data Blend { a: Pressures, b: Pressures, c: Pressures, x: Int, y: Int, z: Int }

spec fn Blend.level(self, place: Place) -> Int {
  @x * @a.scaled_pressure(place) + @y * @b.scaled_pressure(place) + @z * @c.scaled_pressure(place)
}

spec fn Blend.total_loss(self, doors: [Door], place: Place) -> Int {
  @x * @a.scaled_total_loss(doors, place)
    + @y * @b.scaled_total_loss(doors, place)
    + @z * @c.scaled_total_loss(doors, place)
}

spec fn Blend.difference(self, door: Door) -> Int {
  @x * @a.scaled_difference(door)
    + @y * @b.scaled_difference(door)
    + @z * @c.scaled_difference(door)
}

spec fn Blend.covers_exactly(self, places: Set<Place>) -> Bool {
  @a.covers_exactly(places) and @b.covers_exactly(places) and @c.covers_exactly(places)
}

proof fn door_losses_blend(blend: Blend, vented: Set<Place>, door: Door, place: Place) {
  require blend.covers_exactly(vented)
  require door.leakage == 0 or vented.has(door.from) == vented.has(door.to)
  claim loss(door, place, side => blend.level(side))
    == blend.x * blend.a.scaled_loss(door, place)
      + blend.y * blend.b.scaled_loss(door, place)
      + blend.z * blend.c.scaled_loss(door, place)
}

proof fn losses_blend(blend: Blend, vented: Set<Place>, doors: [Door], place: Place) {
  require blend.covers_exactly(vented) and misses_no_path(doors, vented)
  claim doors.sum(door => loss(door, place, side => blend.level(side)))
    == blend.total_loss(doors, place)

  prove every door in doors {
    loss(door, place, side => blend.level(side))
      == blend.x * blend.a.scaled_loss(door, place)
        + blend.y * blend.b.scaled_loss(door, place)
        + blend.z * blend.c.scaled_loss(door, place)
  } by {
    door_losses_blend(blend, vented, door, place)
  }

  sum_scaled(
    doors,
    blend.x,
    door => blend.a.scaled_loss(door, place),
    door => blend.x * blend.a.scaled_loss(door, place),
  )
  sum_scaled(
    doors,
    blend.y,
    door => blend.b.scaled_loss(door, place),
    door => blend.y * blend.b.scaled_loss(door, place),
  )
  sum_scaled(
    doors,
    blend.z,
    door => blend.c.scaled_loss(door, place),
    door => blend.z * blend.c.scaled_loss(door, place),
  )
}

// If the weighted surpluses cancel in every room, so do the differences across every leaky door.
proof fn differences_cancel(sheet: Worksheet, vented: Set<Place>, blend: Blend) {
  require sheet.is_valid() and misses_no_path(sheet.doors, vented) and blend.covers_exactly(vented)
  require blend.a.scaled_pressure(:outside) == 0
    and blend.b.scaled_pressure(:outside) == 0
    and blend.c.scaled_pressure(:outside) == 0
  require every room in sheet.rooms {
    if vented.has(room.place()) { blend.total_loss(sheet.doors, room.place()) == 0 }
  }

  claim every door in sheet.doors { door.leakage == 0 or blend.difference(door) == 0 }

  prove every room in sheet.rooms {
    sheet.doors.sum(door => loss(door, room.place(), side => blend.level(side)))
      == blend.total_loss(sheet.doors, room.place())
  } by {
    losses_blend(blend, vented, sheet.doors, room.place())
  }

  still_without_surplus(sheet, side => blend.level(side))
}

// These are the pressures that 0.001 L/s into this room makes, if no other air comes or goes.
pub spec fn is_response(response: Pressures, sheet: Worksheet, room: Size) -> Bool {
  response.scaled_pressure(:outside) == 0 and every at, each in sheet.rooms {
    if response.knows(each.place()) {
      response.scaled_total_loss(sheet.doors, each.place())
        == if at == room { response.scale() } else { 0 }
    }
  }
}

// The door's difference after the supply has gone up by `change` thousandths of a L/s, in Pa times
// both denominators.
pub spec fn predicted(door: Door, before: Pressures, response: Pressures, change: Int) -> Int {
  before.scaled_difference(door) * response.scale()
    + change * response.scaled_difference(door) * before.scale()
}

// Solving again with another supply gives just the predicted difference, across every leaky door.
pub proof fn prediction_is_exact(
  sheet: Worksheet,
  tried: Worksheet,
  room: Size,
  case: Case,
  vented: Set<Place>,
  before: Pressures,
  after: Pressures,
  response: Pressures,
) {
  require sheet.is_valid() and tried.only_changes_supply_of(sheet, room)
  require before.balances(sheet, case)
    and after.balances(tried, case)
    and is_response(response, sheet, room)
  require misses_no_path(sheet.doors, vented)
  require before.covers_exactly(vented)
    and after.covers_exactly(vented)
    and response.covers_exactly(vented)

  spec change = tried.rooms[room].supply.units - sheet.rooms[room].supply.units
  claim every door in sheet.doors {
    door.leakage == 0
      or after.scaled_difference(door) * (before.scale() * response.scale())
        == predicted(door, before, response, change) * after.scale()
  }

  // The new pressures, less the old ones and `change` responses, over one denominator.
  blend = Blend {
    a: after,
    b: before,
    c: response,
    x: before.scale() * response.scale(),
    y: -after.scale() * response.scale(),
    z: -change * before.scale() * after.scale(),
  }

  prove every at, each in sheet.rooms {
    tried.net_supply(tried.rooms[at], case)
      == sheet.net_supply(each, case) + if at == room { change } else { 0 }
  }

  prove every at, each in sheet.rooms {
    if vented.has(each.place()) { blend.total_loss(sheet.doors, each.place()) == 0 }
  } by {
    prove if vented.has(each.place()) {
      after.scaled_total_loss(sheet.doors, each.place())
        == tried.net_supply(tried.rooms[at], case) * after.scale()
    }
  }

  differences_cancel(sheet, vented, blend)
}
