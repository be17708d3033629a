// Proofs that the building as a whole neither loses air nor makes any. They would fail if a hood or
// a door could be counted twice, or not at all.
import ./pressures { Pressures }
import ./worksheet { Case, Door, Place, Room, Worksheet }

// All of the supplies, less all of the exhausts and hoods, whichever rooms those are in.
pub spec fn building_surplus(sheet: Worksheet, case: Case) -> Int {
  sheet.rooms.sum(room => room.supply.units - room.exhaust.units)
    - sheet.hoods.sum(hood => hood.draw_in(case))
}

// If every room has a pressure, what outside gains through its doors is the building's surplus.
pub proof fn no_air_is_lost(sheet: Worksheet, case: Case, pressures: Pressures) {
  require sheet.is_valid() and pressures.balances(sheet, case)
  require every room in sheet.rooms { pressures.knows(room.place()) }
  claim -pressures.scaled_total_loss(sheet.doors, :outside)
    == pressures.scale() * building_surplus(sheet, case)

  each_hood_counts_once(sheet, case)
  each_door_counts_once(sheet, pressures)
  sum_scaled(
    sheet.rooms,
    pressures.scale(),
    room => sheet.net_supply(room, case),
    room => pressures.scaled_total_loss(sheet.doors, room.place()),
  )
}

pub proof fn each_hood_counts_once(sheet: Worksheet, case: Case) {
  require sheet.is_valid()
  claim sheet.rooms.sum(room => sheet.net_supply(room, case)) == building_surplus(sheet, case)

  // Each hood's room exists, and no other room has its name.
  prove every hood in sheet.hoods {
    hood.draw_in(case) == sheet.rooms.sum(room => share(room, :room(hood.room), hood.draw_in(case)))
  } by {
    one_room_is_it(sheet, :room(hood.room), hood.draw_in(case))
  }

  sum_by_rows_or_columns(
    sheet.rooms,
    sheet.hoods,
    (room, hood) => share(room, :room(hood.room), hood.draw_in(case)),
    room => sheet.draw_from(room, case),
    hood => hood.draw_in(case),
  )
}

// The rooms together lose just what outside gains.
pub proof fn each_door_counts_once(sheet: Worksheet, pressures: Pressures) {
  require sheet.is_valid()
  claim sheet.rooms.sum(room => pressures.scaled_total_loss(sheet.doors, room.place()))
    == -pressures.scaled_total_loss(sheet.doors, :outside)

  prove every door in sheet.doors {
    -pressures.scaled_loss(door, :outside)
      == sheet.rooms.sum(room => pressures.scaled_loss(door, room.place()))
  } by {
    sides_cancel(sheet, pressures, door)
  }

  sum_by_rows_or_columns(
    sheet.rooms,
    sheet.doors,
    (room, door) => pressures.scaled_loss(door, room.place()),
    room => pressures.scaled_total_loss(sheet.doors, room.place()),
    door => -pressures.scaled_loss(door, :outside),
  )
}

proof fn sides_cancel(sheet: Worksheet, pressures: Pressures, door: Door) {
  require sheet.has_good_names() and sheet.has_both_sides(door)
  claim sheet.rooms.sum(room => pressures.scaled_loss(door, room.place()))
    == -pressures.scaled_loss(door, :outside)

  flow = pressures.scaled_flow(door)
  one_room_is_it(sheet, door.from, flow)
  one_room_is_it(sheet, door.to, -flow)
  sum_same(
    sheet.rooms,
    room => pressures.scaled_loss(door, room.place()),
    room => share(room, door.from, flow) + share(room, door.to, -flow),
  )
}

pub spec fn share(room: Room, place: Place, air: Int) -> Int {
  if room.place() == place { air } else { 0 }
}

// Air that's meant for a place in the worksheet goes to just one room, or to none if it's outside.
pub proof fn one_room_is_it(sheet: Worksheet, place: Place, air: Int) {
  require sheet.has_good_names() and sheet.has_place(place)
  claim sheet.rooms.sum(room => share(room, place, air)) == if place is :outside { 0 } else { air }
}
