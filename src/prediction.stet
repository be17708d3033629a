// What it means for a supply to work, and proofs that this can be predicted without solving again.
import ./assessment { Assessment }
import ./leak_paths { vented_places }
import ./linearity { is_response, predicted, prediction_is_exact }
import ./pressures { Pressures }
import ./spread { Spread }
import ./verdict { is_sound }
import ./worksheet { Amount, Door, Room }

// It's one of the room's required doors, or it passes now.
pub spec fn is_wanted(now: Assessment, room: Room, door: Door) -> Bool {
  door.is_required and (door.touches(room.place()) or now.is_always_sound(door))
}

// `then` is the worksheet, solved again with another supply to this room.
pub spec fn works(now: Assessment, room: Room, then: Assessment) -> Bool {
  every door in now.sheet.doors {
    if is_wanted(now, room, door) { then.is_always_sound(door) }
  }
}

// Every difference from `low / scale` to `high / scale` Pa drives air forward, within the limits.
pub spec fn is_allowed(door: Door, low: Int, high: Int, scale: Int) -> Bool {
  door.leakage > 0
    and low > 0
    and not (door.least_pa is some(least) and 1000 * low < least.units * scale)
    and not (door.greatest_pa is some(greatest) and 1000 * high > greatest.units * scale)
}

// The door is predicted to be sound in this case, after a change in the supply.
spec fn looks_sound(door: Door, case: Pressures, response: Pressures, change: Int) -> Bool {
  difference = predicted(door, case, response, change)
  is_allowed(door, difference, difference, case.scale() * response.scale())
}

pub spec fn looks_always_sound(
  door: Door,
  cases: [Pressures],
  response: Pressures,
  change: Int,
) -> Bool {
  every case in cases { looks_sound(door, case, response, change) }
}

pub spec fn looks_workable(
  now: Assessment,
  room: Room,
  response: Pressures,
  doors: [Door],
  supply: Amount,
) -> Bool {
  every door in doors {
    if is_wanted(now, room, door) {
      looks_always_sound(door, now.cases, response, supply.units - room.supply.units)
    }
  }
}

// The cases keep their order as the supply changes, so only the lowest and the highest matter.
pub proof fn extremes_decide(
  door: Door,
  cases: [Pressures],
  spread: Spread,
  response: Pressures,
  change: Int,
  low: Int,
  high: Int,
  scale: Int,
) {
  spec shift = change * response.scaled_difference(door) * spread.lowest.denominator.value()

  require spread.is_across(door, cases)
    and scale == spread.lowest.denominator.value() * response.scale()
  require low == spread.lowest.numerator.value() * response.scale() + shift
  require high == spread.highest.numerator.value() * response.scale() + shift

  claim looks_always_sound(door, cases, response, change) == is_allowed(door, low, high, scale)

  prove every case in cases {
    predicted(door, case, response, change)
      == case.scaled_difference(door) * response.scale() + shift
  }

  prove every case in cases { low <= predicted(door, case, response, change) <= high }
}

// Equal fractions are on the same side of any limit.
proof fn same_side_of_limit(a: Int, a_scale: Int, b: Int, b_scale: Int, limit: Int) {
  require a_scale > 0 and b_scale > 0 and a * b_scale == b * a_scale
  claim (1000 * a < limit * a_scale) == (1000 * b < limit * b_scale)
  claim (1000 * a > limit * a_scale) == (1000 * b > limit * b_scale)
}

proof fn sound_as_predicted(
  door: Door,
  before: Pressures,
  after: Pressures,
  response: Pressures,
  change: Int,
) {
  spec difference = predicted(door, before, response, change)
  spec scale = before.scale() * response.scale()

  require door.leakage == 0 or after.scaled_difference(door) * scale == difference * after.scale()

  claim is_sound(door, after) == looks_sound(door, before, response, change)

  if door.leakage == 0 { return }
  same_side_of_limit(after.scaled_difference(door), after.scale(), difference, scale, 0)
  if door.least_pa is some(least) {
    same_side_of_limit(after.scaled_difference(door), after.scale(), difference, scale, least.units)
  }

  if door.greatest_pa is some(greatest) {
    same_side_of_limit(
      after.scaled_difference(door),
      after.scale(),
      difference,
      scale,
      greatest.units,
    )
  }
}

pub proof fn works_as_predicted(
  now: Assessment,
  room: Size,
  response: Pressures,
  then: Assessment,
) {
  require now.cases.size > 0 and then.sheet.only_changes_supply_of(now.sheet, room)
  require is_response(response, now.sheet, room)
    and response.covers_exactly(vented_places(now.sheet.doors))
  claim works(now, now.sheet.rooms[room], then) == looks_workable(
    now,
    now.sheet.rooms[room],
    response,
    now.sheet.doors,
    then.sheet.rooms[room].supply,
  )

  change = then.sheet.rooms[room].supply.units - now.sheet.rooms[room].supply.units
  prove every at, case in now.sheet.cases {
    every door in now.sheet.doors {
      is_sound(door, then.cases[at]) == looks_sound(door, now.cases[at], response, change)
    }
  } by {
    prediction_is_exact(
      now.sheet,
      then.sheet,
      room,
      case,
      vented_places(now.sheet.doors),
      now.cases[at],
      then.cases[at],
      response,
    )
    sound_as_predicted(door, now.cases[at], then.cases[at], response, change)
  }
}
