// The supplies to one room at which its doors pass, and no door that passes now stops passing.
//
// The model is linear, so each door's difference moves in a straight line as the supply changes,
// and at the same rate in every case. One more solve finds those rates, and nothing is searched
// for.
import big { Integer }
import ./assessment { Assessment }
import ./fraction { Fraction }
import ./leak_paths { vented_places }
import ./linearity { is_response }
import ./prediction {
  extremes_decide, is_allowed, is_wanted, looks_always_sound, looks_workable, works,
  works_as_predicted,
}
import ./pressures { Pressures }
import ./span { Span, holds }
import ./wording { amount }
import ./worksheet { Amount, Case, Room, Worksheet }

// Doors are given by their positions. In a `clash`, each can pass, but not at the same supply.
pub type WorkingSupplies =
  | range(Span)
  | blocked_by(door: Size)
  | clash(needs_more: Size, allows_less: Size)
  | unknown

// The pressures that 0.001 L/s into this room would make, if no other air came or went.
fn response_to(sheet: Worksheet, room: Size) -> Pressures {
  claim is_response(result, sheet, room) and result.covers_exactly(vented_places(sheet.doors))

  var rooms = sheet.rooms.map(each => Room { ..each, supply: 0, exhaust: 0 })
  rooms[room].supply = 0.001
  cases: List<Case> = [Case { name: "Response", other_hoods: :closed }]
  found = Assessment.of(Worksheet { ..sheet, rooms, hoods: [], cases }) catch _ {
    panic("the rooms and doors of a valid worksheet make another")
  }

  found.cases[0]
}

// A difference of `(start + slope * supply.units) / scale` Pa.
data Line { start: Integer, slope: Integer, scale: Integer }

spec fn Line.at(self, supply: Amount) -> Int { @start.value() + @slope.value() * supply.units }

// The line that's at `difference` for this supply, and goes up by `rate` for each 0.001 L/s.
fn Line.through(supply: Amount, difference: Fraction, rate: Fraction) -> Line {
  claim result.scale.value() == difference.denominator.value() * rate.denominator.value()
  claim every other: Amount {
    result.at(other)
      == difference.numerator.value() * rate.denominator.value()
        + (other.units - supply.units) * rate.numerator.value() * difference.denominator.value()
  }

  slope = rate.numerator.mul(difference.denominator)
  Line {
    start: difference.numerator.mul(rate.denominator).sub(slope.mul_int(supply.units)),
    slope,
    scale: difference.denominator.mul(rate.denominator),
  }
}

fn Line.where_positive(self, among: Span) -> Span? {
  claim every supply: Amount {
    holds(result, supply) == (holds(among, supply) and @at(supply) > 0)
  }

  among.where_not_negative(@start.sub_int(1), @slope)
}

fn Line.where_at_least(self, limit: Amount, among: Span) -> Span? {
  claim every supply: Amount {
    holds(result, supply)
      == (holds(among, supply) and 1000 * @at(supply) >= limit.units * @scale.value())
  }

  start = @start.mul_int(1000).sub(@scale.mul_int(limit.units))
  among.where_not_negative(start, @slope.mul_int(1000))
}

fn Line.where_at_most(self, limit: Amount, among: Span) -> Span? {
  claim every supply: Amount {
    holds(result, supply)
      == (holds(among, supply) and 1000 * @at(supply) <= limit.units * @scale.value())
  }

  start = @scale.mul_int(limit.units).sub(@start.mul_int(1000))
  among.where_not_negative(start, @slope.mul_int(-1000))
}

// The supplies at which a required door passes, if there are any.
fn passing_supplies(now: Assessment, current: Amount, response: Pressures, at: Size) -> Span? {
  proved require now.cases.size > 0 and response.covers_exactly(vented_places(now.sheet.doors))
  claim every supply: Amount {
    holds(result, supply)
      == looks_always_sound(now.sheet.doors[at], now.cases, response, supply.units - current.units)
  }

  door = now.sheet.doors[at]
  if door.leakage == 0 { return none }
  spread = try now.spread(at)
  rate = try response.difference(door)

  lowest = Line.through(current, spread.lowest, rate)
  highest = Line.through(current, spread.highest, rate)
  prove every supply: Amount {
    looks_always_sound(door, now.cases, response, supply.units - current.units)
      == is_allowed(door, lowest.at(supply), highest.at(supply), lowest.scale.value())
  } by {
    extremes_decide(
      door,
      now.cases,
      spread,
      response,
      supply.units - current.units,
      lowest.at(supply),
      highest.at(supply),
      lowest.scale.value(),
    )
  }

  var passing = try lowest.where_positive(Span.all())
  if door.least_pa is some(least) { passing = try lowest.where_at_least(least, passing) }
  if door.greatest_pa is some(greatest) { passing = try highest.where_at_most(greatest, passing) }
  passing
}

fn must_pass(now: Assessment, room: Room, at: Size) -> Bool {
  claim result == is_wanted(now, room, now.sheet.doors[at])

  door = now.sheet.doors[at]
  door.is_required and (door.touches(room.place()) or not now.is_failing(at))
}

data Demand { door: Size, passing: Span }

spec fn WorkingSupplies.has(self, supply: Amount) -> Bool {
  self is :range(span) and holds(span, supply)
}

pub fn WorkingSupplies.find(now: Assessment, room: Size) -> WorkingSupplies {
  claim (result is :unknown)
    == (now.cases.is_empty() or now.sealed_rooms.has(now.sheet.rooms[room]))

  // Every supply in the range works, and no other does. If there's no range, none does.
  claim every then: Assessment {
    if result is not :unknown and then.sheet.only_changes_supply_of(now.sheet, room) {
      result.has(then.sheet.rooms[room].supply) == works(now, now.sheet.rooms[room], then)
    }
  }

  record = now.sheet.rooms[room]
  if now.cases.is_empty() or now.sealed_rooms.has(record) { return :unknown }

  response = response_to(now.sheet, room)
  prove every then: Assessment {
    if then.sheet.only_changes_supply_of(now.sheet, room) {
      works(now, record, then)
        == looks_workable(now, record, response, now.sheet.doors, then.sheet.rooms[room].supply)
    }
  } by {
    works_as_predicted(now, room, response, then)
  }

  var demands = List<Demand>()
  for door in 0..now.sheet.doors.size {
    invariant every supply: Amount {
      (every demand in demands { holds(demand.passing, supply) })
        == looks_workable(now, record, response, now.sheet.doors[..door], supply)
    }

    if not must_pass(now, record, door) { continue }
    passing = passing_supplies(now, record.supply, response, door) else return :blocked_by(door)
    demands.push(Demand { door, passing })
  }

  floor = demands.max_by(demand => demand.passing.smallest) else return :range(Span.all())
  ceiling = demands.min_by(demand => demand.passing.largest) else panic("there's a demand")
  (smallest, largest) = (floor.passing.smallest, ceiling.passing.largest)
  if smallest <= largest {
    :range(Span { smallest, largest })
  } else {
    :clash(floor.door, ceiling.door)
  }
}

pub fn WorkingSupplies.text(self, sheet: Worksheet) -> Text {
  match self {
    :range(span) if span.is_open_ended() => "Works: {amount(span.smallest)} L/s or more"
    :range(span) => "Works: {amount(span.smallest)} to {amount(span.largest)} L/s"
    :blocked_by(door) => "No supply works: {sheet.doors[door].name}"
    :clash(needy, strict) =>
      "No supply works: {sheet.doors[needy].name} needs more than {sheet.doors[strict].name} allows"
    :unknown => "Works: unknown"
  }
}
