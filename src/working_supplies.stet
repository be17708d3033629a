// The supplies to one room at which its doors pass, and no door that passes now stops passing.
//
// The model is linear, so each door's difference moves in a straight line as the supply changes,
// and at the same rate in every case. One more solve finds those rates, and nothing is searched
// for.
import big { Integer }
import ./assessment { Assessment }
import ./fraction { Fraction }
import ./pressures { Pressures }
import ./span { Span }
import ./wording { amount }
import ./worksheet { Amount, Case, Room, Worksheet }

// Doors are given by their positions. In a `clash`, each can pass, but not at the same supply.
pub type WorkingSupplies =
  | range(Span)
  | blocked_by(door: Size)
  | clash(needs_more: Size, allows_less: Size)
  | unknown

// The pressures that 0.001 L/s into this room would make, if no other air came or went.
fn response_to(sheet: Worksheet, room: Size) -> Pressures {
  var rooms = sheet.rooms.map(each => Room { ..each, supply: 0, exhaust: 0 })
  rooms[room].supply = 0.001
  cases: List<Case> = [Case { name: "Response", other_hoods: :closed }]
  found = Assessment.of(Worksheet { ..sheet, rooms, hoods: [], cases }) catch _ {
    panic("the rooms and doors of a valid worksheet make another")
  }

  found.cases[0]
}

// A difference of `(start + slope * supply.units) / scale` Pa.
data Line { start: Integer, slope: Integer, scale: Integer }

// The line that's at `difference` for this supply, and goes up by `rate` for each 0.001 L/s.
fn Line.through(supply: Amount, difference: Fraction, rate: Fraction) -> Line {
  slope = rate.numerator.mul(difference.denominator)
  Line {
    start: difference.numerator.mul(rate.denominator).sub(slope.mul_int(supply.units)),
    slope,
    scale: difference.denominator.mul(rate.denominator),
  }
}

fn Line.where_positive(self, among: Span) -> Span? {
  among.where_not_negative(@start.sub_int(1), @slope)
}

fn Line.where_at_least(self, limit: Amount, among: Span) -> Span? {
  start = @start.mul_int(1000).sub(@scale.mul_int(limit.units))
  among.where_not_negative(start, @slope.mul_int(1000))
}

fn Line.where_at_most(self, limit: Amount, among: Span) -> Span? {
  start = @scale.mul_int(limit.units).sub(@start.mul_int(1000))
  among.where_not_negative(start, @slope.mul_int(-1000))
}

// The supplies at which a required door passes, if there are any.
fn passing_supplies(now: Assessment, current: Amount, response: Pressures, at: Size) -> Span? {
  door = now.sheet.doors[at]
  if door.leakage == 0 { return none }
  spread = try now.spread(at)
  rate = try response.difference(door)

  lowest = Line.through(current, spread.lowest, rate)
  var passing = try lowest.where_positive(Span.all())
  if door.least_pa is some(least) { passing = try lowest.where_at_least(least, passing) }
  greatest = door.greatest_pa else return passing
  Line.through(current, spread.highest, rate).where_at_most(greatest, passing)
}

fn must_pass(now: Assessment, room: Room, at: Size) -> Bool {
  door = now.sheet.doors[at]
  now.verdicts[at] is :passes or (door.is_required and door.touches(room.place()))
}

data Demand { door: Size, passing: Span }

pub fn WorkingSupplies.find(now: Assessment, room: Size) -> WorkingSupplies {
  record = now.sheet.rooms[room]
  if now.cases.is_empty() or now.sealed_rooms.has(record) { return :unknown }

  response = response_to(now.sheet, room)
  var demands = List<Demand>()
  for door in 0..now.sheet.doors.size {
    if not must_pass(now, record, door) { continue }
    passing = passing_supplies(now, record.supply, response, door) else return :blocked_by(door)
    demands.push(Demand { door, passing })
  }

  floor = demands.max_by(demand => demand.passing.smallest) else return :range(Span.all())
  ceiling = demands.min_by(demand => demand.passing.largest) else panic("there's a demand")
  (smallest, largest) = (floor.passing.smallest, ceiling.passing.largest)
  if smallest <= largest {
    :range(Span { smallest, largest })
  } else {
    :clash(floor.door, ceiling.door)
  }
}

pub fn WorkingSupplies.text(self, sheet: Worksheet) -> Text {
  match self {
    :range(span) if span.is_open_ended() => "Works: {amount(span.smallest)} L/s or more"
    :range(span) => "Works: {amount(span.smallest)} to {amount(span.largest)} L/s"
    :blocked_by(door) => "No supply works: {sheet.doors[door].name}"
    :clash(needy, strict) =>
      "No supply works: {sheet.doors[needy].name} needs more than {sheet.doors[strict].name} allows"
    :unknown => "Works: unknown"
  }
}
