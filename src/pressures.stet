// The linear leakage model. A door carries its leakage times the pressure difference across it,
// outside is at 0 Pa, and each room's pressure is whatever makes its doors carry its surplus.
import big { Integer }
import ./fraction { Fraction }
import ./leak_paths { vented_places }
import ./linear { Equation }
import ./worksheet { Case, Door, Place, Room, Worksheet }

// The pressures in one case, in Pa. A room with no path to outside has no numerator.
pub type Pressures { numerators: Map<Place, Integer>, denominator: Integer }
  where denominator.sign() > 0

pub spec fn Pressures.knows(self, place: Place) -> Bool { @numerators.has(place) }

pub spec fn Pressures.knows_flow(self, door: Door) -> Bool { @knows(door.from) and @knows(door.to) }

pub spec fn Pressures.scale(self) -> Int { @denominator.value() }

// In Pa times the denominator. An unknown pressure counts as 0.
pub spec fn Pressures.scaled_pressure(self, place: Place) -> Int {
  @numerators.get(place)?.value() else 0
}

pub fn Pressures.at(self, place: Place) -> Fraction? {
  claim (result is not none) == @knows(place)
  claim if result is some(pressure) {
    pressure.numerator.value() == @numerators[place].value()
      and pressure.denominator.value() == @scale()
  }

  Fraction { numerator: try @numerators.get(place), denominator: @denominator }
}

// It's exactly the place's pressure less the baseline's.
pub spec fn Pressures.is_reading(self, pascals: Fraction, place: Place, baseline: Place) -> Bool {
  pascals.numerator.value() == @scaled_pressure(place) - @scaled_pressure(baseline)
    and pascals.denominator.value() == @scale()
}

// What a gauge between the two places would read, in Pa.
pub fn Pressures.against(self, place: Place, baseline: Place) -> Fraction? {
  claim (result is not none) == (@knows(place) and @knows(baseline))
  claim if result is some(pascals) { @is_reading(pascals, place, baseline) }

  here = try @numerators.get(place)
  there = try @numerators.get(baseline)
  Fraction { numerator: here.sub(there), denominator: @denominator }
}

// The pressure on the door's `from` side less that on its `to` side, in Pa times the denominator.
// An unknown difference counts as 0.
pub spec fn Pressures.scaled_difference(self, door: Door) -> Int {
  from = @numerators.get(door.from) else return 0
  to = @numerators.get(door.to) else return 0
  from.value() - to.value()
}

// In Pa.
pub fn Pressures.difference(self, door: Door) -> Fraction? {
  claim (result is not none) == @knows_flow(door)
  claim if result is some(difference) {
    difference.numerator.value() == @scaled_difference(door)
      and difference.denominator.value() == @scale()
  }

  @against(door.from, door.to)
}

// The model's flow through a door, in thousandths of a L/s times the denominator. An unknown flow
// counts as 0, so it goes neither way.
pub spec fn Pressures.scaled_flow(self, door: Door) -> Int {
  from = @numerators.get(door.from) else return 0
  to = @numerators.get(door.to) else return 0
  (from.value() - to.value()) * door.leakage.units
}

pub spec fn Pressures.is_higher(self, high: Place, low: Place) -> Bool {
  @numerators.get(high) is some(a) and @numerators.get(low) is some(b) and a.value() > b.value()
}

// The flow from the door's `from` side to its `to` side, in L/s.
pub fn Pressures.flow(self, door: Door) -> Fraction? {
  claim (result is not none) == @knows_flow(door)
  claim if result is some(flow) {
    flow.numerator.value() == @scaled_flow(door)
      and flow.denominator.value() == 1000 * @denominator.value()
  }

  @outflow(door, door.from)
}

// What one side of the door loses through it, in L/s.
fn Pressures.outflow(self, door: Door, side: Place) -> Fraction? {
  here = try @numerators.get(side)
  there = try @numerators.get(door.other_side(side))
  Fraction {
    numerator: here.sub(there).mul_int(door.leakage.units),
    denominator: @denominator.mul_int(1000),
  }
}

// What one side of the door gains through it, in L/s.
pub fn Pressures.inflow(self, door: Door, side: Place) -> Fraction? {
  claim if side == door.to { result == @flow(door) }

  @outflow(door, door.other_side(side))
}

pub proof fn one_sides_loss_is_the_others_gain(pressures: Pressures, door: Door) {
  claim match (pressures.inflow(door, door.from), pressures.inflow(door, door.to)) {
    (some(a), some(b)) => {
      a.numerator.value() == -b.numerator.value() and a.denominator.value() == b.denominator.value()
    }
    (none, none) => true
    else => false
  }
}

// The room's doors carry away exactly its surplus. Both sides are in thousandths of a L/s, times
// the denominator.
spec fn Pressures.balances_room(self, sheet: Worksheet, case: Case, room: Room) -> Bool {
  @scaled_total_loss(sheet.doors, room.place()) == sheet.net_supply(room, case) * @scale()
}

pub spec fn Pressures.scaled_total_loss(self, doors: [Door], place: Place) -> Int {
  doors.sum(door => @scaled_loss(door, place))
}

pub spec fn Pressures.scaled_loss(self, door: Door, place: Place) -> Int {
  flow = @scaled_flow(door)
  if door.from == place { flow } else if door.to == place { -flow } else { 0 }
}

fn Pressures.is_room_balanced(self, sheet: Worksheet, case: Case, room: Room) -> Bool {
  claim result == @balances_room(sheet, case, room)

  place = room.place()
  var lost = Integer.from_int(0)
  for at, door in sheet.doors {
    invariant lost.value() == sheet.doors[..at].sum(each => @scaled_loss(each, place))

    if door.touches(place) and @outflow(door, place) is some(flow) {
      lost = lost.add(flow.numerator)
    }
  }

  lost.compare(Integer.from_i128(sheet.surplus(room, case)).mul(@denominator)) == 0
}

// Returns an equation for each of the unknowns, with a right-hand side for each case.
fn balance_equations(sheet: Worksheet, unknowns: Map<Place, Size>) -> List<Equation> {
  zeros = List.filled(sheet.cases.size, Integer.from_int(0))
  var equations = List.filled(unknowns.size, Equation { terms: Map(), constants: zeros })

  // Outside's equation just says that its pressure is zero, so the others can leave it out.
  outside = unknowns.get(:outside) else panic("outside has a pressure")
  equations[outside].add_term(outside, Integer.from_int(1))

  for room in sheet.rooms {
    here = unknowns.get(room.place()) else continue
    equations[here].constants =
      sheet.cases.map(case => Integer.from_i128(sheet.surplus(room, case)))
  }

  for door in sheet.doors {
    from = unknowns.get(door.from) else continue
    to = unknowns.get(door.to) else continue
    leakage = Integer.from_int(door.leakage.units)
    for (here, there) in [(from, to), (to, from)] {
      if here == outside { continue }
      equations[here].add_term(here, leakage)
      if there != outside { equations[here].add_term(there, leakage.neg()) }
    }
  }

  equations
}

// Outside is at zero, and every room that has a pressure is in balance.
pub spec fn Pressures.balances(self, sheet: Worksheet, case: Case) -> Bool {
  @numerators.get(:outside) is some(outside)
    and outside.value() == 0
    and every room in sheet.rooms {
      if @numerators.has(room.place()) { @balances_room(sheet, case, room) }
    }
}

// The solver isn't proved, so each of its answers is checked.
fn Pressures.check_balance(self, sheet: Worksheet, case: Case) {
  claim @balances(sheet, case)

  if not (@at(:outside) is some(outside) and outside.sign() == 0) { panic("outside is at 0 Pa") }
  for room in sheet.rooms {
    if @numerators.has(room.place()) and not @is_room_balanced(sheet, case, room) {
      panic("the solved pressures balance every room")
    }
  }
}

pub spec fn Pressures.covers_exactly(self, places: Set<Place>) -> Bool {
  every place: Place { @numerators.has(place) == places.has(place) }
}

pub spec fn share_a_scale(cases: [Pressures]) -> Bool {
  every case in cases { case.scale() == cases[0].scale() }
}

// Returns the pressures in each case.
pub fn solve(sheet: Worksheet) -> List<Pressures> {
  proved require sheet.is_valid()
  claim result.size == sheet.cases.size
  claim every pressures in result { pressures.covers_exactly(vented_places(sheet.doors)) }
  claim share_a_scale(result)
  claim every at, case in sheet.cases { result[at].balances(sheet, case) }

  vented = vented_places(sheet.doors)
  var unknowns = Map<Place, Size>()
  for place in vented { unknowns[place] = unknowns.size }
  solution = linear.solve(balance_equations(sheet, unknowns))

  var solved = List<Pressures>()
  for at, case in sheet.cases {
    numerators = Map.of(vented.keys(), place => (place, solution.numerators[unknowns[place]][at]))
    pressures = Pressures { numerators, denominator: solution.denominator }
    pressures.check_balance(sheet, case)
    solved.push(pressures)
  }

  solved
}
