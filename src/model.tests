// A slow, plain model of the results, written from SPEC.md and NOTES.md. It works on a plan's
// numbers by Cramer's rule, and must share no code with the program.
import ./plans { Plan, side_name }

// Each pressure is `numerators[case][side]` over `determinant`, if that side is vented.
pub data Model {
  plan: Plan,
  is_vented: List<Bool>,
  numerators: List<List<i128>>,
  determinant: i128,
}

pub fn is_open(plan: Plan, hood: Int, case: Int) -> Bool {
  (plan.cases[case].switched[hood] else plan.cases[case].default) is :open
}

// In thousandths of a L/s, as is the surplus.
pub fn hood_total(plan: Plan, side: Int, case: Int) -> Int {
  var total = 0
  for at, hood in plan.hoods {
    if plan.side_of(hood) != side { continue }
    total += if is_open(plan, at, case) { hood.open.units() } else { hood.closed.units() }
  }

  total
}

pub fn surplus(plan: Plan, side: Int, case: Int) -> Int {
  room = plan.rooms[side - 1]
  room.supply.units() - room.exhaust.units() - hood_total(plan, side, case)
}

fn vented_sides(plan: Plan) -> List<Bool> {
  var is_vented = List.filled_by(plan.room_count + 1, side => side == 0)
  for _ in 0..plan.room_count {
    for door in plan.doors {
      (from, to) = plan.sides_of(door)
      if door.leakage.units() > 0 and (is_vented[from] or is_vented[to]) {
        is_vented[from] = true
        is_vented[to] = true
      }
    }
  }

  is_vented
}

// Expands along the first row, over the columns that are left.
fn minor(rows: [List<i128>], columns: [Int]) -> i128 {
  if rows.is_empty() { return 1 }
  var total: i128 = 0
  for at, column in columns {
    if rows[0][column] == 0 { continue }
    term = rows[0][column] * minor(rows[1..], columns.filter(other => other != column))
    total += if at % 2 == 0 { term } else { -term }
  }

  total
}

fn determinant_of(rows: [List<i128>]) -> i128 { minor(rows, List.filled_by(rows.size, at => at)) }

pub fn Model.new(plan: Plan) -> Model {
  is_vented = vented_sides(plan)
  sides = is_vented.size

  // A side that isn't solved for has an equation which says that it's at 0.
  is_solved = List.filled_by(sides, side => side > 0 and is_vented[side])
  var matrix = List.filled(sides, List.filled(sides, i128(0)))
  for side in 0..sides {
    if not is_solved[side] { matrix[side][side] = 1 }
  }

  for door in plan.doors {
    (from, to) = plan.sides_of(door)
    for (here, there) in [(from, to), (to, from)] {
      if is_solved[here] {
        matrix[here][here] += door.leakage.units()
        matrix[here][there] -= door.leakage.units()
      }
    }
  }

  numerators = List.filled_by(plan.cases.size, case => List.filled_by(sides, column => {
    var replaced = copy matrix
    for side in 0..sides {
      replaced[side][column] = if is_solved[side] { surplus(plan, side, case) } else { 0 }
    }

    determinant_of(replaced)
  }))

  Model { plan, is_vented, numerators, determinant: determinant_of(matrix) }
}

// In Pa, times the determinant.
pub fn Model.difference(self, door: Int, case: Int) -> i128? {
  (from, to) = @plan.sides_of(@plan.doors[door])
  if not (@is_vented[from] and @is_vented[to]) { return none }
  @numerators[case][from] - @numerators[case][to]
}

// In thousandths of a L/s, times the determinant.
pub fn Model.flow(self, door: Int, case: Int) -> i128? {
  (try @difference(door, case)) * @plan.doors[door].leakage.units()
}

// The door's flows in the cases where they're known, which is all of them or none.
pub fn Model.flows(self, door: Int) -> List<i128> {
  List.filled_by(@plan.cases.size, case => @flow(door, case)).filter_map(flow => flow)
}

pub fn Model.fails_at(self, door: Int) -> Bool {
  @plan.doors[door].is_required and @verdict(door) != "pass"
}

// The cases in which a required door has this result.
pub fn Model.cases_where(self, door: Int, verdict: Str) -> List<Int> {
  List.filled_by(@plan.cases.size, case => case).filter(case => @verdict_in(door, case) == verdict)
}

pub fn Model.verdict(self, door: Int) -> Text {
  if @plan.cases.is_empty() { return "UNTESTED" }
  least = @flows(door).min() else return "UNSOLVED"
  if @plan.doors[door].is_required {
    failures = ["REVERSED", "NO FLOW", "TOO LOW", "TOO HIGH"]
    return failures.first_where(failure => not @cases_where(door, failure).is_empty()) else "pass"
  }

  if least < 0 and @flows(door).any(flow => flow > 0) { "swings" } else { "free" }
}

pub fn Model.verdict_in(self, door: Int, case: Int) -> Text {
  flow = @flow(door, case) else return "UNSOLVED"
  if not @plan.doors[door].is_required { return "free" }
  if flow < 0 { return "REVERSED" }
  if flow == 0 { return "NO FLOW" }

  thousandths = 1000 * (@difference(door, case) else panic("its flow is known"))
  (least, greatest) = @plan.doors[door].bounds()
  if least is some(limit) and thousandths < @determinant * limit { return "TOO LOW" }
  if greatest is some(limit) and thousandths > @determinant * limit { return "TOO HIGH" }
  "ok"
}

pub fn Model.summary(self) -> Text {
  required = @plan.doors.count(door => door.is_required)
  failing = List.filled_by(@plan.doors.size, door => @fails_at(door)).count(is_bad => is_bad)
  sealed = @is_vented.count(is_vented => not is_vented)
  if required == 0 and sealed == 0 { return "INCOMPLETE: no door has a required way yet" }

  outcome = if failing == 0 and sealed == 0 { "PASS" } else { "FAIL" }
  cases: Text = if @plan.cases.size == 1 { "1 case" } else { "{@plan.cases.size} cases" }
  rooms: Text = match sealed {
    0 => ""
    1 => "; 1 room has no path to outside"
    else => "; {sealed} rooms have no path to outside"
  }

  "{outcome}: {required - failing} of {required} doors pass in {cases}{rooms}"
}

pub fn thousandths_text(units: Int) -> Text {
  var text: Text = "{units.abs() / 1000}.{(units.abs() % 1000).zero_pad(3)}"
  while text.ends_with("0") { _ = text.pop() }
  "{if units < 0 { "-" } else { "" }}{text.trim_suffix(".")}"
}

// Halves round away from zero, and only an exact zero has no sign.
fn rounded_text(numerator: i128?, denominator: i128) -> Text {
  value = numerator else return "unknown"
  (sign, size) = if value > 0 {
    ("+", value)
  } else if value < 0 {
    ("-", -value)
  } else {
    ("", value)
  }

  hundredths = Int((size * 200 + denominator) / (denominator * 2))
  "{sign}{hundredths / 100}.{(hundredths % 100).zero_pad(2)}"
}

pub fn Model.pressure_text(self, side: Int, case: Int) -> Text {
  rounded_text(if @is_vented[side] { @numerators[case][side] } else { none }, @determinant)
}

// One side's pressure less another's, which is rounded only after the subtraction.
pub fn Model.reading_text(self, side: Int, baseline: Int, case: Int) -> Text {
  if not (@is_vented[side] and @is_vented[baseline]) { return "unknown" }
  rounded_text(@numerators[case][side] - @numerators[case][baseline], @determinant)
}

pub fn Model.flow_text(self, flow: i128?) -> Text { rounded_text(flow, @determinant * 1000) }

pub fn Model.difference_text(self, door: Int, case: Int) -> Text {
  rounded_text(@difference(door, case), @determinant)
}

// The door's lowest difference and its highest.
pub fn Model.spread_texts(self, door: Int) -> (Text, Text) {
  known = List.filled_by(@plan.cases.size, case => @difference(door, case)).filter_map(each => each)
  (rounded_text(known.min(), @determinant), rounded_text(known.max(), @determinant))
}

pub fn limit_text(units: Int?) -> Text { units.map(each => thousandths_text(each)) else "none" }

pub fn Model.sides_text(self, door: Int) -> Text {
  (from, to) = @plan.sides_of(@plan.doors[door])
  "{side_name(from)} {if @plan.doors[door].is_required { "→" } else { "↔" }} {side_name(to)}"
}

pub fn Model.destination(self, door: Int, case: Int) -> Text {
  (from, to) = @plan.sides_of(@plan.doors[door])
  flow = @flow(door, case) else return "unknown"
  if flow > 0 { side_name(to) } else if flow < 0 { side_name(from) } else { "neither" }
}

// A list's row for a door, with its lowest and highest difference between `start` and `end`. If
// either is long, the highest has a second row to itself.
pub fn Model.spread_rows(self, door: Int, start: Str, end: Str) -> List<Text> {
  (lowest, highest) = @spread_texts(door)
  if lowest.size > 7 or highest.size > 7 { return ["{start} {lowest} to {end}", highest] }
  ["{start} {lowest} {highest} {end}"]
}

pub fn Model.crossing_text(self, door: Int, case: Int) -> Text {
  figures = "{@flow_text(@flow(door, case))} {@difference_text(door, case)}"
  "{@destination(door, case)} {figures} {@verdict_in(door, case)}"
}
