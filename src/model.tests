// A slow, plain model of the results, written from SPEC.md and NOTES.md. It works on a plan's
// numbers by Cramer's rule, and must share no code with the program.
import ./plans { Plan }

// Each pressure is `numerators[case][side]` over `determinant`, if that side is vented.
pub data Model {
  plan: Plan,
  is_vented: List<Bool>,
  numerators: List<List<i128>>,
  determinant: i128,
}

pub fn is_open(plan: Plan, hood: Int, case: Int) -> Bool {
  (plan.cases[case].switched[hood] else plan.cases[case].default) is :open
}

// In thousandths of a L/s, as is the surplus.
pub fn hood_total(plan: Plan, side: Int, case: Int) -> Int {
  var total = 0
  for at, hood in plan.hoods {
    if plan.side_of(hood) != side { continue }
    total += if is_open(plan, at, case) { hood.open.units() } else { hood.closed.units() }
  }

  total
}

pub fn surplus(plan: Plan, side: Int, case: Int) -> Int {
  room = plan.rooms[side - 1]
  room.supply.units() - room.exhaust.units() - hood_total(plan, side, case)
}

fn vented_sides(plan: Plan) -> List<Bool> {
  var is_vented = List.filled_by(plan.room_count + 1, side => side == 0)
  for _ in 0..plan.room_count {
    for door in plan.doors {
      (from, to) = plan.sides_of(door)
      if door.leakage.units() > 0 and (is_vented[from] or is_vented[to]) {
        is_vented[from] = true
        is_vented[to] = true
      }
    }
  }

  is_vented
}

// Expands along the first row, over the columns that are left.
fn minor(rows: [List<i128>], columns: [Int]) -> i128 {
  if rows.is_empty() { return 1 }
  var total: i128 = 0
  for at, column in columns {
    if rows[0][column] == 0 { continue }
    term = rows[0][column] * minor(rows[1..], columns.filter(other => other != column))
    total += if at % 2 == 0 { term } else { -term }
  }

  total
}

fn determinant_of(rows: [List<i128>]) -> i128 { minor(rows, List.filled_by(rows.size, at => at)) }

pub fn Model.new(plan: Plan) -> Model {
  is_vented = vented_sides(plan)
  sides = is_vented.size

  // A side that isn't solved for has an equation which says that it's at 0.
  is_solved = List.filled_by(sides, side => side > 0 and is_vented[side])
  var matrix = List.filled(sides, List.filled(sides, i128(0)))
  for side in 0..sides {
    if not is_solved[side] { matrix[side][side] = 1 }
  }

  for door in plan.doors {
    (from, to) = plan.sides_of(door)
    for (here, there) in [(from, to), (to, from)] {
      if is_solved[here] {
        matrix[here][here] += door.leakage.units()
        matrix[here][there] -= door.leakage.units()
      }
    }
  }

  numerators = List.filled_by(plan.cases.size, case => List.filled_by(sides, column => {
    var replaced = copy matrix
    for side in 0..sides {
      replaced[side][column] = if is_solved[side] { surplus(plan, side, case) } else { 0 }
    }

    determinant_of(replaced)
  }))

  Model { plan, is_vented, numerators, determinant: determinant_of(matrix) }
}

// In thousandths of a L/s, times the determinant.
pub fn Model.flow(self, door: Int, case: Int) -> i128? {
  (from, to) = @plan.sides_of(@plan.doors[door])
  if not (@is_vented[from] and @is_vented[to]) { return none }
  (@numerators[case][from] - @numerators[case][to]) * @plan.doors[door].leakage.units()
}
