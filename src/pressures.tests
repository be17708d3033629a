import ./model { Model }
import ./plans { Plan, side_name, side_place }
import ./samples { building, wing }
import ./wording
import ./worksheet { Hood, Thousandths }

fn shown(value: Fraction?) -> Text { value?.signed_text() else "none" }

fn room_pressures(sheet: Worksheet, case: Size = 0) -> Text {
  pressures = solve(sheet)[case]
  sheet.rooms.map(room => shown(pressures.at(room.place()))).join(" ")
}

test "the example matches a calculation by hand" {
  expect room_pressures(wing(), 0) == "+7.40 +8.90 +2.60 none"
  expect room_pressures(wing(), 1) == "-0.40 -12.90 -14.00 none"
  expect wing().doors.map(door => shown(solve(wing())[0].flow(door)))
    == ["-370.00", "-30.00", "+60.00"]
}

test "two doors between the same places each count once" {
  sheet = building([("Lab", 0, 90)], [("Outside", "Lab", 10), ("Lab", "Outside", 20)])
  expect room_pressures(sheet) == "-3.00"
  expect sheet.doors.map(door => shown(solve(sheet)[0].inflow(door, :room("Lab"))))
    == ["+30.00", "+60.00"]
}

test "rooms with no path get no pressure, even if their flows balance" {
  sheet = building([("A", 10, 0), ("B", 0, each(10, 20))], [("A", "B", 5), ("A", "Outside", 0)])
  expect room_pressures(sheet) == "none none"
  expect sheet.doors.all(door => solve(sheet)[0].flow(door) is none)
}

test "the largest flow through the smallest leak is exact" {
  most = Thousandths.units(Int.max_value())
  sheet = building([("A", most, 0), ("B", most, 0)], [("A", "Outside", 0.001), ("B", "A", most)])
  expect room_pressures(sheet) == "+18446744073709551614.00 +18446744073709551615.00"
}

test "the balance check refuses another case's pressures" {
  sheet = wing()
  expect not solve(sheet)[0].is_room_balanced(sheet, sheet.cases[1], sheet.rooms[1])
}

// Side 0 is outside.
type Side = Int where 0 <= it <= 5
type Leakage = Int where 0 <= it <= 4
type Flows { supply: u8, exhaust: u8, open: u8, closed: u8 }

// A plain model. It lets each room in turn settle at the pressure that balances it.
fn settled_pressures(surpluses: [Int], doors: [(Side, Side, Leakage)]) -> List<F64?> {
  var pressures = List<F64?>.filled(6, none)
  pressures[0] = 0.0
  for _ in 0..20_000 {
    var largest_change = 0.0
    for room in 1..=5 {
      var push = F64(surpluses[room - 1]), total_leakage = 0.0
      for (a, b, leakage) in doors {
        if (a == room or b == room) and pressures[a + b - room] is some(other) {
          push += F64(leakage) * other
          total_leakage += F64(leakage)
        }
      }

      if total_leakage == 0.0 { continue }
      next = push / total_leakage
      change = if pressures[room] is some(last) { (next - last).abs() } else { 1.0 }
      largest_change = max(largest_change, change)
      pressures[room] = next
    }

    if largest_change < 1e-9 { break }
  }

  pressures
}

fn whole(number: Int) -> Thousandths { Thousandths.units(number * 1000) }

test "the pressures are those at which a plain model settles" (
  rooms: [Flows; 5],
  links: [(Side, Side, Leakage); 9],
) {
  doors = links.filter(((a, b, _)) => a != b)
  var sheet = Worksheet.new()
  for at, flows in rooms {
    name = side_name(at + 1)
    sheet.rooms.push(Room { name, supply: whole(flows.supply), exhaust: whole(flows.exhaust) })
    sheet.hoods.push(Hood {
      name,
      room: name,
      open_flow: whole(flows.open),
      closed_flow: whole(flows.closed),
    })
  }

  for at, (a, b, leakage) in doors {
    sheet.doors.push(Door {
      name: "D{at}",
      from: side_place(a),
      to: side_place(b),
      leakage: whole(leakage),
      is_required: true,
    })
  }

  for case, pressures in solve(sheet) {
    surpluses = rooms.map(room => Int(room.supply) - room.exhaust - [room.closed, room.open][case])
    for side, settled in settled_pressures(surpluses, doors) {
      exact = pressures.at(side_place(side))
      expect (exact is none) == (settled is none)
      if exact is some(found) and settled is some(expected) {
        expect found.numerator.divide_to_float(found.denominator) is some(pascals)
          and (pascals - expected).abs() < 1e-5
      }
    }
  }
}

fn is_exactly(found: Fraction?, numerator: i128?, denominator: i128) -> Bool {
  value = found else return numerator is none
  expected = Integer.from_i128(numerator else return false)
  value.numerator.mul(Integer.from_i128(denominator)) == expected.mul(value.denominator)
}

test "every pressure and flow is exactly the model's, with any hoods, decimals and cases" (
  plan: Plan,
) {
  sheet = plan.sheet()
  expected = Model.new(plan)
  solved = solve(sheet)
  expect solved.size == plan.cases.size
  for case, pressures in solved {
    for side, is_vented in expected.is_vented {
      numerator: i128? = if is_vented { expected.numerators[case][side] } else { none }
      expect is_exactly(pressures.at(side_place(side)), numerator, expected.determinant)
    }

    for at, door in sheet.doors {
      expect is_exactly(pressures.flow(door), expected.flow(at, case), expected.determinant * 1000)
    }
  }
}

test "any place against any other reads as in the model" (plan: Plan) {
  expected = Model.new(plan)
  for case, pressures in solve(plan.sheet()) {
    for side in 0..=plan.room_count {
      for baseline in 0..=plan.room_count {
        reading = pressures.against(side_place(side), side_place(baseline))
        expect wording.solved(reading) == expected.reading_text(side, baseline, case)
      }
    }
  }
}
