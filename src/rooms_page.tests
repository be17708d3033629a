import ./model { Model, hood_total, surplus, thousandths_text }
import ./plans { Plan, Steps, side_name }
import ./report
import ./samples { building, wing }
import ./screen { Screen, down }

test "a door shows on both of its sides, as one's loss and the other's gain" {
  var screen = Screen.new(wing())
  expect screen.press("").contains("D-101 to Chemistry 20 +30.00 REVERSED")
  expect screen.press(down).contains("D-101 from Corridor 20 -30.00 REVERSED")
}

test "another case has other flows, but the door still fails" {
  var screen = Screen.new(wing())
  shown = screen.press("{down}cc")
  expect shown.contains("Case: FH-1 only")
  expect shown.contains("Supply 300 - exhaust 150 - hoods 260 = -110 L/s")
  expect shown.contains("Pressure -0.90 Pa")
  expect shown.contains("FH-1 200 60 open") and shown.contains("FH-2 200 60 closed")
  expect shown.contains("D-101 from Corridor 20 +110.00 REVERSED")
}

test "a room with no path is reported, and has no pressure" {
  var screen = Screen.new(wing())
  shown = screen.press(down.repeat(3))
  expect shown.contains("! Store unknown") and shown.contains("No leakage path to outside")
  expect not shown.contains("Pressure")
}

test "each room's pressure, warning and doors are the model's" (
  plan: Plan,
  steps: Steps,
  case_steps: Steps,
) {
  if plan.cases.is_empty() { return }
  expected = Model.new(plan)
  (selected, case) = (min(1 + steps, plan.room_count), case_steps % plan.cases.size)
  var screen = Screen.large(plan.sheet())
  rows = screen.rows_after("{down.repeat(steps)}{"c".repeat(case)}")
  var is_flagged = expected.is_vented.map(is_vented => not is_vented)
  for door, planned in plan.doors {
    (from, to) = plan.sides_of(planned)
    if expected.fails_at(door) {
      is_flagged[from] = true
      is_flagged[to] = true
    }

    if selected != from and selected != to { continue }
    (way, other, sign) = if selected == to { ("from", from, 1) } else { ("to", to, -1) }
    inflow = expected.flow_text(expected.flow(door, case).map(flow => flow * sign))
    subject = "D{door} {if planned.is_required { way } else { "↔" }} {side_name(other)}"
    leakage = thousandths_text(planned.leakage.units())
    expect rows.has("{subject} {leakage} {inflow} {expected.verdict(door)}")
  }

  for side in 1..=plan.room_count {
    flag = if is_flagged[side] { "! " } else { "" }
    expect rows.has("{flag}{side_name(side)} {expected.pressure_text(side, case)}")
  }

  hoods = thousandths_text(hood_total(plan, selected, case))
  total = thousandths_text(surplus(plan, selected, case))
  expect rows.any(row => row.ends_with("- hoods {hoods} = {total} L/s"))
  expect rows.has(
    if expected.is_vented[selected] {
      "Pressure {expected.pressure_text(selected, case)} Pa against outside"
    } else {
      "No leakage path to outside, so no pressure."
    }
  )
}

test "rooms whose long names differ at the end can be told apart" {
  (first, second) = ("Analytical Chemistry Laboratory 101", "Analytical Chemistry Laboratory 102")
  var screen = Screen.new(
    building(
      [("Corridor", 0, 0), (first, 0, 0), (second, 0, 0)],
      [("Corridor", first, 20), ("Corridor", second, 20)],
    )
  )

  rows = screen.rows_after("")
  expect rows.has("! Corridor unknown")
  for (door, ending) in [("D1", " 101"), ("D2", " 102")] {
    shortened = rows.filter(row => row.contains("…"))
    expect shortened.any(row => row.starts_with("! A") and row.ends_with("{ending} unknown"))
    expect shortened.any(row => row.starts_with("{door} to A") and row.contains("{ending} 20"))
  }

  saved = report.text(screen.app.found.value)
  expect saved.contains(first) and saved.contains(second)
}
