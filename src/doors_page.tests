import ./model { Model, thousandths_text }
import ./plans { Plan, Steps }
import ./samples { wing }
import ./screen { Screen, down }

test "each door is listed once, and the selected one in every case" {
  var screen = Screen.new(wing())
  shown = screen.press("3{down}")
  expect shown.count("D-101 Corridor → Chemistry 20 -30.00 REVERSED") == 1
  expect shown.count("D-102 Corridor → Biology 12.5 +60.00 pass") == 1
  expect shown.contains("All closed Corridor -30.00 REVERSED")
  expect shown.contains("All open Chemistry +250.00 ok")
}

test "the last door in the list can be removed, and so can the only one" {
  var screen = Screen.new(wing())
  shown = screen.press("3{down}{down}x")
  expect shown.contains("Removed door D-102.") and shown.contains("D-101 in each case")
  expect screen.press("xx").contains("No doors")
}

test "each door's results are the model's" (plan: Plan, steps: Steps) {
  expected = Model.new(plan)
  var screen = Screen.large(plan.sheet())
  rows = screen.rows_after("3{down.repeat(steps)}")
  expect rows.has(expected.summary())
  for door, planned in plan.doors {
    leakage = thousandths_text(planned.leakage.units())
    expect rows.has("D{door} {expected.sides_text(door)} {leakage} {expected.overall_text(door)}")
  }

  if plan.doors.is_empty() { return }
  selected = min(steps, plan.doors.size - 1)
  for case in 0..plan.cases.size {
    expect rows.has("C{case} {expected.crossing_text(selected, case)}")
  }
}
