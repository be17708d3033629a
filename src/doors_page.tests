import ./model { Model, limit_text, thousandths_text }
import ./plans { Plan, Steps }
import ./samples { building, limited_wing, wing }
import ./screen { Screen, down }

test "each door is listed once, and the selected one in every case" {
  var screen = Screen.new(wing())
  shown = screen.press("3{down}")
  expect shown.count("D-101 Corridor → Chemistry 20 -30.00 -1.50 +12.50 REVERSED") == 1
  expect shown.count("D-102 Corridor → Biology 12.5 +60.00 +4.80 +13.60 pass") == 1
  expect shown.contains("All closed Corridor -30.00 -1.50 REVERSED")
  expect shown.contains("All open Chemistry +250.00 +12.50 ok")
  expect shown.contains("Limits in Pa: least none, greatest none")
}

test "a door's limits are shown, and each case is judged by them" {
  var screen = Screen.new(limited_wing(2.5, 15, supply: 230))
  rows = screen.rows_after("3{down}")
  expect rows.has("D-101 Corridor → Chemistry 20 +40.00 +2.00 +16.00 TOO LOW")
  expect rows.has("Limits in Pa: least 2.5, greatest 15")
  expect rows.has("All closed Chemistry +40.00 +2.00 TOO LOW")
  expect rows.has("All open Chemistry +320.00 +16.00 TOO HIGH")
  expect rows.has("FH-1 only Chemistry +180.00 +9.00 ok")
}

test "a difference is rounded to be shown, but not to be judged" {
  var screen = Screen.new(limited_wing(2.5, 20, supply: 220.001))
  expect screen.press("3").contains("+2.50 +16.50 TOO LOW")
}

test "a difference is unknown if either side's pressure is" {
  (from, to) = each(("Outside", "A"), ("A", "Outside"))
  var screen = Screen.new(building([("A", 0, 0)], [(from, to, 0)]))
  expect screen.rows_after("3").has("D1 {from} → {to} 0 unknown unknown unknown UNSOLVED")
}

test "the last door in the list can be removed, and so can the only one" {
  var screen = Screen.new(wing())
  shown = screen.press("3{down}{down}x")
  expect shown.contains("Removed door D-102.") and shown.contains("D-101 in each case")
  expect screen.press("xx").contains("No doors")
}

test "each door's results are the model's" (plan: Plan, steps: Steps) {
  expected = Model.new(plan)
  var screen = Screen.large(plan.sheet())
  rows = screen.rows_after("3{down.repeat(steps)}")
  expect rows.has(expected.summary())
  var listed = List<Text>()
  for door, planned in plan.doors {
    leakage = thousandths_text(planned.leakage.units())
    least = expected.flow_text(expected.flows(door).min())
    start = "D{door} {expected.sides_text(door)} {leakage} {least}"
    listed += expected.spread_rows(door, start, expected.verdict(door))
  }

  expect rows.filter(row => listed.has(row)) == listed

  if plan.doors.is_empty() { return }
  selected = min(steps, plan.doors.size - 1)
  (least, greatest) = plan.doors[selected].bounds()
  expect rows.has("Limits in Pa: least {limit_text(least)}, greatest {limit_text(greatest)}")
  for case in 0..plan.cases.size {
    expect rows.has("C{case} {expected.crossing_text(selected, case)}")
  }
}
