import ./plans { DoorPlan, Plan, Steps, side_name }
import ./samples { wing }
import ./screen { Screen, clear, down, home }

test "a second door between the same rooms is pointed out" {
  var screen = Screen.new(wing())
  shown = screen.press("dD-9\rbio\rcor\r\r5\r")
  expect shown.contains("D-102 and D-9 join the same places. Both count.")
}

test "a second door is pointed out after another pair, and from another room" {
  var screen = Screen.new(wing())
  screen.press(each("dD-8\rche\rcor\r\r5\r", down.repeat(3)))
  expect screen.press("dD-9\rbio\rcor\r\r5\r").contains("D-102 and D-9 join the same places.")
}

test "of three doors, the notice names the first and the new one, and a panel the first two" {
  var screen = Screen.new(wing())
  screen.press("{down}{down}dD-8\tBiology\tCorridor\t\t5\r")
  rows = screen.rows_after("dD-9\tCorridor\tBiology\t\t5\r")
  expect rows.has("D-102 and D-9 join the same places. Both count.")

  in_panel = "D-102 and D-8 join the same places. Both count."
  expect rows.has(in_panel) and screen.rows_after(home).has(in_panel)
  expect not screen.press(down).contains("join the same places")
}

test "the notice puts the entered door second, even if it's listed first" {
  var screen = Screen.new(wing())
  screen.press("dD-8\rbio\rcor\r\r5\rdD-9\rbio\rcor\r\r5\r")
  expect screen.press("3{down}{down}\r\r").contains("D-8 and D-102 join the same places.")
}

test "an entered door is pointed out exactly when another joins the same places" (
  plan: Plan,
  entered: DoorPlan,
  steps: Steps,
  is_new: Bool,
) {
  var screen = Screen.large(plan.sheet()), others: List<DoorPlan> = copy plan.doors
  if is_new or others.is_empty() {
    screen.press("{down.repeat(steps)}d")
  } else {
    screen.press("3{down.repeat(steps)}\r{clear}")
    _ = others.remove(min(steps, others.size - 1))
  }

  (from, to) = plan.sides_of(entered)
  shown = screen.press("New\t{side_name(from)}\t{side_name(to)}\t\t{clear}5\r")
  has_twin = others.any(door => [(from, to), (to, from)].has(plan.sides_of(door)))
  expect screen.app.found.sheet.doors.any(door => door.name == "New")
  expect shown.contains("and New join the same places.") == has_twin
}
