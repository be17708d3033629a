import ./plans { DoorPlan, Plan, Steps, side_name }
import ./samples { wing }
import ./screen { Screen, clear, down, escape, home, right }
import ./worksheet { Amount, Door, Hood, Room, Worksheet }

test "a corridor and a laboratory are entered from nothing" {
  var screen = Screen.new(Worksheet.new())
  screen.press("rHall\r300\r0\r")
  screen.press("dEntry\r\r\r{right}\r50\r")
  expect screen.press("rLab\r100\r80\r").contains("1 room has no path to outside")
  screen.press("hFH\r200\r50\r")
  expect screen.press("dD1\r\r\r\r12.5\r").contains("PASS: 1 of 1 doors pass in 2 cases")

  sheet = screen.app.found.sheet
  expect sheet.rooms[1] == Room { name: "Lab", supply: 100, exhaust: 80 }
  expect sheet.hoods == [Hood { name: "FH", room: "Lab", open_flow: 200, closed_flow: 50 }]
  expect sheet.doors == [
    Door { name: "Entry", from: :outside, to: :room("Hall"), leakage: 50, is_required: false },
    Door { name: "D1", from: :room("Hall"), to: :room("Lab"), leakage: 12.5, is_required: true },
  ]
}

test "each field of a door's form sets its own part of the door, and shows it again" {
  var screen = Screen.new(wing())
  rows = screen.rows_after("3{down}{down}\r{clear}Hatch\tBiology\tOutside\t\t{clear}8\t1\t30\r")
  expect rows.has("Hatch Biology → Outside 8 -170.00 -21.25 -7.50 REVERSED")
  expect rows.has("Limits in Pa: least 1, greatest 30")

  given: List<Text> = [
    "Name Hatch",
    "From ◂ Biology ▸",
    "To ◂ Outside ▸",
    "Air must go ◂ From → To ▸",
    "Leakage (L/s per Pa) 8",
    "Least Pa 1",
    "Greatest Pa 30",
  ]
  expect screen.rows_after("\r").filter(row => given.has(row)) == given
}

test "a mistake stays in the form to be mended, and changes nothing" {
  var screen = Screen.new(wing())
  expect screen.press("rstore\r1\r-1\r").contains("Exhaust (L/s) needs a number of 0 or more")
  expect screen.press("{clear}1\r").contains("There's already a room named store.")
  expect not screen.press(escape).contains("New room")
  expect screen.app.found.sheet == wing()
}

test "a door that's revised from one side changes on the other" {
  var screen = Screen.new(wing())
  screen.press("\t\t{down}\r\t\t\t\t{clear}10\r")
  expect screen.press("\t{down}").contains("D-101 from Corridor 10 -30.00")
}

test "a second door between the same rooms is pointed out" {
  var screen = Screen.new(wing())
  shown = screen.press("dD-9\rbio\rcor\r\r5\r")
  expect shown.contains("D-102 and D-9 join the same places. Both count.")
}

test "a second door is pointed out after another pair, and from another room" {
  var screen = Screen.new(wing())
  screen.press(each("dD-8\rche\rcor\r\r5\r", down.repeat(3)))
  expect screen.press("dD-9\rbio\rcor\r\r5\r").contains("D-102 and D-9 join the same places.")
}

test "of three doors, the notice names the first and the new one, and a panel the first two" {
  var screen = Screen.new(wing())
  screen.press("{down}{down}dD-8\tBiology\tCorridor\t\t5\r")
  rows = screen.rows_after("dD-9\tCorridor\tBiology\t\t5\r")
  expect rows.has("D-102 and D-9 join the same places. Both count.")

  in_panel = "D-102 and D-8 join the same places. Both count."
  expect rows.has(in_panel) and screen.rows_after(home).has(in_panel)
  expect not screen.press(down).contains("join the same places")
}

test "an entered door is pointed out exactly when another joins the same places" (
  plan: Plan,
  entered: DoorPlan,
  steps: Steps,
  is_new: Bool,
) {
  var screen = Screen.large(plan.sheet()), others: List<DoorPlan> = copy plan.doors
  if is_new or others.is_empty() {
    screen.press("{down.repeat(steps)}d")
  } else {
    screen.press("3{down.repeat(steps)}\r{clear}")
    _ = others.remove(min(steps, others.size - 1))
  }

  (from, to) = plan.sides_of(entered)
  shown = screen.press("New\t{side_name(from)}\t{side_name(to)}\t\t{clear}5\r")
  has_twin = others.any(door => [(from, to), (to, from)].has(plan.sides_of(door)))
  expect screen.app.found.sheet.doors.any(door => door.name == "New")
  expect shown.contains("and New join the same places.") == has_twin
}

test "a room or a hood can't be renamed into another, which would merge them" {
  (keys, name) = each(("{down}\r", "Biology"), ("{down}\t\r", "FH-2"))
  var screen = Screen.new(wing())
  expect screen.press("{keys}{clear}{name}\r").contains("There's already a")
  expect screen.app.found.sheet == wing()
}

test "a door's form refuses limits that make no sense" {
  (door, least, greatest, message) = each(
    (1, "10", "5", "Door D-101's least Pa is above its greatest."),
    (1, "-1", "", "Least Pa needs a number of 0 or more"),
    (1, "2.5001", "", "Least Pa needs a number of 0 or more"),
    (1, "", "high", "Greatest Pa needs a number of 0 or more"),
    (0, "", "50", `Door Entrance is "either way"`),
    (0, "0", "", `Door Entrance is "either way"`),
  )

  var screen = Screen.new(wing())
  expect screen.enter_limits(door, least, greatest).contains(message)
  expect screen.app.found.sheet == wing()
}

fn limits_of_d101(screen: Screen) -> (Amount?, Amount?) {
  door = screen.app.found.sheet.doors[1]
  (door.least_pa, door.greatest_pa)
}

test "limits can be equal, and a blank takes one away" {
  var screen = Screen.new(wing())
  screen.enter_limits(1, "5", "5")
  expect limits_of_d101(screen) == (5, 5)
  screen.enter_limits(1, " ", "0")
  expect limits_of_d101(screen) == (none, 0)
  screen.press("u")
  expect limits_of_d101(screen) == (5, 5)
}

test "limits survive renaming the door or its room, and keep it from going either way" {
  var screen = Screen.new(wing())
  screen.enter_limits(1, "2.5", "20")
  screen.press("\r{clear}D-1\r1{down}\r{clear}Synthesis\r")
  expect screen.press("3").contains("D-1 Corridor → Synthesis")
  expect screen.press("\r\t\t\t{right}\r").contains("so it can't have a limit")
  expect limits_of_d101(screen) == (2.5, 20)
}
