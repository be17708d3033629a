import ./samples { wing }
import ./screen { Screen, clear, down, escape, right }
import ./worksheet { Amount, Door, Hood, Room, Worksheet }

test "a corridor and a laboratory are entered from nothing" {
  var screen = Screen.new(Worksheet.new())
  screen.press("rHall\r300\r0\r")
  screen.press("dEntry\r\r\r{right}\r50\r")
  expect screen.press("rLab\r100\r80\r").contains("1 room has no path to outside")
  screen.press("hFH\r200\r50\r")
  expect screen.press("dD1\r\r\r\r12.5\r").contains("PASS: 1 of 1 doors pass in 2 cases")

  sheet = screen.app.found.sheet
  expect sheet.rooms[1] == Room { name: "Lab", supply: 100, exhaust: 80 }
  expect sheet.hoods == [Hood { name: "FH", room: "Lab", open_flow: 200, closed_flow: 50 }]
  expect sheet.doors == [
    Door { name: "Entry", from: :outside, to: :room("Hall"), leakage: 50, is_required: false },
    Door { name: "D1", from: :room("Hall"), to: :room("Lab"), leakage: 12.5, is_required: true },
  ]
}

test "each field of a door's form sets its own part of the door, and shows it again" {
  var screen = Screen.new(wing())
  rows = screen.rows_after("3{down}{down}\r{clear}Hatch\tBiology\tOutside\t\t{clear}8\t1\t30\r")
  expect rows.has("Hatch Biology → Outside 8 -170.00 -21.25 -7.50 REVERSED")
  expect rows.has("Limits in Pa: least 1, greatest 30")

  given: List<Text> = [
    "Name Hatch",
    "From ◂ Biology ▸",
    "To ◂ Outside ▸",
    "Air must go ◂ From → To ▸",
    "Leakage (L/s per Pa) 8",
    "Least Pa 1",
    "Greatest Pa 30",
  ]
  expect screen.rows_after("\r").filter(row => given.has(row)) == given
}

test "a mistake stays in the form to be mended, and changes nothing" {
  var screen = Screen.new(wing())
  expect screen.press("rstore\r1\r-1\r").contains("Exhaust (L/s) needs a number of 0 or more")
  expect screen.press("{clear}1\r").contains("There's already a room named store.")
  expect not screen.press(escape).contains("New room")
  expect screen.app.found.sheet == wing()
}

test "a door that's revised from one side changes on the other" {
  var screen = Screen.new(wing())
  screen.press("\t\t{down}\r\t\t\t\t{clear}10\r")
  expect screen.press("\t{down}").contains("D-101 from Corridor 10 -30.00")
}

test "a room or a hood can't be renamed into another, which would merge them" {
  (keys, name) = each(("{down}\r", "Biology"), ("{down}\t\r", "FH-2"))
  var screen = Screen.new(wing())
  expect screen.press("{keys}{clear}{name}\r").contains("There's already a")
  expect screen.app.found.sheet == wing()
}

test "a door's form refuses limits that make no sense" {
  (door, least, greatest, message) = each(
    (1, "10", "5", "Door D-101's least Pa is above its greatest."),
    (1, "-1", "", "Least Pa needs a number of 0 or more"),
    (1, "2.5001", "", "Least Pa needs a number of 0 or more"),
    (1, "", "high", "Greatest Pa needs a number of 0 or more"),
    (0, "", "50", `Door Entrance is "either way"`),
    (0, "0", "", `Door Entrance is "either way"`),
  )

  var screen = Screen.new(wing())
  expect screen.enter_limits(door, least, greatest).contains(message)
  expect screen.app.found.sheet == wing()
}

fn limits_of_d101(screen: Screen) -> (Amount?, Amount?) {
  door = screen.app.found.sheet.doors[1]
  (door.least_pa, door.greatest_pa)
}

test "limits can be equal, and a blank takes one away" {
  var screen = Screen.new(wing())
  screen.enter_limits(1, "5", "5")
  expect limits_of_d101(screen) == (5, 5)
  screen.enter_limits(1, " ", "0")
  expect limits_of_d101(screen) == (none, 0)
  screen.press("u")
  expect limits_of_d101(screen) == (5, 5)
}

test "limits survive renaming the door or its room, and keep it from going either way" {
  var screen = Screen.new(wing())
  screen.enter_limits(1, "2.5", "20")
  screen.press("\r{clear}D-1\r1{down}\r{clear}Synthesis\r")
  expect screen.press("3").contains("D-1 Corridor → Synthesis")
  expect screen.press("\r\t\t\t{right}\r").contains("so it can't have a limit")
  expect limits_of_d101(screen) == (2.5, 20)
}
