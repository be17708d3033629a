import ./plans { DoorPlan, Plan, Steps, side_name }
import ./samples { wing }
import ./screen { Screen, back_tab, backspace, clear, ctrl_h, down, escape, left, paste, right }
import ./worksheet { Amount, Door, Hood, Room, Worksheet }

test "a corridor and a laboratory are entered from nothing" {
  var screen = Screen.new(Worksheet.new())
  screen.press("rHall\r300\r0\r")
  screen.press("dEntry\r\r\r{right}\r50\r")
  expect screen.press("rLab\r100\r80\r").contains("1 room has no path to outside")
  screen.press("hFH\r200\r50\r")
  expect screen.press("dD1\r\r\r\r12.5\r").contains("PASS: 1 of 1 doors pass in 2 cases")

  sheet = screen.app.found.sheet
  expect sheet.rooms[1] == Room { name: "Lab", supply: 100, exhaust: 80 }
  expect sheet.hoods == [Hood { name: "FH", room: "Lab", open_flow: 200, closed_flow: 50 }]
  expect sheet.doors == [
    Door { name: "Entry", from: :outside, to: :room("Hall"), leakage: 50, is_required: false },
    Door { name: "D1", from: :room("Hall"), to: :room("Lab"), leakage: 12.5, is_required: true },
  ]
}

test "a mistake stays in the form to be mended, and changes nothing" {
  var screen = Screen.new(wing())
  expect screen.press("rstore\r1\r-1\r").contains("Exhaust (L/s) needs a number of 0 or more")
  expect screen.press("{clear}1\r").contains("There's already a room named store.")
  expect not screen.press(escape).contains("New room")
  expect screen.app.found.sheet == wing()
}

test "a door that's revised from one side changes on the other" {
  var screen = Screen.new(wing())
  screen.press("\t\t{down}\r\t\t\t\t{clear}10\r")
  expect screen.press("\t{down}").contains("D-101 from Corridor 10 -30.00")
}

test "Left and Right step through a door's sides in opposite ways" {
  var screen = Screen.new(wing())
  expect screen.press("d\t{left}").contains("◂ Store ▸")
  expect screen.press("{right}{right}{right}").contains("◂ Chemistry ▸")
}

const room_names: List<Text> = ["101", "102", "110", "201", "ΑΙΘΟΥΣΑ 1", "ΑΙΘΟΥΣΑ 2"]

// Has the focus on a new door's first side.
fn screen_at_side_picker() -> Screen {
  var screen = Screen.new(Worksheet {
    ..Worksheet.new(),
    rooms: room_names.map(name => Room { name, supply: 0, exhaust: 0 }),
  })

  screen.press("d\t")
  screen
}

test "a side's name can be corrected as it's typed" {
  var screen = screen_at_side_picker()
  keys = each("101{backspace}2", "1{clear}102", "1\t{back_tab}102")
  expect screen.press(keys).contains("From ◂ 102 ▸")
}

test "typing a room's whole name picks it, whatever was typed and taken back" {
  set_time_limit(120s)
  name = each(room_names)

  // The start of a name, a whole one, and letters that are in none.
  mistake = each("", "1", "20", "110", "x", "1x")
  erased = mistake + backspace.repeat(mistake.size)
  attempts: List<Text> = [
    "{mistake}{clear}{name}",
    "{mistake}\t{back_tab}{name}",
    "{mistake}{right}{name}",
    name.char_list().map(char => "{erased}{char}").join("") + erased,
  ]
  for keys in attempts {
    var screen = screen_at_side_picker()
    expect screen.press(keys).contains("From ◂ {name} ▸")
  }
}

test "a second door between the same rooms is pointed out" {
  var screen = Screen.new(wing())
  shown = screen.press("dD-9\rbio\rcor\r\r5\r")
  expect shown.contains("D-102 and D-9 join the same places. Both count.")
}

test "a second door is pointed out after another pair, and from another room" {
  var screen = Screen.new(wing())
  screen.press(each("dD-8\rche\rcor\r\r5\r", down.repeat(3)))
  expect screen.press("dD-9\rbio\rcor\r\r5\r").contains("D-102 and D-9 join the same places.")
}

test "an entered door is pointed out exactly when another joins the same places" (
  plan: Plan,
  entered: DoorPlan,
  steps: Steps,
  is_new: Bool,
) {
  var screen = Screen.large(plan.sheet()), others: List<DoorPlan> = copy plan.doors
  if is_new or others.is_empty() {
    screen.press("{down.repeat(steps)}d")
  } else {
    screen.press("3{down.repeat(steps)}\r{clear}")
    _ = others.remove(min(steps, others.size - 1))
  }

  (from, to) = plan.sides_of(entered)
  shown = screen.press("New\t{side_name(from)}\t{side_name(to)}\t\t{clear}5\r")
  has_twin = others.any(door => [(from, to), (to, from)].has(plan.sides_of(door)))
  expect screen.app.found.sheet.doors.any(door => door.name == "New")
  expect shown.contains("and New join the same places.") == has_twin
}

test "x removes the selected record, and u brings it back" {
  var screen = Screen.new(wing())
  expect screen.press("{down}{down}\tx").contains("Removed hood FH-3.")
  expect screen.press("\tx").contains("Removed door D-102.")
  expect screen.press("\tx").contains("Removed room Biology, with its hoods and doors.")
  screen.press("uuu")
  expect screen.app.found.sheet == wing()
  expect screen.press("u").contains("nothing to undo")
  expect not screen.press(down).contains("nothing to undo")
}

test "a room or a hood can't be renamed into another, which would merge them" {
  (keys, name) = each(("{down}\r", "Biology"), ("{down}\t\r", "FH-2"))
  var screen = Screen.new(wing())
  expect screen.press("{keys}{clear}{name}\r").contains("There's already a")
  expect screen.app.found.sheet == wing()
}

test "a door's form refuses limits that make no sense" {
  (door, least, greatest, message) = each(
    (1, "10", "5", "Door D-101's least Pa is above its greatest."),
    (1, "-1", "", "Least Pa needs a number of 0 or more"),
    (1, "2.5001", "", "Least Pa needs a number of 0 or more"),
    (1, "", "high", "Greatest Pa needs a number of 0 or more"),
    (0, "", "50", `Door Entrance is "either way"`),
    (0, "0", "", `Door Entrance is "either way"`),
  )

  var screen = Screen.new(wing())
  expect screen.enter_limits(door, least, greatest).contains(message)
  expect screen.app.found.sheet == wing()
}

fn limits_of_d101(screen: Screen) -> (Amount?, Amount?) {
  door = screen.app.found.sheet.doors[1]
  (door.least_pa, door.greatest_pa)
}

test "limits can be equal, and a blank takes one away" {
  var screen = Screen.new(wing())
  screen.enter_limits(1, "5", "5")
  expect limits_of_d101(screen) == (5, 5)
  screen.enter_limits(1, " ", "0")
  expect limits_of_d101(screen) == (none, 0)
  screen.press("u")
  expect limits_of_d101(screen) == (5, 5)
}

test "limits survive renaming the door or its room, and keep it from going either way" {
  var screen = Screen.new(wing())
  screen.enter_limits(1, "2.5", "20")
  screen.press("\r{clear}D-1\r1{down}\r{clear}Synthesis\r")
  expect screen.press("3").contains("D-1 Corridor → Synthesis")
  expect screen.press("\r\t\t\t{right}\r").contains("so it can't have a limit")
  expect limits_of_d101(screen) == (2.5, 20)
}

// Has the focus on D-101's From.
fn screen_at_d101(sheet: Worksheet) -> Screen {
  var screen = Screen.new(sheet)
  screen.press("3{down}\r\t")
  screen
}

// The example, with these names for Chemistry, Biology and Store.
fn renamed_wing(names: [Str; 3]) -> Worksheet {
  var screen = Screen.new(wing())
  for name in names { screen.press("{down}\r{clear}{name}\r") }
  screen.app.found.sheet
}

test "a mistyped side is refused from any field, until it's typed again" {
  var screen = screen_at_d101(wing())
  expect screen.rows_after("\tChemsitry").has("To Chemsitry (no match)")
  for keys in ["\r", "\t\r"] {
    rows = screen.rows_after(keys)
    expect rows.has("To Chemsitry (no match)")
    expect rows.any(row => row.starts_with("To matches nothing."))
  }

  shown = screen.press("{back_tab}Chemistry\r")
  expect shown.contains("D-101 Corridor → Chemistry 20 -30.00 -1.50 +12.50 REVERSED")
  expect screen.app.form is none and screen.app.revision == 0
}

test "a side is the place with the name that's typed, or else the first that starts with it" {
  labs = renamed_wing(["Chemistry", "Lab 12", "Lab 1"])
  tries: List<(Worksheet, Text, Text)> = [
    (wing(), "bio", "Biology"),
    (wing(), paste("Biology"), "Biology"),
    (wing(), "Ch{backspace}orridor", "Corridor"),
    (wing(), "Ch{ctrl_h}orridor", "Corridor"),
    (wing(), "Sore{clear}", "Corridor"),
    (labs, "Lab 1", "Lab 1"),
    (labs, "Lab", "Lab 12"),
    (renamed_wing(["Chemistry", "Re\u{301}actifs", "Store"]), "R\u{e9}actifs", "Re\u{301}actifs"),
  ]
  (sheet, keys, side) = each(tries)
  var screen = screen_at_d101(sheet)
  screen.press("{keys}\r")
  expect screen.app.form is none
  expect screen.app.found.sheet.doors[1] == Door { ..sheet.doors[1], from: :room(side) }
}

test "text that matches no option is refused in every field that has options" {
  sheet = renamed_wing(["Chemistry", "Lab 12", "Lab 1"])
  (keys, label, typed) = each(
    ("3{down}\r\t", "From", "Coridor"),
    ("3{down}\r\t", "From", "Lab 13"),
    ("3{down}\r\t\t\t", "Air must go", "required"),
    ("2\r\t", "Hoods by default", "colsed"),
  )

  var screen = Screen.new(sheet)
  shown = screen.press("{keys}{typed}\r")
  expect screen.app.found.sheet == sheet
  expect shown.contains("{label} {typed} (no match)") and shown.contains("{label} matches nothing.")
}

test "typing after a refused Enter starts a new name" {
  var screen = screen_at_d101(renamed_wing(["101", "101A", "Anteroom"]))
  expect screen.press("101\r").contains("needs two different sides")
  expect screen.press("Anteroom\r").contains("D-101 Anteroom → 101")
}

test "text that fills its field has the warning on the next row" {
  var screen = screen_at_d101(wing())
  rows = screen.rows_after("Organic Chemsitry Room 101")
  expect rows.has("From Organic Chemsitry Room 101") and rows.has("(no match)")
}
