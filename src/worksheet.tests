import ./samples { wing, wing_json }

// Reads the example, with one piece of its text replaced.
fn wing_with(piece: Str, replacement: Str) -> Worksheet {
  Worksheet.from_json(wing_json.replace(piece, replacement))
}

test "a room's surplus follows its own hoods in each case" {
  sheet = wing()
  expect sheet.cases.map(case => sheet.surplus(sheet.rooms[1], case))
    == [30_000, -250_000, -110_000]
  expect sheet.cases.map(case => sheet.surplus(sheet.rooms[2], case))
    == [-60_000, -170_000, -60_000]
}

test "a worksheet reads back as it was saved" {
  expect Worksheet.from_json(wing().to_json()) == wing()
}

test "names have to be usable and unique" {
  expect wing_with("Store", " ") fails Problem.blank_name(:room)
  expect wing_with("Store", each(`a\u001b`, `a\nb`, `a\tb`)) fails Problem.unprintable_name(:room)
  expect wing_with("Store", "biology") fails Problem.name_taken(:room, "biology")
  expect wing_with("Store", "Biology ") fails Problem.name_taken(:room, "Biology ")
  expect wing_with("Store", each("OUTSIDE", " Outside")) fails Problem.room_named_outside
  expect wing_with("FH-2", "FH-1") fails Problem.name_taken(:hood, "FH-1")
  expect wing_with("D-102", "D-101") fails Problem.name_taken(:door, "D-101")
  expect wing_with("FH-1 only", "All open") fails Problem.name_taken(:case, "All open")
}

test "references have to lead somewhere" {
  expect wing_with(`"room": "Biology",`, `"room": "Gym",`) fails Problem.no_such(:room, "Gym")
  expect wing_with(`"Biology"}`, `"Gym"}`) fails Problem.no_such(:room, "Gym")
  expect wing_with(`"outside"`, `{"room": "Gym"}`) fails Problem.no_such(:room, "Gym")
  expect wing_with(`"room": "Biology",`, `"room": "biology",`) fails Problem.no_such(:room, _)
  expect wing_with(`"Biology"}`, `"Corridor"}`) fails Problem.same_sides("D-102")
  expect wing_with(`"FH-1": `, `"FH-9": `) fails Problem.no_such(:hood, "FH-9")
}

test "a bad number, a missing field or an unknown one is refused" {
  expect wing_with("12.5", each("-1", "0.0001", "1e30", "null")) fails json.Error { .. }
  expect wing_with(`, "is_required": true`, "") fails json.Error { .. }
  expect wing_with(`"hoods": {`, `"hods": {`) fails json.Error { .. }
}

test "a file that gives a value twice is refused" {
  expect wing_with(`"FH-1": "open"`, `"FH-1": "open", "FH-1": "closed"`) fails json.Error { .. }
  expect wing_with(`"supply": 400`, `"supply": 400, "supply": 4`) fails json.Error { .. }
}

// Reads the example, with these fields added to D-101.
fn wing_with_limits(fields: Str) -> Worksheet {
  wing_with(`"leakage": 20`, `"leakage": 20, ` + fields)
}

test "limits are saved only for the doors that have them" {
  sheet = wing_with_limits(`"least_pa": 2.5, "greatest_pa": 20`)
  expect sheet.doors.map(door => door.least_pa) == [none, 2.5, none]
  expect sheet.doors.map(door => door.greatest_pa) == [none, 20, none]
  expect Worksheet.from_json(sheet.to_json()) == sheet
  expect sheet.to_json().count("_pa") == 2 and wing().to_json().count("_pa") == 0
}

test "a file's limits have to be amounts, in order, and on a required door" {
  key = each(`"least_pa": `, `"greatest_pa": `)
  expect wing_with_limits(key + each("-1", "2.5001", `"x"`)) fails json.Error { .. }
  expect wing_with(
    `"leakage": 50`,
    `"leakage": 50, ` + key + each("0", "1"),
  ) fails Problem.limit_on_either_way("Entrance")
  expect wing_with_limits(`"least_pa": 5.001, "greatest_pa": 5`) fails Problem.least_above_greatest(
    "D-101"
  )
}
