import ./samples { building }
import ./worksheet { Amount, Hood, Worksheet }

// One laboratory, whose hood draws 50 L/s when it's closed and 150 L/s when it's open.
fn lab(supply: Amount, leakage: Amount = 10) -> Worksheet {
  var sheet = building([("Lab", supply, 0)], [("Outside", "Lab", leakage)])
  sheet.hoods.push(Hood { name: "FH", room: "Lab", open_flow: 150, closed_flow: 50 })
  sheet
}

fn first_door(sheet: Worksheet) -> Verdict { judge(sheet.doors[0], pressures.solve(sheet)) }

test "one bad case is enough to fail, however slightly" {
  expect first_door(lab(49.999)) == :passes
  expect first_door(lab(50)) == :stalls
  expect first_door(lab(each(50.001, 150, 200))) == :reverses
}

test "nothing passes without a case, or without a path to outside" {
  expect first_door(Worksheet { ..lab(0), cases: [] }) == :untested
  expect first_door(lab(0, leakage: 0)) == :unsolved
}

test "an airtight door doesn't pass, whatever the pressures are" {
  expect first_door(building([("A", 0, 9)], [("Outside", "A", 0), ("Outside", "A", 1)])) == :stalls
}

test "equal pressures are no flow, even where floats would differ" {
  rooms: List<(Str, Amount, Amount)> = [("A", 0.1, 0), ("B", 0.7, 0)]
  (from, to) = each(("A", "B"), ("B", "A"))
  sheet = building(rooms, [(from, to, 7), ("A", "Outside", 0.3), ("B", "Outside", 2.1)])
  expect first_door(sheet) == :stalls
}

test "a door with no required way only says whether it changes direction" {
  var sheet = lab(100)
  sheet.doors[0].is_required = false
  expect first_door(sheet) == :swings
  sheet.rooms[0].supply = each(0, 50, 200)
  expect first_door(sheet) == :steady
}

test "the weakest case has the least flow the required way" {
  sheet = lab(0)
  cases = pressures.solve(sheet)
  door = sheet.doors[0]
  expect weakest_case(door, cases) == 0
  expect weakest_case(Door { ..door, from: door.to, to: door.from }, cases) == 1
  expect weakest_case(door, []) is none
}
