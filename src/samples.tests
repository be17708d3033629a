// Worksheets for the tests of other modules.
import ./worksheet { Amount, Door, Place, Room, Worksheet }

// A corridor with two laboratories, and a store that has no door. Air leaves Chemistry by D-101
// when both of its hoods are closed.
pub const wing_json: [u8] = embed "../examples/wing.json"
pub const wing_report: [u8] = embed "../examples/wing-report.txt"

pub fn wing() -> Worksheet {
  Worksheet.from_json(wing_json) catch _ { panic("the example is valid") }
}

// The example, with limits on D-101 and this supply to Chemistry.
pub fn limited_wing(least: Amount, greatest: Amount, supply: Amount = 300) -> Worksheet {
  var sheet = wing()
  sheet.doors[1].least_pa = least
  sheet.doors[1].greatest_pa = greatest
  sheet.rooms[1].supply = supply
  sheet
}

pub fn place(name: Str) -> Place {
  if name == "Outside" { :outside } else { :room(name) }
}

// Each room is (name, supply, exhaust), and each door is (from, to, leakage) and is required.
pub fn building(rooms: [(Str, Amount, Amount)], doors: [(Str, Str, Amount)]) -> Worksheet {
  var sheet = Worksheet.new()
  for (name, supply, exhaust) in rooms { sheet.rooms.push(Room { name, supply, exhaust }) }
  for at, (from, to, leakage) in doors {
    name = "D{at + 1}"
    sheet.doors.push(Door { name, from: place(from), to: place(to), leakage, is_required: true })
  }

  sheet
}

// A corridor and two rooms that are joined in a ring by doors A, B and C, with these least limits.
pub fn suite(a: Amount? = none, b: Amount? = none, c: Amount? = none) -> Worksheet {
  var sheet = building(
    [("Corridor", 300, 0), ("Prep", 100, 160), ("Lab", 100, 250)],
    [
      ("Outside", "Corridor", 50),
      ("Corridor", "Prep", 20),
      ("Corridor", "Lab", 20),
      ("Prep", "Lab", 10),
    ],
  )

  for at, (name, least_pa) in [("E", none), ("A", a), ("B", b), ("C", c)] {
    sheet.doors[at] = Door { ..sheet.doors[at], name, least_pa, is_required: at > 0 }
  }

  sheet
}

// One room, which has to be at least 2.5 Pa above outside.
pub fn clean_room() -> Worksheet {
  var sheet = building([("Clean", 50, 50)], [("Clean", "Outside", 0.333)])
  sheet.doors[0] = Door { ..sheet.doors[0], name: "G", least_pa: 2.5 }
  sheet
}
