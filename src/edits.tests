import ./assessment { Assessment }
import ./plans { Plan }
import ./report
import ./samples { wing }

test "renaming a room or a hood changes nothing but its name in the report" {
  var sheet = wing()
  revise(edit sheet, 0, :room(Room { ..sheet.rooms[0], name: "Hallway1" }))
  revise(edit sheet, 1, :room(Room { ..sheet.rooms[1], name: "Synthesis" }))
  revise(edit sheet, 0, :hood(Hood { ..sheet.hoods[0], name: "FH-9" }))
  revise(edit sheet, 2, :case(Case { ..sheet.cases[2], name: "FH-9 only" }))
  expected = report.text(Assessment.of(wing()))
    .replace("Corridor", "Hallway1")
    .replace("Chemistry", "Synthesis")
    .replace("FH-1", "FH-9")
  expect report.text(Assessment.of(sheet)) == expected
}

test "a room takes just its own hoods and doors with it" {
  var sheet = wing()
  remove(edit sheet, Target { kind: :room, at: 1 })
  expect sheet.hoods == [wing().hoods[2]]
  expect sheet.doors == [wing().doors[0], wing().doors[2]]
  expect sheet.cases[2].hoods.is_empty()
}

test "no removal leaves a dangling reference" {
  var sheet = wing()
  remove(edit sheet, Target { kind: each(Kind.all), at: each(0..3) })
  sheet.check()
  expect sheet != wing()
}

test "a new hood is open in the case that has them all open" {
  var sheet = wing()
  hood = Hood { ..sheet.hoods[0], name: "FH-4" }
  add(edit sheet, :hood(hood))
  expect sheet.cases.map(case => case.sash(hood)) == [:closed, :open, :closed]
}

// Which hoods are open in each case.
fn sashes(sheet: Worksheet, hoods: [Hood]) -> List<List<Sash>> {
  sheet.cases.map(case => hoods.map(hood => case.sash(hood)))
}

fn pick_target(sheet: Worksheet, kind: Kind, choice: u8) -> Target? {
  count = [sheet.rooms.size, sheet.hoods.size, sheet.doors.size, sheet.cases.size][Int(kind)]
  if count == 0 { none } else { Target { kind, at: choice % count } }
}

test "a removal takes just what it should, and switches no other hood" (
  plan: Plan,
  kind: Kind,
  choice: u8,
) {
  before = plan.sheet()
  target = pick_target(before, kind, choice) else return
  gone = entry_at(before, target).name()
  var sheet = copy before
  remove(edit sheet, target)
  sheet.check()

  // No two records in a plan have the same name, even if they're of different kinds.
  expect sheet.rooms == before.rooms.filter(room => room.name != gone)
  expect sheet.hoods == before.hoods.filter(hood => hood.name != gone and hood.room != gone)
  expect sheet.doors
    == before.doors.filter(door => not [door.name, door.from.title(), door.to.title()].has(gone))
  cases = before.cases.filter(case => case.name != gone)
  expect sheet.cases.map(case => (case.name, case.other_hoods))
    == cases.map(case => (case.name, case.other_hoods))
  expect sashes(sheet, sheet.hoods) == sashes(Worksheet { ..before, cases }, sheet.hoods)
}

test "a new name replaces the old one everywhere, and changes nothing else" (
  plan: Plan,
  kind: Kind,
  choice: u8,
) {
  before = plan.sheet()
  target = pick_target(before, kind, choice) else return
  entry = entry_at(before, target)
  name = each("Renamed", entry.name().lower_ascii(), entry.name())
  var sheet = copy before
  revise(edit sheet, target.at, match entry {
    :room(room) => :room(Room { ..room, name })
    :hood(hood) => :hood(Hood { ..hood, name })
    :door(door) => :door(Door { ..door, name })
    :case(case) => :case(Case { ..case, name })
  })

  expect sheet == Worksheet.from_json(before.to_json().replace("\"{entry.name()}\"", "\"{name}\""))
}
