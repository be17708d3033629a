import ./assessment { Assessment }
import ./report
import ./samples { wing }

test "renaming a room or a hood changes nothing but its name in the report" {
  var sheet = wing()
  revise(edit sheet, 0, :room(Room { ..sheet.rooms[0], name: "Hallway1" }))
  revise(edit sheet, 1, :room(Room { ..sheet.rooms[1], name: "Synthesis" }))
  revise(edit sheet, 0, :hood(Hood { ..sheet.hoods[0], name: "FH-9" }))
  revise(edit sheet, 2, :case(Case { ..sheet.cases[2], name: "FH-9 only" }))
  expected = report.text(Assessment.of(wing()))
    .replace("Corridor", "Hallway1")
    .replace("Chemistry", "Synthesis")
    .replace("FH-1", "FH-9")
  expect report.text(Assessment.of(sheet)) == expected
}

test "a room takes just its own hoods and doors with it" {
  var sheet = wing()
  remove(edit sheet, Target { kind: :room, at: 1 })
  expect sheet.hoods == [wing().hoods[2]]
  expect sheet.doors == [wing().doors[0], wing().doors[2]]
  expect sheet.cases[2].hoods.is_empty()
}

test "no removal leaves a dangling reference" {
  var sheet = wing()
  remove(edit sheet, Target { kind: each(Kind.all), at: each(0..3) })
  sheet.check()
  expect sheet != wing()
}

test "a new hood is open in the case that has them all open" {
  var sheet = wing()
  hood = Hood { ..sheet.hoods[0], name: "FH-4" }
  add(edit sheet, :hood(hood))
  expect sheet.cases.map(case => case.sash(hood)) == [:closed, :open, :closed]
}
