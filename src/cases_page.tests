import ./model { Model, is_open, thousandths_text }
import ./plans { Plan, Steps, side_name }
import ./samples { wing }
import ./screen { Screen, down, home, right }
import ./worksheet { Sash, Worksheet }

test "opening a hood turns a door's air round" {
  var screen = Screen.new(wing())
  before = screen.press("2")
  expect before.contains("! All closed") and not before.contains("! All open")
  expect before.contains("D-101 Corridor -30.00 -1.50 REVERSED")

  after = screen.press("\t{down} ")
  expect after.contains("FH-2 Chemistry open 200")
    and after.contains("D-101 Chemistry +110.00 +5.50 ok")
  expect after.contains("2 of 2 doors pass")
  screen.press(" ")
  var switched_back = wing()
  switched_back.cases[0].hoods["FH-2"] = :closed
  expect screen.app.found.sheet == switched_back
}

fn reopened(screen: Screen) -> Screen {
  Screen.new(Worksheet.from_json(screen.app.found.sheet.to_json()))
}

test "a hood that I closed stays closed when its case's default becomes open" {
  var screen = Screen.new(wing())
  screen.press("2cc\t \t\t")
  if each(false, true) {
    screen = reopened(screen)
    screen.press("2cc")
  }

  rows = screen.rows_after("\r\topen\r")
  for row in [
    "FH-1 Chemistry closed 60",
    "FH-2 Chemistry open 200",
    "FH-3 Biology open 150",
    "D-101 Chemistry +110.00 +5.50 ok",
    "D-102 Biology +170.00 +13.60 ok",
  ] {
    expect rows.has(row)
  }

  expect screen.rows_after("1hFH-4\r9\r1\r2").has("FH-4 Corridor open 9")
}

test "a hood that's switched back still counts as switched, until that's undone" {
  var screen = Screen.new(wing())
  open_by_default = "\r\topen\r"
  rows = screen.rows_after("2\t{down}  \t\t{open_by_default}")
  expect rows.has("FH-1 Chemistry open 200") and rows.has("FH-3 Biology open 150")
  expect rows.has("FH-2 Chemistry closed 60") and rows.has("D-101 Chemistry +110.00 +5.50 ok")

  undone = screen.rows_after("uuu{open_by_default}")
  expect undone.has("FH-1 Chemistry open 200") and undone.has("FH-3 Biology open 150")
  expect undone.has("FH-2 Chemistry open 200") and undone.has("D-101 Chemistry +250.00 +12.50 ok")
}

type HoodNumber = Int where 0 <= it <= 2
type Change = switch(HoodNumber) | rename(HoodNumber) | set_default(Sash) | reopen

test "a switched hood keeps its setting, and the others follow the default" (changes: [Change; 8]) {
  set_time_limit(120s)

  // These are the settings of "FH-1 only".
  var default: Sash = :closed, switched: [Sash?; 3] = [:open, none, none]
  var screen = Screen.new(wing())
  for change in changes {
    screen.press("2{down}{down}")
    match change {
      :switch(hood) => {
        screen.press("\t{home}{down.repeat(hood)} \t\t")
        switched[hood] = if (switched[hood] else default) is :open { :closed } else { :open }
      }
      :rename(hood) => screen.press("\t{home}{down.repeat(hood)}\rb\r\t\t")
      :set_default(sash) => {
        screen.press("\r\t{sash.name}\r")
        default = sash
      }
      :reopen => screen = reopened(screen)
    }

    sheet = screen.app.found.sheet
    for at, hood in sheet.hoods {
      expect sheet.cases[2].sash(hood) == (switched[at] else default)
    }

    expect sheet.cases[..2] == wing().cases[..2]
  }
}

test "a new case is selected and tested" {
  var screen = Screen.new(wing())
  shown = screen.press("2aPurge\t{right}\r")
  expect shown.contains("Case: Purge") and shown.contains("in 4 cases")
  expect shown.contains("FH-3 Biology open 150")
}

test "no door passes once the last case is removed" {
  var screen = Screen.new(wing())
  expect screen.press("2{down}{down}xxx").contains("FAIL: 0 of 2 doors pass in 0 cases")
  expect screen.press("1c").contains("unknown UNTESTED")
}

test "each case's hoods, flows and warning are the model's" (plan: Plan, steps: Steps) {
  if plan.cases.is_empty() { return }
  expected = Model.new(plan)
  var screen = Screen.large(plan.sheet())
  rows = screen.rows_after("2{down.repeat(steps)}")
  for case in 0..plan.cases.size {
    var is_sound = true
    for door, planned in plan.doors {
      if planned.is_required and expected.verdict_in(door, case) != "ok" { is_sound = false }
    }

    expect rows.has("{if is_sound { "" } else { "! " }}C{case}")
  }

  selected = min(steps, plan.cases.size - 1)
  for at, hood in plan.hoods {
    (sash, flow) = if is_open(plan, at, selected) {
      ("open", hood.open)
    } else {
      ("closed", hood.closed)
    }

    expect rows.has("H{at} {side_name(plan.side_of(hood))} {sash} {thousandths_text(flow.units())}")
  }

  for door in 0..plan.doors.size {
    expect rows.has("D{door} {expected.crossing_text(door, selected)}")
  }
}
