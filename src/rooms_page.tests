import ./model { Model, hood_total, surplus, thousandths_text }
import ./plans { Plan, Steps, side_name }
import ./report
import ./samples { building, wing }
import ./screen { Screen, clear, down, home }
import ./worksheet { Worksheet }

test "a door shows on both of its sides, as one's loss and the other's gain" {
  var screen = Screen.new(wing())
  expect screen.press("").contains("D-101 to Chemistry 20 +30.00 REVERSED")
  expect screen.press(down).contains("D-101 from Corridor 20 -30.00 REVERSED")
}

test "another case has other flows, but the door still fails" {
  var screen = Screen.new(wing())
  shown = screen.press("{down}cc")
  expect shown.contains("Case: FH-1 only")
  expect shown.contains("Supply 300 - exhaust 150 - hoods 260 = -110 L/s")
  expect shown.contains("Pressure -0.90 Pa")
  expect shown.contains("FH-1 200 60 open") and shown.contains("FH-2 200 60 closed")
  expect shown.contains("D-101 from Corridor 20 +110.00 REVERSED")
}

test "a room with no path is reported, and has no pressure" {
  var screen = Screen.new(wing())
  shown = screen.press(down.repeat(3))
  expect shown.contains("! Store unknown") and shown.contains("No leakage path to outside")
  expect not shown.contains("Pressure")
}

test "each room's pressure, warning and doors are the model's" (
  plan: Plan,
  steps: Steps,
  case_steps: Steps,
) {
  if plan.cases.is_empty() { return }
  expected = Model.new(plan)
  (selected, case) = (min(1 + steps, plan.room_count), case_steps % plan.cases.size)
  var screen = Screen.large(plan.sheet())
  rows = screen.rows_after("{down.repeat(steps)}{"c".repeat(case)}")
  var is_flagged = expected.is_vented.map(is_vented => not is_vented)
  for door, planned in plan.doors {
    (from, to) = plan.sides_of(planned)
    if expected.fails_at(door) {
      is_flagged[from] = true
      is_flagged[to] = true
    }

    if selected != from and selected != to { continue }
    (way, other, sign) = if selected == to { ("from", from, 1) } else { ("to", to, -1) }
    inflow = expected.flow_text(expected.flow(door, case).map(flow => flow * sign))
    subject = "D{door} {if planned.is_required { way } else { "↔" }} {side_name(other)}"
    leakage = thousandths_text(planned.leakage.units())
    expect rows.has("{subject} {leakage} {inflow} {expected.verdict(door)}")
  }

  for side in 1..=plan.room_count {
    flag = if is_flagged[side] { "! " } else { "" }
    expect rows.has("{flag}{side_name(side)} {expected.pressure_text(side, case)}")
  }

  hoods = thousandths_text(hood_total(plan, selected, case))
  total = thousandths_text(surplus(plan, selected, case))
  expect rows.any(row => row.ends_with("- hoods {hoods} = {total} L/s"))
  expect rows.has(
    if expected.is_vented[selected] {
      "Pressure {expected.pressure_text(selected, case)} Pa against outside"
    } else {
      "No leakage path to outside, so no pressure."
    }
  )
}

test "rooms whose long names differ at the end can be told apart" {
  (first, second) = ("Analytical Chemistry Laboratory 101", "Analytical Chemistry Laboratory 102")
  var screen = Screen.new(
    building(
      [("Corridor", 0, 0), (first, 0, 0), (second, 0, 0)],
      [("Corridor", first, 20), ("Corridor", second, 20)],
    )
  )

  rows = screen.rows_after("")
  expect rows.has("! Corridor unknown")
  for (door, ending) in [("D1", " 101"), ("D2", " 102")] {
    shortened = rows.filter(row => row.contains("…"))
    expect shortened.any(row => row.starts_with("! A") and row.ends_with("{ending} unknown"))
    expect shortened.any(row => row.starts_with("{door} to A") and row.contains("{ending} 20"))
  }

  saved = report.text(screen.app.found.value)
  expect saved.contains(first) and saved.contains(second)
}

// Whether the example's Corridor, Chemistry and Biology are listed with these pressures.
fn lists(shown: Str, corridor: Str, chemistry: Str, biology: Str) -> Bool {
  shown.contains(" Corridor {corridor} │")
    and shown.contains(" Chemistry {chemistry} │")
    and shown.contains(" Biology {biology} │")
    and shown.contains(" Store unknown │")
}

test "z zeroes the page on the selected room, in each case" {
  var screen = Screen.new(wing())
  expect lists(screen.press("z"), "0.00", "+1.50", "-4.80")
  expect screen.rows_after(down).has("Pressure +1.50 Pa against Corridor")
  expect lists(screen.press("c"), "0.00", "-12.50", "-13.60")
}

test "z on another room moves the reference, and z on the reference goes back to outside" {
  var screen = Screen.new(wing())
  expect lists(screen.press("z{down}{down}{each("", "\t", "\t\t")}z"), "+4.80", "+6.30", "0.00")
  shown = screen.press("z")
  expect lists(shown, "+7.40", "+8.90", "+2.60")
  expect shown.contains("Pressure +2.60 Pa against outside")
}

test "it's the exact difference that's rounded" {
  var screen = Screen.new(
    building([("A", 1.004, 0), ("B", 2.006, 0)], [("A", "Outside", 1), ("B", "Outside", 1)])
  )

  before = screen.rows_after("")
  expect before.has("A +1.00") and before.has("B +2.01")
  expect screen.rows_after("z").has("B +1.00")
}

test "the reference stays with its room through renaming, another's removal and undo" {
  var screen = Screen.new(wing())
  screen.press("{down}{down}z\r{clear}Cell lab\r{home}{down}x")
  expect screen.rows_after(home).has("Pressure +4.80 Pa against Cell lab")
  expect screen.rows_after("uu{down}").has("Pressure +6.30 Pa against Biology")
}

test "a room that's removed is no longer the reference, even once it's back" {
  var screen = Screen.new(wing())
  expect screen.rows_after("{down}{down}zx{home}").has("Pressure +8.60 Pa against outside")
  rows = screen.rows_after("u")
  expect rows.has("Biology +2.60") and rows.has("Pressure +7.40 Pa against outside")
}

test "undoing a room's addition ends it as the reference, even if its name comes back" {
  var screen = Screen.new(wing())
  office = "rOffice\r10\r10\rdD-104\r\r\r\r5\r"
  expect screen.rows_after("{office}z").has("Pressure 0.00 Pa against Office")
  expect screen.rows_after("uu{office}").has("Pressure +7.40 Pa against outside")
}

test "z isn't a step to undo" {
  var screen = Screen.new(wing())
  shown = screen.press("zu")
  expect shown.contains("There's nothing to undo.") and lists(shown, "0.00", "+1.50", "-4.80")
}

test "the reference is named even if the selected room has no pressure" {
  (sheet, keys) = each((wing(), down.repeat(3)), (Worksheet { ..wing(), cases: [] }, ""))
  var screen = Screen.new(sheet)
  expect screen.rows_after("z{keys}").has("The list's pressures are against Corridor")
}

test "a reference with no path gets no pressure, and outside stands in until it has one" {
  var screen = Screen.new(wing())
  shown = screen.press("{down.repeat(3)}z")
  expect lists(shown, "+7.40", "+8.90", "+2.60")
  expect shown.contains("The reference, Store, has no path") and shown.contains("against outside")

  joined = screen.press("dD-103\r\r\r\r10\r{home}")
  expect joined.contains("Pressure +1.00 Pa against Store") and not joined.contains("has no path")
  expect screen.rows_after("u").has("Pressure +7.40 Pa against outside")
}

test "a reference that loses its path is used again when that's undone" {
  var screen = Screen.new(wing())
  rows = screen.rows_after("{down}{down}z{home}3{down}{down}x1")
  expect rows.has("! Biology unknown") and rows.has("Pressure +8.60 Pa against outside")
  expect screen.rows_after("u").has("Pressure +4.80 Pa against Biology")
}

test "z does nothing with no rooms, or on another page" {
  (sheet, page) = each((Worksheet.new(), "1"), (wing(), "2"), (wing(), "3"), (wing(), "4"))
  var screen = Screen.new(sheet)
  before = screen.press(page)
  expect screen.press("z") == before and screen.app.reference_room() is none
}

test "in a form or the preview, z is typed" {
  (keys, row) = each(("rz", "Name z"), ("pz", "New supply (L/s): z"))
  var screen = Screen.new(wing())
  expect screen.rows_after(keys).has(row) and screen.app.reference_room() is none
}
