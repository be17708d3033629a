import ./model { Model, thousandths_text }
import ./plans { Plan, Quantity, Steps }
import ./samples { clean_room, limited_wing, suite, wing }
import ./screen { Screen, backspace, down, escape, home }
import ./supply_model { works_text }

test "a preview shows the effect of a supply, and Esc leaves the worksheet as it was" {
  var screen = Screen.new(wing())
  shown = screen.press("{down}p250")
  expect shown.contains("Supply: 300 → 250 L/s")
  expect shown.contains("Pressure in All closed: +8.90 → +5.40 Pa")
  expect shown.contains("D-101 REVERSED pass +1.00 +15.00 mends")
  expect not screen.press(escape).contains("Preview")
  expect screen.app.found.sheet == wing() and screen.app.revision == 0
}

test "the pressure that it compares is the selected case's" {
  var screen = Screen.new(wing())
  expect screen.press("{down}cp250").contains("Pressure in All open: -12.90 → -16.40 Pa")
}

test "against a reference, the new pressure is less the reference's new one" {
  var screen = Screen.new(wing())
  previewed = screen.rows_after("z{down}p185")
  expect previewed.has("Pressure in All closed: +1.50 → -4.25 Pa against Corridor")
  expect previewed.has("Works: 0 to 269.999 L/s")
  applied = screen.rows_after("\r")
  expect applied.has("Chemistry -4.25") and applied.has("Corridor 0.00")
}

test "the reference stays at zero, and outside isn't named" {
  (keys, line) = each(
    ("{down}z", "Pressure in All closed: 0.00 → 0.00 Pa against Chemistry"),
    ("{down}zz", "Pressure in All closed: +8.90 → +0.85 Pa"),
    ("{down.repeat(3)}z{home}{down}", "Pressure in All closed: +8.90 → +0.85 Pa"),
  )

  var screen = Screen.new(wing())
  expect screen.rows_after("{keys}p185").has(line)
}

test "against any room, both pressures are the model's" (
  plan: Plan,
  picks: [Steps; 3],
  supply: Quantity,
) {
  if plan.cases.is_empty() { return }
  (reference, side) = (1 + picks[0] % plan.room_count, 1 + picks[1] % plan.room_count)
  case = picks[2] % plan.cases.size
  var tried = plan
  tried.rooms[side - 1].supply = supply
  (now, then) = (Model.new(plan), Model.new(tried))
  baseline = if now.is_vented[reference] { reference } else { 0 }
  figures = "{now.reading_text(side, baseline, case)} → {then.reading_text(side, baseline, case)}"
  ending: Text = if baseline == 0 { "" } else { " against R{baseline}" }

  var screen = Screen.large(plan.sheet())
  screen.press("{down.repeat(reference - 1)}z{home}{down.repeat(side - 1)}{"c".repeat(case)}")
  rows = screen.rows_after("p{thousandths_text(supply.units())}")
  if now.is_vented[side] {
    expect rows.has("Pressure in C{case}: {figures} Pa{ending}")
  } else {
    expect not rows.any(row => row.starts_with("Pressure"))
  }
}

test "steps find where a door turns, Enter applies that, and u undoes it" {
  var screen = Screen.new(wing())
  expect screen.press("{down}p[[[").contains("REVERSED NO FLOW 0.00 +14.00")
  expect screen.press("<").contains("pass +0.05 +14.05 mends")
  expect screen.press("\r").contains("Supply 269 - exhaust 150")
  screen.press("u")
  expect screen.app.found.sheet == wing()
}

test "a door that the change would break comes first" {
  var screen = Screen.new(wing())
  rows = screen.press("{down}{down}p300").lines()
  header = rows.find_where(row => row.contains("Result now")) else panic("there's a table")
  expect rows[header + 1].contains("D-102 pass REVERSED -3.20 +5.60 BREAKS")
}

test "the comparison is the model's, with the worst news first" (
  plan: Plan,
  steps: Steps,
  supply: Quantity,
) {
  var tried = plan
  tried.rooms[min(steps, plan.room_count - 1)].supply = supply
  (now, then) = (Model.new(plan), Model.new(tried))
  var screen = Screen.large(plan.sheet())
  rows = screen.rows_after("{down.repeat(steps)}p{thousandths_text(supply.units())}")
  expect rows.has(then.summary())
  expect rows.has(works_text(plan, min(steps + 1, plan.room_count)))

  var expected = List<Text>()
  for (fails_now, fails_then, effect) in [
    (false, true, "BREAKS"),
    (true, false, "mends"),
    (true, true, ""),
    (false, false, ""),
  ] {
    for door in 0..plan.doors.size {
      if now.fails_at(door) == fails_now and then.fails_at(door) == fails_then {
        start = "D{door} {now.verdict(door)} {then.verdict(door)}"
        expected += then.spread_rows(door, start, effect).map(row => copy row.trim())
      }
    }
  }

  expect rows.filter(row => expected.has(row)) == expected
  expect screen.app.found.sheet == plan.sheet()
  screen.press("\r")
  expect screen.app.found.sheet == tried.sheet()
}

test "m previews the middle of the supplies that work, and only Enter applies it" {
  var screen = Screen.new(wing())
  expect screen.press("{down}p").contains("Works: 0 to 269.999 L/s")
  expect screen.press("m").contains("Supply: 300 → 134.999 L/s")
  screen.press(escape)

  expect screen.enter_limits(1, "2.5", "20").contains("+12.50 REVERSED")
  rows = screen.rows_after("1pm")
  expect rows.has("Works: 150 to 220 L/s") and rows.has("Supply: 300 → 185 L/s")
  expect rows.has("New supply (L/s): 185") and rows.has("D-101 REVERSED pass +4.25 +18.25 mends")
  expect rows.any(row => row.starts_with("m middle of what works"))
  screen.press(escape)
  expect screen.app.found.sheet == limited_wing(2.5, 20)
  screen.press("pm\r")
  expect screen.app.found.sheet == limited_wing(2.5, 20, supply: 185)
}

test "another room's door breaks just past the range, and stops counting once it fails" {
  var screen = Screen.new(suite(b: 6, c: 2))
  expect not screen.press("{down}p130").contains("BREAKS")
  rows = screen.rows_after("{backspace}1")
  expect rows.has("Works: 90 to 130 L/s") and rows.has("B pass TOO LOW +5.99 +5.99 BREAKS")
  screen.press(escape)
  expect screen.enter_limits(2, "7", "").contains("TOO LOW")
  expect screen.press("1p").contains("Works: 90 to 209.999 L/s")
}

test "m takes the smallest of an open range, and no supply helps an airtight door" {
  var screen = Screen.new(clean_room())
  expect screen.press("p").contains("Works: 50.833 L/s or more")
  expect screen.press("m\r").contains("PASS: 1 of 1")
  expect screen.app.found.sheet.rooms[0].supply == 50.833

  rows = screen.rows_after("dHatch\tClean\tOutside\t\t0\t1\r3")
  expect rows.has("Hatch Clean → Outside 0 0.00 +2.50 +2.50 NO FLOW")
  expect screen.press("1p").contains("No supply works: Hatch")
}
