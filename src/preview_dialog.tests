import ./model { Model, thousandths_text }
import ./plans { Plan, Quantity, Steps }
import ./samples { building, clean_room, limited_wing, suite, wing }
import ./screen { Screen, backspace, clear, down, escape, home, paste, right }
import ./supply_model { works_text }
import ./worksheet { Thousandths, Worksheet }

test "a preview shows the effect of a supply, and Esc leaves the worksheet as it was" {
  var screen = Screen.new(wing())
  shown = screen.press("{down}p250")
  expect shown.contains("Supply: 300 → 250 L/s")
  expect shown.contains("Pressure in All closed: +8.90 → +5.40 Pa")
  expect shown.contains("D-101 REVERSED pass +1.00 +15.00 mends")
  expect not screen.press(escape).contains("Preview")
  expect screen.app.found.sheet == wing() and screen.app.revision == 0
}

test "the pressure that it compares is the selected case's" {
  var screen = Screen.new(wing())
  expect screen.press("{down}cp250").contains("Pressure in All open: -12.90 → -16.40 Pa")
}

test "against a reference, the new pressure is less the reference's new one" {
  var screen = Screen.new(wing())
  previewed = screen.rows_after("z{down}p185")
  expect previewed.has("Pressure in All closed: +1.50 → -4.25 Pa against Corridor")
  expect previewed.has("Works: 0 to 269.999 L/s")
  applied = screen.rows_after("\r")
  expect applied.has("Chemistry -4.25") and applied.has("Corridor 0.00")
}

test "the reference stays at zero, and outside isn't named" {
  (keys, line) = each(
    ("{down}z", "Pressure in All closed: 0.00 → 0.00 Pa against Chemistry"),
    ("{down}zz", "Pressure in All closed: +8.90 → +0.85 Pa"),
    ("{down.repeat(3)}z{home}{down}", "Pressure in All closed: +8.90 → +0.85 Pa"),
  )

  var screen = Screen.new(wing())
  expect screen.rows_after("{keys}p185").has(line)
}

test "against any room, both pressures are the model's" (
  plan: Plan,
  picks: [Steps; 3],
  supply: Quantity,
) {
  if plan.cases.is_empty() { return }
  (reference, side) = (1 + picks[0] % plan.room_count, 1 + picks[1] % plan.room_count)
  case = picks[2] % plan.cases.size
  var tried = plan
  tried.rooms[side - 1].supply = supply
  (now, then) = (Model.new(plan), Model.new(tried))
  baseline = if now.is_vented[reference] { reference } else { 0 }
  figures = "{now.reading_text(side, baseline, case)} → {then.reading_text(side, baseline, case)}"
  ending: Text = if baseline == 0 { "" } else { " against R{baseline}" }

  var screen = Screen.large(plan.sheet())
  screen.press("{down.repeat(reference - 1)}z{home}{down.repeat(side - 1)}{"c".repeat(case)}")
  rows = screen.rows_after("p{thousandths_text(supply.units())}")
  if now.is_vented[side] {
    expect rows.has("Pressure in C{case}: {figures} Pa{ending}")
  } else {
    expect not rows.any(row => row.starts_with("Pressure"))
  }
}

test "steps find where a door turns, Enter applies that, and u undoes it" {
  var screen = Screen.new(wing())
  expect screen.press("{down}p[[[").contains("REVERSED NO FLOW 0.00 +14.00")
  expect screen.press("<").contains("pass +0.05 +14.05 mends")
  expect screen.press("\r").contains("Supply 269 - exhaust 150")
  screen.press("u")
  expect screen.app.found.sheet == wing()
}

test "a door that the change would break comes first" {
  var screen = Screen.new(wing())
  rows = screen.press("{down}{down}p300").lines()
  header = rows.find_where(row => row.contains("Result now")) else panic("there's a table")
  expect rows[header + 1].contains("D-102 pass REVERSED -3.20 +5.60 BREAKS")
}

test "a supply that isn't a number can't be applied" {
  var screen = Screen.new(wing())
  expect screen.press("p25x\r").contains("Supply needs a number")
  expect screen.app.found.sheet == wing()
}

test "steps stay within what a supply can be" {
  var screen = Screen.new(wing())
  expect screen.press("p5[[").contains("400 → 0 L/s")
  screen.press(escape)
  expect screen.press("p9223372036854775]").contains("Supply needs a number")
}

test "the comparison is the model's, with the worst news first" (
  plan: Plan,
  steps: Steps,
  supply: Quantity,
) {
  var tried = plan
  tried.rooms[min(steps, plan.room_count - 1)].supply = supply
  (now, then) = (Model.new(plan), Model.new(tried))
  var screen = Screen.large(plan.sheet())
  rows = screen.rows_after("{down.repeat(steps)}p{thousandths_text(supply.units())}")
  expect rows.has(then.summary())
  expect rows.has(works_text(plan, min(steps + 1, plan.room_count)))

  var expected = List<Text>()
  for (fails_now, fails_then, effect) in [
    (false, true, "BREAKS"),
    (true, false, "mends"),
    (true, true, ""),
    (false, false, ""),
  ] {
    for door in 0..plan.doors.size {
      if now.fails_at(door) == fails_now and then.fails_at(door) == fails_then {
        start = "D{door} {now.verdict(door)} {then.verdict(door)}"
        expected += then.spread_rows(door, start, effect).map(row => copy row.trim())
      }
    }
  }

  expect rows.filter(row => expected.has(row)) == expected
  expect screen.app.found.sheet == plan.sheet()
  screen.press("\r")
  expect screen.app.found.sheet == tried.sheet()
}

test "a signed entry is a change to the worksheet's supply" {
  var screen = Screen.new(wing())
  less = screen.press("{down}p-5")
  expect less.contains("Supply: 300 → 295 L/s") and less.contains("(L/s): -5 ")
  expect less.contains("+8.90 → +8.55") and less.contains("D-101 REVERSED REVERSED -1.25")
  more = screen.press("{backspace}{backspace}+20")
  expect more.contains("Supply: 300 → 320 L/s") and more.contains("+8.90 → +10.30")
  screen.press(escape)
  expect screen.app.found.sheet == wing()
}

test "Enter applies a change, and the next one starts from there" {
  var screen = Screen.new(wing())
  expect screen.press("{down}p-50\r").contains("D-101 from Corridor 20 +20.00 pass")
  expect screen.app.found.sheet.rooms[1].supply == 250
  screen.press("p+0.125\r")
  expect screen.app.found.sheet.rooms[1].supply == 250.125
}

test "a change that goes too far can't be applied, and a sign alone changes nothing" {
  var screen = Screen.new(wing())
  expect screen.press("{down}p-300").contains("Supply: 300 → 0 L/s")
  expect screen.press(".001").contains("below 0")
  expect screen.press("\r").contains("Preview")
  expect screen.press("{clear}+9223372036854775\r").contains("above the largest allowed")
  screen.press(escape)
  expect not screen.press("p-\r").contains("Preview")
  expect screen.app.found.sheet == wing() and screen.app.revision == 0
}

test "a step after a refused entry goes on from the last supply that wasn't refused" {
  var screen = Screen.new(wing())
  refused = screen.rows_after("{down}p-301")
  expect refused.has("That would take the supply below 0.") and refused.has("Supply: 300 → 270 L/s")
  stepped = screen.press("]")
  expect not stepped.contains("below 0") and stepped.contains("Supply: 300 → 280 L/s")
  screen.press("\r")
  expect screen.app.found.sheet.rooms[1].supply == 280
}

test "a step goes on from the preview, and an entry starts afresh" {
  var screen = Screen.new(wing())
  screen.press("{down}p")
  for (keys, supply) in [
    ("[[>", "281"),
    ("-5", "295"),
    ("]", "305"),
    ("250", "250"),
    ("].5", "0.5"),
  ] {
    expect screen.press(keys).contains("Supply: 300 → {supply} L/s")
  }
}

test "a stepped number can be edited, but a scroll or a paste doesn't add to it" {
  (keys, supply) =
    each(("{backspace}5", "295"), ("{right}.5", "290.5"), ("{down}25", "25"), (paste("25"), "25"))

  var screen = Screen.new(wing())
  expect screen.press("{down}p[{keys}").contains("Supply: 300 → {supply} L/s")
}

test "m previews the middle of the supplies that work, and only Enter applies it" {
  var screen = Screen.new(wing())
  expect screen.press("{down}p").contains("Works: 0 to 269.999 L/s")
  expect screen.press("m").contains("Supply: 300 → 134.999 L/s")
  screen.press(escape)

  expect screen.enter_limits(1, "2.5", "20").contains("+12.50 REVERSED")
  rows = screen.rows_after("1pm")
  expect rows.has("Works: 150 to 220 L/s") and rows.has("Supply: 300 → 185 L/s")
  expect rows.has("New supply (L/s): 185") and rows.has("D-101 REVERSED pass +4.25 +18.25 mends")
  expect rows.any(row => row.starts_with("m middle of what works"))
  screen.press(escape)
  expect screen.app.found.sheet == limited_wing(2.5, 20)
  screen.press("pm\r")
  expect screen.app.found.sheet == limited_wing(2.5, 20, supply: 185)
}

test "m is like a step, whatever was typed before it" {
  before = each("", "900", "25x", "-301", "]")
  (after, supply) = each(("", "185"), ("]", "195"), ("2", "2"), ("-5", "295"), (backspace, "18"))
  var screen = Screen.new(limited_wing(2.5, 20))
  expect screen.press("{down}p{before}").contains("Works: 150 to 220 L/s")
  expect screen.press("m{after}").contains("Supply: 300 → {supply} L/s")
}

test "with no range, m changes nothing" {
  (sheet, keys, line) = each(
    (limited_wing(2.5, 15, supply: 230), "{down}p", "No supply works: D-101"),
    (suite(a: 6, c: 2), "{down}p", "No supply works: C needs more than A allows"),
    (Worksheet { ..wing(), cases: [] }, "{down}p", "Works: unknown"),
  )

  var screen = Screen.new(sheet)
  before = screen.press(keys + each("", "25", "]"))
  field = screen.app.supply_field
  expect before.contains(line) and screen.press("m") == before and screen.app.supply_field == field
}

test "another room's door breaks just past the range, and stops counting once it fails" {
  var screen = Screen.new(suite(b: 6, c: 2))
  expect not screen.press("{down}p130").contains("BREAKS")
  rows = screen.rows_after("{backspace}1")
  expect rows.has("Works: 90 to 130 L/s") and rows.has("B pass TOO LOW +5.99 +5.99 BREAKS")
  screen.press(escape)
  expect screen.enter_limits(2, "7", "").contains("TOO LOW")
  expect screen.press("1p").contains("Works: 90 to 209.999 L/s")
}

test "m takes the smallest of an open range, and no supply helps an airtight door" {
  var screen = Screen.new(clean_room())
  expect screen.press("p").contains("Works: 50.833 L/s or more")
  expect screen.press("m\r").contains("PASS: 1 of 1")
  expect screen.app.found.sheet.rooms[0].supply == 50.833

  rows = screen.rows_after("dHatch\tClean\tOutside\t\t0\t1\r3")
  expect rows.has("Hatch Clean → Outside 0 0.00 +2.50 +2.50 NO FLOW")
  expect screen.press("1p").contains("No supply works: Hatch")
}

type Sign = unsigned | plus | minus
type Units = Int where 0 <= it <= 400_000

table Step | key: Str | units: Int {
  ten_up   | "]"      | 10_000
  ten_down | "["      | -10_000
  one_up   | ">"      | 1000
  one_down | "<"      | -1000
}

type Move = step(Step) | entry(Sign, Units)
type Moves = List<Move> where it.size <= 5

test "any steps and entries preview what they mean, and Enter applies that or nothing" (
  start: Units,
  moves: Moves,
) {
  set_time_limit(120s)
  var screen = Screen.new(building([("Lab", Thousandths.units(start), 0)], []))
  var shown = screen.press("p"), meant: Int = start, typed = ""
  for move in moves {
    match move {
      :step(step) => {
        meant = max(meant + step.units, 0)
        typed = ""
        shown = screen.press(step.key)
        expect shown.contains("(L/s): {thousandths_text(meant)} ")
      }
      :entry(sign, units) => {
        (prefix, total) = match sign {
          :unsigned => ("", Int(units))
          :plus => ("+", start + units)
          :minus => ("-", start - units)
        }

        // An earlier entry has to be taken back, but a stepped number doesn't.
        if not typed.is_empty() { screen.press(clear) }
        meant = total
        typed = "{prefix}{thousandths_text(units)}"
        shown = screen.press(typed)
        expect shown.contains("(L/s): {typed} ")
      }
    }

    expect shown.contains("below 0") == (meant < 0)
    if meant < 0 { break }
    expect shown.contains("Supply: {thousandths_text(start)} → {thousandths_text(meant)} L/s")
  }

  expect screen.press("\r").contains("Preview") == (meant < 0)
  expect screen.app.found.sheet.rooms[0].supply.units == if meant < 0 { start } else { meant }
}
