// Reading the field's text, and then its keys in the preview: entries, steps and `m`.
import ./model { thousandths_text }
import ./samples { building, limited_wing, suite, wing }
import ./screen { Screen, backspace, clear, down, escape, paste, right }
import ./worksheet { Worksheet }

fn read_at_300(text: Str) -> Amount { SupplyField { text }.read(300) }

expect read_at_300(each("", " ", "+", " - ", "-0", "+0.0000")) == 300
expect read_at_300(each("+20", " +20 ", "\u{a0}+20", "+20.", "320")) == 320
expect read_at_300("-.5") == 299.5
expect read_at_300("+9223372036854475.807").units == Int.max_value()

test "a change that goes too far says which way, however large it is" {
  size = each("9223372036854475.808", "99999999999999999999", "1e9999")
  expect read_at_300("+{size}") fails BadChange.above_largest
  expect read_at_300("-{size}") fails BadChange.below_zero
}

test "a badly written change is refused, and never rounded" {
  typed = each("--5", "+-5", "-+5", "- 5", "-.", "+1,5", "+0.0005", "-300.0001", "+inf", "-5-")
  expect read_at_300(typed) fails BadChange.not_a_number
}

test "a supply that isn't a number can't be applied" {
  var screen = Screen.new(wing())
  expect screen.press("p25x\r").contains("Supply needs a number")
  expect screen.app.found.sheet == wing()
}

test "a signed entry is a change to the worksheet's supply" {
  var screen = Screen.new(wing())
  less = screen.press("{down}p-5")
  expect less.contains("Supply: 300 → 295 L/s") and less.contains("(L/s): -5 ")
  expect less.contains("+8.90 → +8.55") and less.contains("D-101 REVERSED REVERSED -1.25")
  more = screen.press("{backspace}{backspace}+20")
  expect more.contains("Supply: 300 → 320 L/s") and more.contains("+8.90 → +10.30")
  screen.press(escape)
  expect screen.app.found.sheet == wing()
}

test "Enter applies a change, and the next one starts from there" {
  var screen = Screen.new(wing())
  expect screen.press("{down}p-50\r").contains("D-101 from Corridor 20 +20.00 pass")
  expect screen.app.found.sheet.rooms[1].supply == 250
  screen.press("p+0.125\r")
  expect screen.app.found.sheet.rooms[1].supply == 250.125
}

test "a change that goes too far can't be applied, and a sign alone changes nothing" {
  var screen = Screen.new(wing())
  expect screen.press("{down}p-300").contains("Supply: 300 → 0 L/s")
  expect screen.press(".001").contains("below 0")
  expect screen.press("\r").contains("Preview")
  expect screen.press("{clear}+9223372036854775\r").contains("above the largest allowed")
  screen.press(escape)
  expect not screen.press("p-\r").contains("Preview")
  expect screen.app.found.sheet == wing() and screen.app.revision == 0
}

test "steps stay within what a supply can be" {
  var screen = Screen.new(wing())
  expect screen.press("p5[[").contains("400 → 0 L/s")
  screen.press(escape)
  expect screen.press("p9223372036854775]").contains("Supply needs a number")
}

test "a step goes on from the preview, and an entry starts afresh" {
  var screen = Screen.new(wing())
  screen.press("{down}p")
  for (keys, supply) in [
    ("[[>", "281"),
    ("-5", "295"),
    ("]", "305"),
    ("250", "250"),
    ("].5", "0.5"),
  ] {
    expect screen.press(keys).contains("Supply: 300 → {supply} L/s")
  }
}

test "a step after a refused entry goes on from the last supply that wasn't refused" {
  var screen = Screen.new(wing())
  refused = screen.rows_after("{down}p-301")
  expect refused.has("That would take the supply below 0.") and refused.has("Supply: 300 → 270 L/s")
  stepped = screen.press("]")
  expect not stepped.contains("below 0") and stepped.contains("Supply: 300 → 280 L/s")
  screen.press("\r")
  expect screen.app.found.sheet.rooms[1].supply == 280
}

test "a stepped number can be edited, but a scroll or a paste doesn't add to it" {
  (keys, supply) =
    each(("{backspace}5", "295"), ("{right}.5", "290.5"), ("{down}25", "25"), (paste("25"), "25"))

  var screen = Screen.new(wing())
  expect screen.press("{down}p[{keys}").contains("Supply: 300 → {supply} L/s")
}

test "m is like a step, whatever was typed before it" {
  before = each("", "900", "25x", "-301", "]")
  (after, supply) = each(("", "185"), ("]", "195"), ("2", "2"), ("-5", "295"), (backspace, "18"))
  var screen = Screen.new(limited_wing(2.5, 20))
  expect screen.press("{down}p{before}").contains("Works: 150 to 220 L/s")
  expect screen.press("m{after}").contains("Supply: 300 → {supply} L/s")
}

test "with no range, m changes nothing" {
  (sheet, keys, line) = each(
    (limited_wing(2.5, 15, supply: 230), "{down}p", "No supply works: D-101"),
    (suite(a: 6, c: 2), "{down}p", "No supply works: C needs more than A allows"),
    (Worksheet { ..wing(), cases: [] }, "{down}p", "Works: unknown"),
  )

  var screen = Screen.new(sheet)
  before = screen.press(keys + each("", "25", "]"))
  field = screen.app.supply_field
  expect before.contains(line) and screen.press("m") == before and screen.app.supply_field == field
}

type Sign = unsigned | plus | minus
type Units = Int where 0 <= it <= 400_000

table Step | key: Str | units: Int {
  ten_up   | "]"      | 10_000
  ten_down | "["      | -10_000
  one_up   | ">"      | 1000
  one_down | "<"      | -1000
}

type Move = step(Step) | entry(Sign, Units)
type Moves = List<Move> where it.size <= 5

test "any steps and entries preview what they mean, and Enter applies that or nothing" (
  start: Units,
  moves: Moves,
) {
  set_time_limit(120s)
  var screen = Screen.new(building([("Lab", Thousandths.units(start), 0)], []))
  var shown = screen.press("p"), meant: Int = start, typed = ""
  for move in moves {
    match move {
      :step(step) => {
        meant = max(meant + step.units, 0)
        typed = ""
        shown = screen.press(step.key)
        expect shown.contains("(L/s): {thousandths_text(meant)} ")
      }
      :entry(sign, units) => {
        (prefix, total) = match sign {
          :unsigned => ("", Int(units))
          :plus => ("+", start + units)
          :minus => ("-", start - units)
        }

        // An earlier entry has to be taken back, but a stepped number doesn't.
        if not typed.is_empty() { screen.press(clear) }
        meant = total
        typed = "{prefix}{thousandths_text(units)}"
        shown = screen.press(typed)
        expect shown.contains("(L/s): {typed} ")
      }
    }

    expect shown.contains("below 0") == (meant < 0)
    if meant < 0 { break }
    expect shown.contains("Supply: {thousandths_text(start)} → {thousandths_text(meant)} L/s")
  }

  expect screen.press("\r").contains("Preview") == (meant < 0)
  expect screen.app.found.sheet.rooms[0].supply.units == if meant < 0 { start } else { meant }
}
