import ./plans { Plan }
import ./samples { wing }
import ./screen { Screen, clear, down, escape, right }
import ./worksheet { Worksheet }

test "the report on the screen follows each change, and its undoing" {
  var screen = Screen.new(wing())
  finding = "Store has no leakage path"
  expect screen.press("4").contains(finding)
  expect not screen.press("1{down.repeat(3)}x4").contains(finding)
  expect screen.press("u").contains(finding)
}

test "z is among the hints, which all fit" {
  var screen = Screen.new(wing())
  expect screen.press("").lines().last_items(2) == [
    "r add room h add hood d add door p preview supply Enter edit x remove",
    "z zero on room Tab next list c next case u undo s save report q quit",
  ]
}

test "each page has its own hints, and z isn't offered away from the rooms" {
  (page, own) = each(
    ("2", "a add case Space open or close hood Enter edit x remove"),
    ("3", "↑↓ select Enter edit x remove"),
    ("4", "↑↓ scroll PgUp/PgDn page"),
  )

  var screen = Screen.new(wing())
  expect screen.press(page).lines().last_items(2)
    == [own, "Tab next list c next case u undo s save report q quit"]
}

// Single keys, and whole entries, which single keys would seldom finish.
const moves: List<Text> = [
  "1",
  "2",
  "3",
  "4",
  "\t",
  "\r",
  " ",
  "x",
  "u",
  "c",
  "p",
  "-",
  "[",
  "m",
  "d",
  down,
  right,
  escape,
  clear,
  "rA\r5\r9\r",
  "rB\r0\r0\r",
  "hH\r9\r1\r",
  "dD\r\r\r\r2\r",
  "dE\ro\r\r\r0\r",
  "aC\r",
  "\rz\r",
]

test "any keys leave a worksheet that can be saved, and undone to where it began" (
  choices: [u8; 24],
  is_new: Bool,
) {
  set_time_limit(120s)
  start = if is_new { Worksheet.new() } else { wing() }
  var screen = Screen.new(start)
  for choice in choices { screen.press(moves[choice % moves.size]) }
  sheet = screen.app.found.sheet
  expect Worksheet.from_json(sheet.to_json()) == sheet

  for _ in 0..screen.app.revision { screen.app.undo() }
  expect screen.app.found.sheet == start
}

// Small buildings put the cursor at the ends of lists, and leave some of them empty.
test "on any building, undo goes back through each change that the keys made" (
  plan: Plan,
  choices: [u8; 16],
) {
  set_time_limit(120s)
  var screen = Screen.new(plan.sheet()), history: List<Worksheet> = [plan.sheet()]
  screen.press("")
  for choice in choices {
    // Only these keys do anything here, so few choices are wasted.
    events = screen.session.active_events()
    (revision, event) = (screen.app.revision, events[choice % events.size])
    screen.session.send_event(event)
    screen.press("")
    sheet = screen.app.found.sheet
    if screen.app.revision == revision {
      expect history.last() == sheet
    } else if event is :key(:char('u'), _) {
      _ = history.pop()
      expect history.last() == sheet
    } else {
      history.push(sheet)
    }
  }

  for sheet in reverse history {
    expect screen.app.found.sheet == sheet
    screen.app.undo()
  }
}

test "every page and dialog can be drawn on a tiny screen" {
  var screen = Screen.new(wing())
  screen.session.resize(each((1, 1), (20, 6)))
  screen.press(each("1", "2", "3", "4", "d", "p"))
  screen.press(escape)
  screen.press("q")
  expect screen.session.has_quit()
}
