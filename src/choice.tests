// Picking an option: on a Choice alone, then in a form, and last by generated keys.
import ./samples { building, place, wing }
import ./screen { Screen, back_tab, backspace, clear, ctrl_h, down, escape, left, paste, right }
import ./worksheet { Door, Room, Worksheet }

// Has this door's form open, with the focus on From.
fn screen_at_from(sheet: Worksheet, door: Str) -> Screen {
  row = sheet.doors.find_where(each => each.name == door) else panic("there's such a door")
  var screen = Screen.new(sheet)
  screen.press("3{down.repeat(row)}\r\t")
  screen
}

// Rooms with these names and no flows, and one door, D1.
fn bare_rooms(names: [Text], from: Str, to: Str) -> Worksheet {
  var sheet = building([], [(from, to, 1)])
  sheet.rooms = names.map(name => Room { name, supply: 0, exhaust: 0 })
  sheet
}

// The example, with these names for Chemistry, Biology and Store.
fn renamed_wing(names: [Str; 3]) -> Worksheet {
  var screen = Screen.new(wing())
  for name in names { screen.press("{down}\r{clear}{name}\r") }
  screen.app.found.sheet
}

test "an option is picked by typing its name, or by stepping round" {
  var choice = Choice { options: ["Outside", "Lab 10", "Lab 1", "Lab 2"], untyped: 0 }
  for (typed, expected) in [("la", 1), ("b 1", 2)] {
    choice.type_text(typed)
    expect choice.selected() == expected
  }

  choice.type_text("?")
  expect choice.selected() is none
  for (typed, expected) in [("LAB 2", 3), ("o", 0)] {
    choice.clear()
    choice.type_text(typed)
    expect choice.selected() == expected
  }

  choice.step(-1)
  expect choice.selected() == 3
}

test "Left and Right step through a door's sides in opposite ways" {
  var screen = screen_at_from(wing(), "Entrance")
  expect screen.press(left).contains("◂ Store ▸")
  expect screen.press("{right}{right}{right}").contains("◂ Chemistry ▸")
}

test "a side is the place with the name that's typed, or else the first that starts with it" {
  labs = renamed_wing(["Chemistry", "Lab 12", "Lab 1"])
  tries: List<(Worksheet, Text, Text)> = [
    (wing(), "bio", "Biology"),
    (wing(), paste("Biology"), "Biology"),
    (wing(), "Ch{backspace}orridor", "Corridor"),
    (wing(), "Ch{ctrl_h}orridor", "Corridor"),
    (wing(), "Sore{clear}", "Corridor"),
    (labs, "Lab 1", "Lab 1"),
    (labs, "Lab", "Lab 12"),
    (renamed_wing(["Chemistry", "Re\u{301}actifs", "Store"]), "R\u{e9}actifs", "Re\u{301}actifs"),
  ]
  (sheet, keys, side) = each(tries)
  var screen = screen_at_from(sheet, "D-101")
  screen.press("{keys}\r")
  expect screen.app.form is none
  expect screen.app.found.sheet.doors[1] == Door { ..sheet.doors[1], from: :room(side) }
}

const room_names: List<Text> = ["101", "102", "110", "201", "ΑΙΘΟΥΣΑ 1", "ΑΙΘΟΥΣΑ 2"]

test "a side's name can be corrected as it's typed" {
  var screen = screen_at_from(bare_rooms(room_names, "Outside", "101"), "D1")
  keys = each("101{backspace}2", "1{clear}102", "1\t{back_tab}102")
  expect screen.press(keys).contains("From ◂ 102 ▸")
}

test "typing a room's whole name picks it, whatever was typed and taken back" {
  set_time_limit(120s)
  name = each(room_names)

  // The start of a name, a whole one, and letters that are in none.
  mistake = each("", "1", "20", "110", "x", "1x")
  erased = mistake + backspace.repeat(mistake.size)
  attempts: List<Text> = [
    "{mistake}{clear}{name}",
    "{mistake}\t{back_tab}{name}",
    "{mistake}{right}{name}",
    name.char_list().map(char => "{erased}{char}").join("") + erased,
  ]
  for keys in attempts {
    var screen = screen_at_from(bare_rooms(room_names, "Outside", "101"), "D1")
    expect screen.press(keys).contains("From ◂ {name} ▸")
  }
}

test "typing after a refused Enter starts a new name" {
  var screen = screen_at_from(renamed_wing(["101", "101A", "Anteroom"]), "D-101")
  expect screen.press("101\r").contains("needs two different sides")
  expect screen.press("Anteroom\r").contains("D-101 Anteroom → 101")
}

test "a mistyped side is refused from any field, until it's typed again" {
  var screen = screen_at_from(wing(), "D-101")
  expect screen.rows_after("\tChemsitry").has("To Chemsitry (no match)")
  for keys in ["\r", "\t\r"] {
    rows = screen.rows_after(keys)
    expect rows.has("To Chemsitry (no match)")
    expect rows.any(row => row.starts_with("To matches nothing."))
  }

  shown = screen.press("{back_tab}Chemistry\r")
  expect shown.contains("D-101 Corridor → Chemistry 20 -30.00 -1.50 +12.50 REVERSED")
  expect screen.app.form is none and screen.app.revision == 0
}

test "text that matches no option is refused in every field that has options" {
  sheet = renamed_wing(["Chemistry", "Lab 12", "Lab 1"])
  (keys, label, typed) = each(
    ("", "From", "Coridor"),
    ("", "From", "Lab 13"),
    ("\t\t", "Air must go", "required"),
    ("{escape}2\r\t", "Hoods by default", "colsed"),
  )

  var screen = screen_at_from(sheet, "D-101")
  shown = screen.press("{keys}{typed}\r")
  expect screen.app.found.sheet == sheet
  expect shown.contains("{label} {typed} (no match)") and shown.contains("{label} matches nothing.")
}

test "of several mistakes, the refusal names the first that's left" {
  var screen = screen_at_from(wing(), "D-101")
  rows = screen.rows_after("Sore\tBoi\t\tx")
  expect rows.has("From Sore (no match)") and rows.has("To Boi (no match)")
  expect screen.press("\r").contains("From matches nothing.")
  expect screen.rows_after("{back_tab.repeat(3)}{left}").has("From ◂ Outside ▸")
  expect screen.press("\r").contains("To matches nothing.")
  expect screen.rows_after("\t{right}").has("To ◂ Biology ▸")
  expect screen.press("\r").contains("Leakage (L/s per Pa) needs a number")
  expect screen.app.found.sheet == wing() and screen.app.revision == 0
}

test "text that fills its field has the warning on the next row" {
  var screen = screen_at_from(wing(), "D-101")
  rows = screen.rows_after("Organic Chemsitry Room 101")
  expect rows.has("From Organic Chemsitry Room 101") and rows.has("(no match)")
}

// The rest draws keys for From, and says which option the form should save.

// Each place in the order that it's listed, and its name as it's compared.
const places = [
  ("Outside", "outside"),
  ("Lab 12", "lab 12"),
  ("LAB 1", "lab 1"),
  ("E\u{301}lab", "\u{e9}lab"),
  ("1", "1"),
  ("Ward", "ward"),
]

const edits: List<Text> = [
  "Lab",
  "lab 1",
  "o",
  "1",
  "2",
  " ",
  "x",
  "\u{c9}",
  "e\u{301}",
  paste("Lab\r\n1\r\n"),
  paste("lab\n"),
  backspace,
  ctrl_h,
  clear,
]

type Move = typing(u8) | typing_twice(u8, u8) | step_left | step_right | come_back | refused_enter

// A room's Name on another screen gets the same edits, and so says what the typed text is.
data Expected { before: Size, name: Screen, starts_anew: Bool = false }

fn Expected.side(self) -> Size? {
  some(:text(typed)) = @name.app.form?.fields[0].input else panic("Name is open")
  key = typed.trim().lower_ascii().replace("\u{c9}", "\u{e9}").replace("e\u{301}", "\u{e9}")
  if key.is_empty() { return @before }
  names = places.map(((_, compared)) => compared)
  names.find(key) else names.find_where(name => name.starts_with(key))
}

fn Expected.start_from(edit self, offset: Int) {
  @before = ((@side() else @before) + offset).floor_mod(places.size)
  @name.press(clear)
}

// Each of these returns the keys to press.
fn Expected.type_edit(edit self, pick: u8) -> Text {
  keys = edits[pick % edits.size]
  is_erasing = [backspace, ctrl_h, clear].has(keys)
  if @starts_anew and not is_erasing { @start_from(0) }
  @starts_anew = false
  @name.press(keys)
  keys
}

fn Expected.make(edit self, move: Move) -> Text {
  match move {
    :typing(pick) => @type_edit(pick)
    :typing_twice(first, second) => @type_edit(first) + @type_edit(second)
    :step_left | :step_right => {
      @start_from(if move is :step_left { -1 } else { 1 })
      if move is :step_left { left } else { right }
    }
    :come_back | :refused_enter => {
      @starts_anew = true
      if move is :come_back { "\t{back_tab}" } else { "\r" }
    }
  }
}

test "a form only saves the option that it had, that I stepped to, or that my typing names" (
  moves: [Move; 12],
  last_field: u8,
) {
  set_time_limit(120s)
  var sheet = bare_rooms(places[1..].map(((name, _)) => copy name), "LAB 1", "Ward")
  var screen = screen_at_from(sheet, "D1")
  var expected = Expected { before: 2, name: Screen.new(sheet) }
  expected.name.press("r")

  // While the door has no name, every Enter is refused.
  screen.press("{back_tab}{clear}\t")
  for move in moves {
    shown = screen.press(expected.make(move))
    expect shown.contains("(no match)") == (expected.side() is none)
    if expected.side() is some(side) { expect shown.contains("From ◂ {places[side].0} ▸") }
  }

  shown = screen.press("{back_tab}New{"\t".repeat(last_field % 7)}\r")
  side = expected.side().map(at => places[at].0)
  expect shown.contains("From matches nothing.") == (side is none)
  if side is some(name) and name != "Ward" {
    sheet.doors[0] = Door { ..sheet.doors[0], name: "New", from: place(name) }
  }

  expect screen.app.found.sheet == sheet
}
