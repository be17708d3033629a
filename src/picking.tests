// Draws keys for a field that has options, and says which option the form should save.
import ./samples { building, place }
import ./screen { Screen, back_tab, backspace, clear, ctrl_h, left, paste, right }
import ./worksheet { Door, Room }

// Each place in the order that it's listed, and its name as it's compared.
const places = [
  ("Outside", "outside"),
  ("Lab 12", "lab 12"),
  ("LAB 1", "lab 1"),
  ("E\u{301}lab", "\u{e9}lab"),
  ("1", "1"),
  ("Ward", "ward"),
]

const edits: List<Text> = [
  "Lab",
  "lab 1",
  "o",
  "1",
  "2",
  " ",
  "x",
  "\u{c9}",
  "e\u{301}",
  paste("Lab\r\n1\r\n"),
  paste("lab\n"),
  backspace,
  ctrl_h,
  clear,
]

type Move = typing(u8) | typing_twice(u8, u8) | step_left | step_right | come_back | refused_enter

// A room's Name on another screen gets the same edits, and so says what the typed text is.
data Expected { before: Size, name: Screen, starts_anew: Bool = false }

fn Expected.side(self) -> Size? {
  some(:text(typed)) = @name.app.form?.fields[0].input else panic("Name is open")
  key = typed.trim().lower_ascii().replace("\u{c9}", "\u{e9}").replace("e\u{301}", "\u{e9}")
  if key.is_empty() { return @before }
  names = places.map(((_, compared)) => compared)
  names.find(key) else names.find_where(name => name.starts_with(key))
}

fn Expected.start_from(edit self, offset: Int) {
  @before = ((@side() else @before) + offset).floor_mod(places.size)
  @name.press(clear)
}

// Each of these returns the keys to press.
fn Expected.type_edit(edit self, pick: u8) -> Text {
  keys = edits[pick % edits.size]
  is_erasing = [backspace, ctrl_h, clear].has(keys)
  if @starts_anew and not is_erasing { @start_from(0) }
  @starts_anew = false
  @name.press(keys)
  keys
}

fn Expected.make(edit self, move: Move) -> Text {
  match move {
    :typing(pick) => @type_edit(pick)
    :typing_twice(first, second) => @type_edit(first) + @type_edit(second)
    :step_left | :step_right => {
      @start_from(if move is :step_left { -1 } else { 1 })
      if move is :step_left { left } else { right }
    }
    :come_back | :refused_enter => {
      @starts_anew = true
      if move is :come_back { "\t{back_tab}" } else { "\r" }
    }
  }
}

test "a form only saves the option that it had, that I stepped to, or that my typing names" (
  moves: [Move; 12],
  last_field: u8,
) {
  set_time_limit(120s)
  var sheet = building([], [("LAB 1", "Ward", 1)])
  sheet.rooms = places[1..].map(((name, _)) => Room { name, supply: 0, exhaust: 0 })
  var screen = Screen.new(sheet), expected = Expected { before: 2, name: Screen.new(sheet) }
  expected.name.press("r")

  // While the door has no name, every Enter is refused.
  screen.press("3\r{clear}\t")
  for move in moves {
    shown = screen.press(expected.make(move))
    expect shown.contains("(no match)") == (expected.side() is none)
    if expected.side() is some(side) { expect shown.contains("From ◂ {places[side].0} ▸") }
  }

  shown = screen.press("{back_tab}New{"\t".repeat(last_field % 7)}\r")
  side = expected.side().map(at => places[at].0)
  expect shown.contains("From matches nothing.") == (side is none)
  if side is some(name) and name != "Ward" {
    sheet.doors[0] = Door { ..sheet.doors[0], name: "New", from: place(name) }
  }

  expect screen.app.found.sheet == sheet
}
