// Runs the view with no terminal, for the tests of each page.
import extra/term_ui as ui
import ./app { App }
import ./view
import ./worksheet { Worksheet }

pub const down = "\x1b[B"
pub const right = "\x1b[C"
pub const left = "\x1b[D"
pub const home = "\x1b[H"
pub const escape = "\x1b"
pub const back_tab = "\x1b[Z"
pub const backspace = "\x7f"
pub const ctrl_h = "\x08"
pub const ctrl_c = "\x03"
pub const clear = "\x15"

// On the Rooms page, these keys add a room named Office.
pub const add_office = "rOffice\r10\r5\r"

pub fn paste(text: Str) -> Text { "\x1b[200~{text}\x1b[201~" }

pub data Screen { app: App, session: ui.Session }

pub fn Screen.new(sheet: Worksheet) -> Screen {
  Screen { app: App.new(sheet), session: ui.Session.new((80, 24)) }
}

// Returns what's on the screen after these keys, with each run of spaces made into one.
pub fn Screen.press(edit self, keys: Str) -> ignorable Text {
  @session.send_keys(keys, uses_alt: false)
  frame = @session.render((edit provider) => with ui.View = edit provider { view.show(edit @app) })
  frame.text().lines().map(line => line.words().list().join(" ")).join("\n")
}

// Goes to the Doors page, types these limits in that door's form, and presses Enter.
pub fn Screen.enter_limits(edit self, door: Size, least: Str, greatest: Str) -> ignorable Text {
  @press("3{home}{down.repeat(door)}\r{"\t".repeat(5)}{clear}{least}\t{clear}{greatest}\r")
}

// Large enough that nothing in a generated building is cut off.
pub fn Screen.large(sheet: Worksheet) -> Screen {
  Screen { app: App.new(sheet), session: ui.Session.new((120, 44)) }
}

// Returns each whole row of each panel after these keys, from the top of the screen down.
pub fn Screen.rows_after(edit self, keys: Str) -> List<Text> {
  @press(keys).replace("│", "\n").lines().map(row => copy row.trim())
}
