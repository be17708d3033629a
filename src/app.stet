// The state of the interface, and what the user can do to it.
import ./assessment { Assessment }
import ./pressures { Pressures }
import ./worksheet { Worksheet }

// The selected row of each list.
pub data Cursor { room: Size = 0, room_hood: Size = 0, room_door: Size = 0, case: Size = 0 }

// The state is copied at every key, so its large parts are Frozen.
pub type App { pub readonly found: Frozen<Assessment>, pub cursor: Cursor = Cursor {} }

pub fn App.new(take sheet: Worksheet) -> App { App { found: Frozen.of(Assessment.of(sheet)) } }

// The pressures in the selected case, or none if there are no cases.
pub fn App.pressures(self) -> read Pressures? { @found.cases.get(@cursor.case) }

pub fn App.next_case(edit self) {
  if not @found.cases.is_empty() { @cursor.case = (@cursor.case + 1) % @found.cases.size }
}
