// The pages' lists of records. In each, Enter edits the selected record and x removes it.
import extra/term_ui as ui
import ./app { App, Cursor }
import ./edits { Target }
import ./widgets { Row, row_table }
import ./worksheet { Kind }

pub table RecordList | kind: Kind {
  rooms              | :room
  hoods_of_room      | :hood
  doors_of_room      | :door
  cases              | :case
  hoods_in_case      | :hood
  doors_in_case      | :door
  all_doors          | :door
}

// Each row's position among the worksheet's records of its kind.
fn positions_in(app: App, list: RecordList) -> List<Size> {
  sheet = app.found.sheet
  match list {
    :rooms => all_positions(sheet.rooms)
    :hoods_of_room => {
      room = sheet.rooms[app.cursor.room]
      positions_where(sheet.hoods, hood => hood.room == room.name)
    }
    :doors_of_room => {
      place = sheet.rooms[app.cursor.room].place()
      positions_where(sheet.doors, door => door.touches(place))
    }
    :cases => all_positions(sheet.cases)
    :hoods_in_case => all_positions(sheet.hoods)
    :doors_in_case | :all_doors => all_positions(sheet.doors)
  }
}

fn selected_row(cursor: Cursor, list: RecordList) -> edit Size {
  match list {
    :rooms => cursor.room
    :hoods_of_room => cursor.room_hood
    :doors_of_room => cursor.room_door
    :cases => cursor.case
    :hoods_in_case => cursor.hood
    :doors_in_case | :all_doors => cursor.door
  }
}

// Call it inside the list's own panel, so that its keys only work while it has the focus. `row_at`
// gets a record's position in the worksheet.
pub fn show(
  edit app: App,
  list: RecordList,
  columns: [ui.TableColumn],
  row_at: fn(App, Size) -> Row,
) {
  claim app.counts_changes_since(old app)

  positions = positions_in(app, list)
  before = selected_row(app.cursor, list)
  selected =
    row_table(list.name, columns, positions.size, before, row => row_at(app, positions[row]))

  // This comes before the keys, since removing the last case moves the cursor too.
  selected_row(edit app.cursor, list) = selected

  at = positions.get(selected) else return
  target = Target { kind: list.kind, at }
  if ui.is_pressed(:enter) { app.start_revising(target) }
  if ui.is_pressed(:char('x')) { app.remove(target) }
}

fn all_positions<T>(items: [T]) -> List<Size> { List.filled_by(items.size, at => at) }

fn positions_where<T>(items: [T], is_wanted: fn(T) -> Bool) -> List<Size> {
  var positions = List<Size>()
  for at, item in items {
    if is_wanted(item) { positions.push(at) }
  }

  positions
}
