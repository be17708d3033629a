// The room-by-room form: a list of rooms, and the selected one's air, hoods and doors.
import extra/term_ui as ui
import ./app { App }
import ./widgets { Row, name_column, number_column, positions_where, row_table, verdict_style }
import ./wording { amount, solved, thousandths }
import ./worksheet { Room }

pub fn show(edit app: App) {
  ui.row(height: :fill, () => {
    room_list(edit app)
    ui.column(width: :fill, () => {
      room = app.found.sheet.rooms.get(app.cursor.room) else return welcome()
      air_panel(app, room)
      hood_panel(edit app, room)
      door_panel(edit app, room)
    })
  })
}

fn welcome() {
  ui.panel("Getting started", height: :fill, gap: 1, padding: (1, 1), () => {
    ui.text(
      "Press r to add each room, starting with a corridor. Then h adds a hood to the selected room, and d adds a door into it."
    )
    ui.text("Every room needs a chain of leaky doors to Outside.")
  })
}

fn room_list(edit app: App) {
  ui.panel("Rooms", width: :percent(28), () => {
    columns = [name_column("  Room"), number_column("Pa")]
    count = app.found.sheet.rooms.size
    app.cursor.room = row_table("rooms", columns, count, app.cursor.room, at => room_row(app, at))
  })
}

fn room_row(app: App, at: Size) -> Row {
  room = app.found.sheet.rooms[at]
  pressure = solved(app.pressures()?.at(room.place()))
  if not app.found.needs_attention(room) { return Row { cells: ["  {room.name}", pressure] } }
  Row { cells: ["! {room.name}", pressure], style: widgets.bad }
}

fn air_panel(app: App, room: Room) {
  sheet = app.found.sheet
  ui.panel(room.name, () => {
    fixed = "Supply {amount(room.supply)} - exhaust {amount(room.exhaust)}"
    if sheet.cases.get(app.cursor.case) is some(case) {
      hoods = thousandths(sheet.hood_exhaust(room, case))
      ui.text("{fixed} - hoods {hoods} = {thousandths(sheet.surplus(room, case))} L/s")
    } else {
      ui.text("{fixed} L/s")
    }

    if app.found.sealed_rooms.has(room) {
      ui.text("No leakage path to outside, so no pressure.", style: widgets.bad)
    } else if app.pressures()?.at(room.place()) is some(pressure) {
      ui.text("Pressure {pressure.signed_text()} Pa against outside")
    }
  })
}

fn hood_panel(edit app: App, room: Room) {
  hoods = positions_where(app.found.sheet.hoods, hood => hood.room == room.name)
  columns = [
    name_column("Hood"),
    number_column("Open L/s"),
    number_column("Closed L/s"),
    number_column("This case"),
  ]
  ui.panel("Hoods", height: :fill, () => {
    app.cursor.room_hood = row_table("hoods", columns, hoods.size, app.cursor.room_hood, row => {
      hood = app.found.sheet.hoods[hoods[row]]
      sash = app.found.sheet.cases.get(app.cursor.case)?.sash(hood).name else ""
      Row { cells: [hood.name, amount(hood.open_flow), amount(hood.closed_flow), sash] }
    })
  })
}

fn door_panel(edit app: App, room: Room) {
  doors = positions_where(app.found.sheet.doors, door => door.touches(room.place()))
  columns = [
    ui.TableColumn { title: "Door", width: :weighted(2) },
    ui.TableColumn { title: "Required way", width: :weighted(3) },
    number_column("Leak"),
    number_column("L/s in"),
    number_column("All cases"),
  ]
  ui.panel("Doors", height: :fill, () => {
    app.cursor.room_door = row_table("doors", columns, doors.size, app.cursor.room_door, row => {
      door_row(app, room, doors[row])
    })
  })
}

// The door as it's seen from this room.
fn door_row(app: App, room: Room, at: Size) -> Row {
  door = app.found.sheet.doors[at]
  verdict = app.found.verdicts[at]
  way = if not door.is_required { "↔" } else if door.to == room.place() { "from" } else { "to" }
  other = door.other_side(room.place()).title()
  inflow = solved(app.pressures()?.inflow(door, room.place()))
  Row {
    cells: [door.name, "{way} {other}", amount(door.leakage), inflow, verdict.label],
    style: verdict_style(verdict),
  }
}
