// The room-by-room form: a list of rooms, and the selected one's air, hoods and doors.
import extra/term_ui as ui
import ./app { App }
import ./caption
import ./record_list
import ./twins
import ./widgets { Row, name_column, number_column, verdict_style }
import ./wording { amount, solved, thousandths }
import ./worksheet { Door, Hood, Place, Room }

const welcome = """
  Press r to add each room, starting with a corridor.

  Then h adds a hood to the selected room, and d adds a door into it.

  Every room needs a chain of leaky doors to Outside.
  """

pub fn show(edit app: App) {
  claim app.counts_changes_since(old app)

  ui.row(height: :fill, () => {
    room_list(edit app)
    ui.column(width: :fill, () => {
      room = app.found.sheet.rooms.get(app.cursor.room)
        else return widgets.empty_panel("Getting started", welcome)
      air_panel(app, room)
      hood_panel(edit app)
      door_panel(edit app)
    })
  })

  page_keys(edit app)
}

fn page_keys(edit app: App) {
  if ui.is_pressed(:char('r')) {
    app.start_adding(:room(Room { name: "", supply: 0, exhaust: 0 }))
  }

  room = app.found.sheet.rooms.get(app.cursor.room) else return
  if ui.is_pressed(:char('p')) { app.start_preview(app.cursor.room) }
  if ui.is_pressed(:char('z')) { app.toggle_reference(app.cursor.room) }
  if ui.is_pressed(:char('h')) {
    app.start_adding(:hood(Hood { name: "", room: room.name, open_flow: 0, closed_flow: 0 }))
  }

  if ui.is_pressed(:char('d')) {
    // The first room is usually the corridor.
    from: Place = if app.cursor.room == 0 { :outside } else { app.found.sheet.rooms[0].place() }
    app.start_adding(:door(Door {
      name: "",
      from,
      to: room.place(),
      leakage: 0,
      is_required: true,
    }))
  }
}

fn room_list(edit app: App) {
  columns = [name_column("  Room"), number_column("Pa")]

  // At 80 columns, this just holds a shortened name of wide characters beside "unknown".
  ui.panel(
    "Rooms",
    width: :percent(30),
    () => record_list.show(edit app, :rooms, columns, room_row),
  )
}

fn room_row(app: App, at: Size) -> Row {
  room = app.found.sheet.rooms[at]
  widgets.attention_row(room.name, app.found.needs_attention(room), [solved(app.reading(room))])
}

fn air_panel(app: App, room: Room) {
  sheet = app.found.sheet
  ui.panel(room.name, () => {
    fixed = "Supply {amount(room.supply)} - exhaust {amount(room.exhaust)}"
    if sheet.cases.get(app.cursor.case) is some(case) {
      hoods = thousandths(sheet.hood_exhaust(room, case))
      ui.text("{fixed} - hoods {hoods} = {thousandths(sheet.surplus(room, case))} L/s")
    } else {
      ui.text("{fixed} L/s")
    }

    if app.found.sealed_rooms.has(room) {
      ui.text("No leakage path to outside, so no pressure.", style: widgets.bad)
    }

    pressure_lines(app, room)
    if twins.at_place(sheet.doors, room.place()).first() is some(pair) {
      ui.text(pair.warning(), style: widgets.doubtful)
    }
  })
}

// The list relies on these to name its baseline, even if this room has no pressure.
fn pressure_lines(app: App, room: Room) {
  baseline = app.baseline()
  if app.reading(room) is some(pressure) {
    name: Text = if baseline is :outside { "outside" } else { baseline.title() }
    widgets.caption_text(:marked("Pressure {pressure.signed_text()} Pa against", name))
  } else if baseline is :room(name) {
    widgets.caption_text(:marked("The list's pressures are against", name))
  }

  if baseline is :outside and app.reference_room() is some(sealed) {
    name = caption.shorten(sealed.name, 24)  // This keeps it to two rows at 80 columns.
    ui.text(
      "The reference, {name}, has no path to outside, so pressures are against outside.",
      style: widgets.doubtful,
    )
  }
}

fn hood_panel(edit app: App) {
  columns = [
    name_column("Hood"),
    number_column("Open L/s"),
    number_column("Closed L/s"),
    number_column("This case"),
  ]
  ui.panel(
    "Hoods",
    height: :fill,
    () => record_list.show(edit app, :hoods_of_room, columns, hood_row),
  )
}

fn hood_row(app: App, at: Size) -> Row {
  hood = app.found.sheet.hoods[at]
  sash = app.found.sheet.cases.get(app.cursor.case)?.sash(hood).name else ""
  Row {
    names: [:name(hood.name)],
    figures: [amount(hood.open_flow), amount(hood.closed_flow), sash],
  }
}

fn door_panel(edit app: App) {
  columns = [
    ui.TableColumn { title: "Door", width: :weighted(5) },
    ui.TableColumn { title: "Required way", width: :weighted(7) },
    number_column("Leak"),
    number_column("L/s in"),
    number_column("All cases"),
  ]
  ui.panel(
    "Doors",
    height: :fill,
    () => record_list.show(edit app, :doors_of_room, columns, door_row),
  )
}

// The door as it's seen from the selected room.
fn door_row(app: App, at: Size) -> Row {
  room = app.found.sheet.rooms[app.cursor.room]
  door = app.found.sheet.doors[at]
  verdict = app.found.verdicts[at]
  way = if not door.is_required { "↔" } else if door.to == room.place() { "from" } else { "to" }
  other = door.other_side(room.place()).title()
  inflow = solved(app.pressures()?.inflow(door, room.place()))
  Row {
    names: [:name(door.name), :marked(way, other)],
    figures: [amount(door.leakage), inflow, verdict.label],
    style: verdict_style(verdict),
  }
}
