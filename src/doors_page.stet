// Every door's verdict, and the selected door's limits, and its flow and difference in each case.
import extra/term_ui as ui
import ./app { App }
import ./record_list
import ./widgets { Row, name_column, number_column, row_table, verdict_style }
import ./wording { amount, arrow, limit, solved }

pub fn show(edit app: App) {
  claim app.counts_changes_since(old app)

  if app.found.sheet.doors.is_empty() {
    return widgets.empty_panel("No doors", "Press 1 for the rooms, and then d to add a door.")
  }

  columns = [
    name_column("Door"),
    ui.TableColumn { title: "Required way", width: :weighted(2) },
    number_column("Leak"),
    number_column("Least L/s"),
    widgets.spread_column(),
    number_column("Result"),
  ]
  ui.panel("Doors over all cases", height: :weighted(3), () => {
    record_list.show(edit app, :all_doors, columns, door_row)
  })

  case_panel(edit app)
}

fn door_row(app: App, at: Size) -> Row {
  found = app.found.value
  door = found.sheet.doors[at]
  verdict = found.verdicts[at]
  least = solved(found.least_flow(at))
  Row {
    names: [:name(door.name), :sides(door.from.title(), arrow(door), door.to.title())],
    figures: [amount(door.leakage), least, widgets.spread_figure(found.spread(at)), verdict.label],
    style: verdict_style(verdict),
  }
}

fn case_panel(edit app: App) {
  // If the last door was just removed, the cursor is past the end until the next pass.
  door = app.found.sheet.doors.get(app.cursor.door) else return
  columns = widgets.crossing_columns("Case")
  count = app.found.cases.size
  ui.panel("{door.name} in each case", height: :weighted(2), () => {
    ui.text("Limits in Pa: least {limit(door.least_pa)}, greatest {limit(door.greatest_pa)}")
    app.cursor.case = row_table("door cases", columns, count, app.cursor.case, at => {
      widgets.crossing_row(app.found.sheet.cases[at].name, app.found.value, app.cursor.door, at)
    })
  })
}
