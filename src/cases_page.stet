// The operating cases: which hoods are open in the selected one, and where the air goes.
import extra/term_ui as ui
import ./app { App }
import ./record_list
import ./widgets { Row, name_column, number_column }
import ./wording { amount }
import ./worksheet { Case }

pub fn show(edit app: App) {
  claim app.counts_changes_since(old app)

  ui.row(height: :fill, () => {
    case_list(edit app)
    ui.column(width: :fill, () => {
      if app.found.cases.is_empty() {
        return widgets.empty_panel(
          "No cases",
          "No door can pass without a case. Press a to add one.",
        )
      }

      hood_panel(edit app)
      door_panel(edit app)
    })
  })

  if ui.is_pressed(:char('a')) {
    app.start_adding(:case(Case { name: "", other_hoods: :closed }))
  }
}

fn case_list(edit app: App) {
  columns = [name_column("  Case")]
  ui.panel(
    "Cases",
    width: :percent(28),
    () => record_list.show(edit app, :cases, columns, case_row),
  )
}

fn case_row(app: App, at: Size) -> Row {
  fails_a_door =
    app.found.failing_doors().any(door => app.found.verdict_in(door, at) is not :passes)
  widgets.attention_row(app.found.sheet.cases[at].name, fails_a_door)
}

fn hood_panel(edit app: App) {
  columns = [name_column("Hood"), name_column("Room"), number_column("Sash"), number_column("L/s")]
  ui.panel("Hoods in this case", height: :fill, () => {
    record_list.show(edit app, :hoods_in_case, columns, hood_row)
    if not app.found.sheet.hoods.is_empty() and ui.is_pressed(:char(' ')) {
      app.toggle_hood(app.cursor.case, app.cursor.hood)
    }
  })
}

fn hood_row(app: App, at: Size) -> Row {
  hood = app.found.sheet.hoods[at]
  case = app.found.sheet.cases[app.cursor.case]
  Row {
    names: [:name(hood.name), :name(hood.room)],
    figures: [case.sash(hood).name, amount(hood.flow(case))],
  }
}

fn door_panel(edit app: App) {
  columns = widgets.crossing_columns("Door")
  ui.panel("Doors in this case", height: :fill, () => {
    record_list.show(edit app, :doors_in_case, columns, door_row)
  })
}

fn door_row(app: App, at: Size) -> Row {
  widgets.crossing_row(app.found.sheet.doors[at].name, app.found.value, at, app.cursor.case)
}
