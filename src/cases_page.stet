// The operating cases: which hoods are open in the selected one, and where the air goes.
import extra/term_ui as ui
import ./app { App }
import ./edits { Target }
import ./widgets { Row, name_column, number_column, row_table }
import ./wording { amount }
import ./worksheet { Case }

pub fn show(edit app: App) {
  claim app.counts_changes_since(old app)

  ui.row(height: :fill, () => {
    case_list(edit app)
    ui.column(width: :fill, () => {
      if app.found.cases.is_empty() {
        return widgets.empty_panel(
          "No cases",
          "No door can pass without a case. Press a to add one.",
        )
      }

      hood_panel(edit app)
      door_panel(edit app)
    })
  })

  if ui.is_pressed(:char('a')) {
    app.start_adding(:case(Case { name: "", other_hoods: :closed }))
  }
}

fn case_list(edit app: App) {
  ui.panel("Cases", width: :percent(28), () => {
    count = app.found.cases.size
    app.cursor.case =
      row_table("cases", [name_column("  Case")], count, app.cursor.case, at => case_row(app, at))
    if count > 0 {
      widgets.record_keys(edit app, Target { kind: :case, at: app.cursor.case })
    }
  })
}

fn case_row(app: App, at: Size) -> Row {
  name = app.found.sheet.cases[at].name
  is_sound = app.found.failing_doors().all(door => app.found.verdict_in(door, at) is :passes)
  if is_sound {
    Row { names: [:marked(" ", name)] }
  } else {
    Row { names: [:marked("!", name)], style: widgets.bad }
  }
}

fn hood_panel(edit app: App) {
  columns = [name_column("Hood"), name_column("Room"), number_column("Sash"), number_column("L/s")]
  count = app.found.sheet.hoods.size
  ui.panel("Hoods in this case", height: :fill, () => {
    app.cursor.hood = row_table("case hoods", columns, count, app.cursor.hood, at => {
      hood = app.found.sheet.hoods[at]
      case = app.found.sheet.cases[app.cursor.case]
      Row {
        names: [:name(hood.name), :name(hood.room)],
        figures: [case.sash(hood).name, amount(hood.flow(case))],
      }
    })

    if count > 0 and ui.is_pressed(:char(' ')) { app.toggle_hood(app.cursor.case, app.cursor.hood) }
    if count > 0 {
      widgets.record_keys(edit app, Target { kind: :hood, at: app.cursor.hood })
    }
  })
}

fn door_panel(edit app: App) {
  count = app.found.sheet.doors.size
  ui.panel("Doors in this case", height: :fill, () => {
    columns = widgets.crossing_columns("Door")
    app.cursor.door = row_table("case doors", columns, count, app.cursor.door, at => {
      widgets.crossing_row(app.found.sheet.doors[at].name, app.found.value, at, app.cursor.case)
    })

    if count > 0 {
      widgets.record_keys(edit app, Target { kind: :door, at: app.cursor.door })
    }
  })
}
