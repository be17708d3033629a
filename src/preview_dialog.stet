// The dialog that tries another supply, and compares every door before and after.
import extra/term_ui as ui
import ./app { App }
import ./assessment { Assessment }
import ./form
import ./preview { Preview }
import ./widgets { Row, name_column, number_column, row_table }
import ./wording { amount, solved, thousandths }
import ./worksheet { Amount }

// Each key, and the L/s that it adds.
const steps = [('+', 10), ('-', -10), ('>', 1), ('<', -1)]

pub fn show(edit app: App) {
  claim app.counts_changes_since(old app)

  shown = app.preview else return
  room = app.found.sheet.rooms[shown.room]
  ui.dialog(
    "preview",
    "Preview the supply to {room.name}",
    width: :percent(96),
    height: :percent(88),
    gap: 1,
    () => {
      supply_input(edit app, shown, room.supply)
      ui.column(() => overview(app, shown))
      comparison(edit app, shown)
      widgets.key_hints("0-9 type, +/- by 10, >/< by 1, ↑↓ scroll, Enter apply, Esc discard")
      if ui.is_pressed(:escape) { app.discard_preview() }
    },
  )
}

// While nothing is typed, the supply stays as it is.
fn typed_supply(app: App, current: Amount) -> Amount {
  if app.typed_supply.is_blank() { current } else { form.read_amount("Supply", app.typed_supply) }
}

fn supply_input(edit app: App, shown: Preview, current: Amount) {
  ui.intercept_keys(event => {
    :key(:char(pressed), :plain) = event else return false
    (_, step) = steps.first_where(((key, _)) => key == pressed) else return false

    // Stepping down stops at no supply.
    app.typed_supply = thousandths(max(i128(shown.supply().units) + step * 1000, 0))
    true
  })

  var is_entered = false
  ui.row(() => {
    ui.label("New supply (L/s): ")
    is_entered = ui.text_input("supply", edit app.typed_supply, placeholder: amount(current))
  })

  has_changed = ui.has_changed("typed supply", app.typed_supply)
  supply = typed_supply(app, current) catch e { return ui.text(e.message(), style: widgets.bad) }
  if has_changed { app.try_supply(shown.room, supply) }
  if is_entered { app.apply_preview() }
}

fn overview(app: App, shown: Preview) {
  room = app.found.sheet.rooms[shown.room]
  ui.text("Supply: {amount(room.supply)} → {amount(shown.supply())} L/s")
  if app.pressures()?.at(room.place()) is some(now) {
    case = app.found.sheet.cases[app.cursor.case]
    then = solved(shown.trial.cases[app.cursor.case].at(room.place()))
    ui.text("Pressure in {case.name}: {now.signed_text()} → {then} Pa")
  }

  ui.text(shown.trial.summary(), style: widgets.outcome_style(shown.trial.value))
}

fn comparison(edit app: App, shown: Preview) {
  columns = [
    name_column("Door"),
    number_column("Least L/s now"),
    number_column("Result"),
    number_column("  Least L/s then"),
    number_column("Result"),
    number_column("Effect"),
  ]
  doors = shown.doors_by_effect(app.found.value)
  app.cursor.preview_row = row_table(
    "comparison",
    columns,
    doors.size,
    app.cursor.preview_row,
    takes_focus: false,
    row => comparison_row(app.found.value, shown, doors[row]),
  )
}

fn comparison_row(now: Assessment, shown: Preview, door: Size) -> Row {
  Row {
    cells: [
      now.sheet.doors[door].name,
      solved(now.least_flow(door)),
      now.verdicts[door].label,
      solved(shown.trial.least_flow(door)),
      shown.trial.verdicts[door].label,
      shown.effect(now, door).label,
    ],
    style: widgets.verdict_style(shown.trial.verdicts[door]),
  }
}
