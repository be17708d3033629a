// The dialog that tries another supply, and compares every door before and after.
import extra/term_ui as ui
import extra/tui
import ./amount_entry { BadAmount }
import ./app { App }
import ./assessment { Assessment }
import ./caption
import ./esc_key
import ./preview { Preview }
import ./supply_field { BadChange, SupplyField }
import ./widgets { Row, name_column, number_column, row_table }
import ./wording { amount, solved }
import ./worksheet { Amount, Place }

pub fn show(edit app: App) {
  claim app.counts_changes_since(old app)

  shown = app.preview else return
  room = app.found.sheet.rooms[shown.room]
  ui.dialog(
    "preview",
    "Preview the supply to {room.name}",
    width: :percent(96),
    height: :percent(88),
    gap: 1,
    () => {
      supply_input(edit app, shown, room.supply)
      ui.column(() => overview(app, shown))
      comparison(edit app, shown)
      ui.column(() => {
        widgets.key_hints("0-9 new supply, +/- type a change, ]/[ step by 10, >/< step by 1")
        widgets.key_hints("m middle of what works, ↑↓ scroll, Enter apply, Esc discard")
      })

      if esc_key.is_pressed() { app.discard_preview() }
    },
  )
}

fn supply_input(edit app: App, shown: Preview, current: Amount) {
  claim app.counts_changes_since(old app)

  // Enter applies the preview that's on the screen, and only if that's what the field means.
  claim if identical(old app.preview, shown) and app.found.sheet != old app.found.sheet {
    app.found.sheet == shown.trial.sheet
      and last SupplyField.read returned supply
      and supply == shown.supply()
  }

  ui.intercept_keys(event => app.supply_field.intercept(event, shown))

  var is_entered = false
  ui.row(() => {
    ui.label("New supply (L/s): ")
    is_entered = ui.text_input("supply", edit app.supply_field.text, placeholder: amount(current))
  })

  supply = app.supply_field.read(current) catch e {
    message: Text = match e {
      BadAmount(bad) => bad.message()
      BadChange(bad) => bad.message
    }

    return ui.text(message, style: widgets.bad)
  }

  if supply != shown.supply() { app.try_supply(supply) } else if is_entered { app.apply_preview() }
}

fn overview(app: App, shown: Preview) {
  room = app.found.sheet.rooms[shown.room]
  ui.text("Supply: {amount(room.supply)} → {amount(shown.supply())} L/s")
  ui.text(shown.works.text(app.found.sheet))
  if app.reading(room) is some(now) {
    change = "{now.signed_text()} → {solved(app.previewed_reading(room))} Pa"
    pressure_line(app.found.sheet.cases[app.cursor.case].name, change, app.baseline())
  }

  ui.text(shown.trial.summary(), style: widgets.outcome_style(shown.trial.value))
}

fn pressure_line(case: Str, change: Str, baseline: Place) {
  :room(reference) = baseline else return ui.text("Pressure in {case}: {change}")
  ui.with_size(height: :fit, (width, _) => {
    spare = width - tui.display_width("Pressure in : {change} against ")
    (short_case, short_reference) = caption.shorten_both(case, reference, spare)
    ui.text("Pressure in {short_case}: {change} against {short_reference}")
  })
}

fn comparison(edit app: App, shown: Preview) {
  claim app.counts_changes_since(old app)

  columns = [
    name_column("Door"),
    number_column("Result now"),
    number_column("  Result then"),
    widgets.spread_column(),
    number_column("Effect"),
  ]
  doors = shown.doors_by_effect(app.found.value)
  app.cursor.preview_row = row_table(
    "comparison",
    columns,
    doors.size,
    app.cursor.preview_row,
    takes_focus: false,
    row => comparison_row(app.found.value, shown, doors[row]),
  )
}

fn comparison_row(now: Assessment, shown: Preview, door: Size) -> Row {
  Row {
    names: [:name(now.sheet.doors[door].name)],
    figures: [
      now.verdicts[door].label,
      shown.trial.verdicts[door].label,
      widgets.spread_figure(shown.trial.spread(door)),
      shown.effect(now, door).label,
    ],
    style: widgets.verdict_style(shown.trial.verdicts[door]),
  }
}
