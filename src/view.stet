// The frame around the pages, and the keys that work on all of them.
import extra/term_ui as ui
import ./app { App }
import ./rooms_page
import ./widgets

// This runs several times for each key, so the state may only change inside a handler.
pub fn show(edit app: App) {
  ui.row(gap: 2, () => {
    case = app.found.sheet.cases.get(app.cursor.case)?.name else "none listed"
    ui.label("Case: {case}", align: :right, width: :fill)
  })

  ui.text(app.found.summary(), style: widgets.outcome_style(app.found.value))
  rooms_page.show(edit app)

  if ui.is_pressed(:char('c'), help: "next case") { app.next_case() }
  if ui.is_pressed(:char('q'), help: "quit") { ui.quit() }
  ui.key_help()
}
