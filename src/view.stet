// The frame around the pages, and the keys that work on all of them.
import extra/term_ui as ui
import ./app { App }
import ./cases_page
import ./doors_page
import ./form_dialog
import ./preview_dialog
import ./rooms_page
import ./widgets

table Page | key: Char | title: Str {
  rooms    | '1'       | "1 Rooms"
  cases    | '2'       | "2 Cases"
  doors    | '3'       | "3 Doors"
  report   | '4'       | "4 Report"
}

// The two lines of hints. Each has to fit in 80 columns.
fn Page.hints(self) -> [Text; 2] {
  common = "Tab next list, c next case, u undo, s save report, q quit"
  match self {
    :rooms => [
      "r add room, h add hood, d add door, p preview supply, Enter edit, x remove",
      "z zero on room, {common}",
    ]
    :cases => ["a add case, Space open or close hood, Enter edit, x remove", common]
    :doors => ["↑↓ select, Enter edit, x remove", common]
    :report => ["↑↓ scroll, PgUp/PgDn page", common]
  }
}

fn report_page(lines: [Text]) {
  ui.panel(
    "Report",
    height: :fill,
    () => ui.scroll_list("report", lines.size, at => ui.text(lines[at])),
  )
}

// This runs several times for each key, so the state may only change inside a handler.
pub fn show(edit app: App) {
  claim app.counts_changes_since(old app)

  ui.intercept_keys(_ => {
    app.notice.clear()
    false
  })

  ui.row(gap: 2, () => {
    ui.tabs("pages", Page.all.map(page => page.title), edit app.cursor.page, takes_focus: false)
    case = app.found.sheet.cases.get(app.cursor.case)?.name else "none listed"
    widgets.caption_text(:marked("Case:", case), align: :right)
  })

  ui.text(app.found.summary(), style: widgets.outcome_style(app.found.value))

  for page in Page.all {
    if ui.is_pressed(:char(page.key)) { app.cursor.page = Int(page) }
  }

  page = Page.all[app.cursor.page]
  match page {
    :rooms => rooms_page.show(edit app)
    :cases => cases_page.show(edit app)
    :doors => doors_page.show(edit app)
    :report => report_page(app.report_lines().value)
  }

  if ui.is_pressed(:char('c')) { app.next_case() }
  if ui.is_pressed(:char('u')) { app.undo() }
  if ui.is_pressed(:char('q')) { ui.quit() }
  if app.save_error is some(reason) { ui.text("Not saved: {reason}", style: widgets.bad) }
  if not app.notice.is_empty() { ui.text(app.notice, style: widgets.doubtful) }
  for line in page.hints() { widgets.key_hints(line) }

  form_dialog.show(edit app)
  preview_dialog.show(edit app)
}
