// The dialog in which a record is entered.
import extra/term_ui as ui
import extra/tui { Style }
import ./app { App }
import ./caption
import ./form { Choice, Form }
import ./widgets

pub fn show(edit app: App) {
  claim app.counts_changes_since(old app)

  title = app.form?.title else return
  ui.dialog("form", title, width: :fixed(60), gap: 1, () => {
    if edit app.form is some(open) and fields(edit open) { app.submit_form() }
    if ui.is_pressed(:escape) { app.form = none }
    widgets.key_hints("Enter accept, Tab next field, Ctrl-U clear, Esc cancel")
  })
}

// Returns true at Enter, unless a later field still needs an entry. Then Enter moves on by one.
fn fields(edit open: Form) -> Bool {
  var entered: Size? = none
  ui.column(() => {
    for at, edit field in open.fields {
      ui.row(() => {
        ui.label(field.label, style: Style { bold: ui.has_focus("field {at}") }, width: :fixed(22))
        is_entered = match edit field.input {
          :text(typed) => ui.text_input("field {at}", edit typed)
          :choice(choice) => picker("field {at}", edit choice)
        }

        if is_entered { entered = at }
      })
    }
  })

  if not open.error.is_empty() { ui.text(open.error, style: widgets.bad) }

  current = entered else return false
  if not open.needs_entry_after(current) { return true }
  ui.focus("field {current + 1}")
  false
}

// Left and Right step through the options, and typing picks one by name. Returns true at Enter.
fn picker(name: Str, edit choice: Choice) -> Bool {
  var is_entered = false
  ui.control(name, has_focus => {
    if ui.has_changed("focus", "{has_focus}") { choice.typed.clear() }
    ui.with_size(height: :fit, (width, _) => {
      option = caption.shorten(choice.options[choice.selected], width - 4)
      ui.label("◂ {option} ▸", style: Style { reverse: has_focus }, width: :fit)
    })

    if ui.is_pressed(:left) { choice.step(-1) }
    if ui.is_pressed(:right) { choice.step(1) }
    if ui.is_pressed(:backspace) { choice.erase_char() }
    if ui.is_pressed(:char('u'), mods: :ctrl) { choice.typed.clear() }
    is_entered = ui.is_pressed(:enter)
    ui.on_event(event => {
      :key(:char(char), :plain) = event else return false
      choice.type_char(char)
      true
    })
  })

  is_entered
}
