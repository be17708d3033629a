// The dialog in which a record is entered.
import extra/term_ui as ui
import extra/tui { Style }
import ./app { App }
import ./caption
import ./choice { Choice }
import ./esc_key
import ./form { Form }
import ./widgets

const no_match = "(no match)"

pub fn show(edit app: App) {
  claim app.counts_changes_since(old app)

  title = app.form?.title else return
  ui.dialog("form", title, width: :fixed(60), gap: 1, () => {
    if edit app.form is some(open) and fields(edit open) { app.submit_form() }
    if esc_key.is_pressed() { app.form = none }
    widgets.key_hints("Enter accept, Tab next field, Ctrl-U clear, Esc cancel")
  })
}

// Returns true at Enter, unless a later field still needs an entry. Then Enter moves on by one.
fn fields(edit open: Form) -> Bool {
  var entered: Size? = none
  ui.column(() => {
    for at, edit field in open.fields {
      ui.row(() => {
        ui.label(field.label, style: Style { bold: ui.has_focus("field {at}") }, width: :fixed(22))
        is_entered = match edit field.input {
          :text(typed) => ui.text_input("field {at}", edit typed)
          :choice(choice) => picker("field {at}", edit choice)
        }

        if is_entered { entered = at }
      })
    }
  })

  if not open.error.is_empty() { ui.text(open.error, style: widgets.bad) }

  current = entered else return false
  if not open.needs_entry_after(current) { return true }
  ui.focus("field {current + 1}")
  false
}

// Left and Right step through the options, and typing picks one by name. Returns true at Enter.
fn picker(name: Str, edit choice: Choice) -> Bool {
  var is_entered = false
  ui.control(name, has_focus => {
    ui.with_size(height: :fit, (width, _) => show_choice(choice, width, has_focus))
    is_entered = ui.is_pressed(:enter)
    if ui.has_changed("focus", "{has_focus}") or is_entered { choice.is_finished = true }
    ui.on_event(event => edit_choice(edit choice, event))
  })

  is_entered
}

fn show_choice(choice: Choice, width: Size, has_focus: Bool) {
  if choice.selected() is some(at) {
    option = caption.shorten(choice.options[at], width - 4)
    ui.label("◂ {option} ▸", style: Style { reverse: has_focus }, width: :fit)
  } else {
    typed = caption.shorten(choice.typed, width)
    gap = if tui.display_width("{typed} {no_match}") <= width { " " } else { "\n" }
    ui.text("{typed}{gap}{no_match}", style: Style { ..widgets.bad, reverse: has_focus })
  }
}

// Returns false for an event that isn't the picker's.
fn edit_choice(edit choice: Choice, event: tui.Event) -> Bool {
  match event {
    :key(:left, :plain) => choice.step(-1)
    :key(:right, :plain) => choice.step(1)
    :key(:backspace, :plain) | :key(:char('h'), :ctrl) => choice.erase_last()
    :key(:char('u'), :ctrl) => choice.clear()
    :key(:char(char), :plain) => choice.type_text("{char}")
    :paste(text) => choice.type_text(on_one_line(text))
    else => return false
  }

  true
}

// As in a text field, a paste's line breaks become spaces, and any at its end are dropped.
fn on_one_line(pasted: Str) -> Text {
  var text = pasted.replace("\r\n", "\n").replace("\r", "\n")
  while text.ends_with("\n") { _ = text.pop() }
  text.replace("\n", " ")
}
