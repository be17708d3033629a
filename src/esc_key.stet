// A terminal's code for a key such as an arrow starts with Esc. Keys that are pressed during a
// solve arrive together, so a real Esc and the keys behind it can be read as one such code.
import extra/term_ui as ui
import extra/tui

// A dialog uses this in place of `ui.is_pressed(:escape)`. Keys that ran into the Esc are dropped.
pub fn is_pressed() -> Bool {
  var is_seen = ui.is_pressed(:escape)
  ui.on_event(event => {
    if not hides_esc(event) { return false }
    is_seen = true
    true
  })

  is_seen
}

fn hides_esc(event: tui.Event) -> Bool {
  match event {
    // Even with Alt turned off, Esc and then `[` or `O` is read as the start of a code. If no code
    // comes of it, tui gives the two keys as one, with Alt.
    :key(:char('[' | 'O'), :alt) => true
    :unknown(bytes) => bytes.starts_with("\x1b") and not is_terminals_code(bytes)
    else => false
  }
}

// The codes that tui has no name for: the keypad's center, rare function keys, and reports.
fn is_terminals_code(bytes: [u8]) -> Bool {
  bytes.last() is some('E' | 'G' | '~') or bytes.has(';')
}
