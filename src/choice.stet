// A field's options, one of which is picked by stepping to it or by typing its name.
import unicode

// `untyped` is the option that holds while nothing is typed. `is_finished` is true after Enter or a
// move to another field, when more typing would start a new name.
pub data Choice { options: List<Text>, untyped: Size, typed: Text = "", is_finished: Bool = false }

// The option that has the typed name, or else the first that starts with it.
pub fn Choice.selected(self) -> Size? {
  spec start = unicode.name_key(@typed)
  claim if start.is_empty() {
    result == @untyped
  } else if result is some(at) {
    unicode.name_key(@options[at]).starts_with(start)
  } else {
    every option in @options { not unicode.name_key(option).starts_with(start) }
  }

  key = unicode.name_key(@typed)
  if key.is_empty() { return @untyped }
  names = @options.map(option => unicode.name_key(option))
  names.find(key) else names.find_where(name => name.starts_with(key))
}

// Forgets the typed text, but keeps any option that it picked.
fn Choice.settle(edit self) {
  @untyped = @selected() else @untyped
  @clear()
}

pub fn Choice.step(edit self, by: Int) {
  @settle()
  @untyped = (@untyped + by).floor_mod(@options.size)
}

pub fn Choice.type_text(edit self, text: Str) {
  if @is_finished { @settle() }
  @typed.add(text)
}

// A letter and its separate accent go together, as in a text field.
pub fn Choice.erase_last(edit self) {
  if unicode.graphemes(@typed).last() is some(last) { @typed.truncate(@typed.size - last.size) }
  @is_finished = false
}

pub fn Choice.clear(edit self) {
  @typed.clear()
  @is_finished = false
}
