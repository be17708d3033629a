// Shortens names to fit a column. They mostly differ at the end, so it's the middle that goes.
import unicode
import extra/tui { display_width }

const least_ending = 4

// Only the names are ever shortened, and not a mark or an arrow.
pub type Caption =
  | name(Text)
  | marked(mark: Text, name: Text)
  | sides(from: Text, arrow: Text, to: Text)

// It's wider than `width` only if that can't hold each name's first character and its ending.
pub fn Caption.fit(self, width: Int) -> Text {
  match self {
    :name(name) => shorten(name, width)
    :marked(mark, name) => "{mark} {shorten(name, width - display_width(mark) - 1)}"
    :sides(from, arrow, to) => {
      (first, second) = shorten_both(from, to, width - display_width(arrow) - 2)
      "{first} {arrow} {second}"
    }
  }
}

// Each name has half of the width, and whatever the other doesn't need.
pub fn shorten_both(first: Str, second: Str, width: Int) -> (Text, Text) {
  shown = shorten(first, max(width / 2, width - display_width(second)))
  (shown, shorten(second, width - display_width(shown)))
}

pub fn shorten(name: Str, width: Int) -> Text {
  if display_width(name) <= width { return name }

  // The characters from `start` up to `end` are left out.
  characters = unicode.graphemes(name).list()
  var start = 1, end = characters.size - least_ending
  if start >= end { return name }

  var shown = without(characters, start, end)
  loop {
    if start < characters.size - end { start += 1 } else { end -= 1 }
    longer = without(characters, start, end)
    if display_width(longer) > width { return shown }
    shown = longer
  }
}

fn without(characters: [Str], start: Int, end: Int) -> Text {
  "{characters[..start].join("")}…{characters[end..].join("")}"
}
