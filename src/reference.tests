// Follows the reference through any changes, beside a model in which each room has a number that
// never changes. That's its supply too, and so its pressure once it has its door to outside.
import ./plans { Plan, Steps }
import ./samples { building }
import ./screen { Screen, clear, down, escape, home }

// With so few names, a room often takes one that another had.
const names: List<Text> = ["A", "B", "C", "D", "E"]

type Pick = Int where 0 <= it <= 4
type Action = zero | add | rename | join | remove | undo
data Move { action: Action, room: Pick, name: Pick }

data NumberedRoom { number: Int, name: Text, is_vented: Bool }

data Site { rooms: List<NumberedRoom>, past: List<List<NumberedRoom>> = [], reference: Int? = none }

// Makes the move, and returns the keys for it. `fresh` is a number that no room has had.
fn Site.play(edit self, move: Move, fresh: Int) -> Text {
  if @rooms.is_empty() and move.action is not :add | :undo { return "z" }
  (at, name) = (min(move.room, @rooms.size - 1), names[move.name])
  is_free = not @rooms.any(room => room.name == name)
  before = copy @rooms
  keys: Text = match move.action {
    :zero => {
      @reference = if @reference == @rooms[at].number { none } else { @rooms[at].number }
      "z"
    }
    :add => {
      if is_free {
        @rooms.push(NumberedRoom { number: fresh, name, is_vented: false })
      }

      "r{name}\r{fresh}\r0\r"
    }
    :rename => {
      if is_free { @rooms[at].name = name }
      "\r{clear}{name}\r"
    }
    :join => {
      if replace(edit @rooms[at].is_vented, true) { return "" }
      "dD{fresh}\tOutside\t\t\t1\r"
    }
    :remove => {
      _ = @rooms.remove(at)
      "x"
    }
    :undo => {
      if @past.pop() is some(earlier) { @rooms = earlier }
      "u"
    }
  }

  if move.action is not :undo and @rooms != before { @past.push(before) }
  if not @rooms.any(room => room.number == @reference) { @reference = none }
  "{home}{down.repeat(move.room)}{keys}"
}

fn Site.expect_shown(self, rows: [Text]) {
  baseline = @rooms.first_where(room => room.number == @reference and room.is_vented)
  for room in @rooms {
    pascals = room.number - (baseline?.number else 0)
    sign = if pascals > 0 { "+" } else { "" }
    reading: Text = if room.is_vented { "{sign}{pascals}.00" } else { "unknown" }
    expect rows.any(row => row.trim_prefix("! ") == "{room.name} {reading}")
  }

  named = rows.filter_map(row => row.cut_text("against ").1?.trim_suffix("."))
  expect named.all(name => name == (baseline?.name else "outside"))
  expect baseline is none or not named.is_empty()
}

test "after any changes, the list is against the reference, and the page names it" (
  first: Pick,
  moves: [Move; 10],
) {
  set_time_limit(120s)
  var screen = Screen.new(
    building(
      [("A", 1, 0), ("B", 2, 0), ("C", 3, 0)],
      [("A", "Outside", 1), ("B", "Outside", 1), ("C", "Outside", 1)],
    )
  )

  var site = Site {
    rooms: List.filled_by(3, at => NumberedRoom {
      number: at + 1,
      name: names[at],
      is_vented: true,
    }),
  }

  screen.press(site.play(Move { action: :zero, room: first, name: 0 }, 4))
  for at, move in moves {
    screen.press(site.play(move, 4 + at))

    // Esc closes a form whose name was taken.
    site.expect_shown(screen.rows_after(escape))
  }
}

test "a reference changes no entry, and nothing on the other pages" (plan: Plan, steps: Steps) {
  var plain = Screen.large(plan.sheet()), zeroed = Screen.large(plan.sheet())
  zeroed.press("{down.repeat(steps)}z")
  for page in ["2", "3", "4"] { expect zeroed.press(page) == plain.press(page) }
  expect zeroed.app.report_lines().value == plain.app.report_lines().value
  expect zeroed.app.found.sheet == plan.sheet() and zeroed.app.revision == 0
}
