// Pieces that several pages draw.
import extra/term_ui as ui
import extra/tui { Run, Style }
import ./assessment { Assessment }
import ./caption { Caption }
import ./spread { Spread }
import ./verdict { Verdict }
import ./wording { destination, solved }

pub const good = Style { color: :green }
pub const bad = Style { color: :red, bold: true }
pub const doubtful = Style { color: :yellow }
pub const muted = Style { dim: true }

pub table verdict_style(result_of_door: Verdict) -> Style {
  :passes                => good
  :reverses or :stalls   => bad
  :too_low or :too_high  => bad
  :unsolved or :untested => doubtful
  :steady or :swings     => Style {}
}

claim every result_of_door: Verdict {
  (verdict_style(result_of_door) == good) == (result_of_door is :passes)
}

pub fn outcome_style(found: Assessment) -> Style {
  claim (result == good) == (found.outcome() is :pass)

  match found.outcome() {
    :pass => good
    :failure => bad
    :incomplete => doubtful
  }
}

// Shows hints such as "x remove, q quit". Unlike `ui.key_help`, a line stays the same as the focus
// moves, and can name the widgets' own keys.
pub fn key_hints(hints: Str) {
  var runs = List<Run>()
  for hint in hints.split_text(", ") {
    (key, some(action)) = hint.cut(' ') else panic("a hint has a key and an action")
    runs.push(Run { text: key, style: Style { bold: true } })
    runs.push(Run { text: " {action}  ", style: muted })
  }

  ui.styled_text(runs)
}

pub fn name_column(title: Str) -> ui.TableColumn { ui.TableColumn { title } }

// Numbers and results get all the room that they need, and names share the rest.
pub fn number_column(title: Str) -> ui.TableColumn {
  ui.TableColumn { title, width: :fit, align: :right }
}

pub fn spread_column() -> ui.TableColumn { number_column("Low Pa High Pa") }

// Long numbers go one above the other, so that they leave the names their room.
pub fn spread_figure(spread: Spread?) -> Text {
  (low, high) = (solved(spread?.lowest), solved(spread?.highest))
  width = "High Pa".size
  if max(low.size, high.size) <= width {
    "{low} {high.pad_start(width)}"
  } else {
    "{low} to\n{high}"
  }
}

// If there's no room even for its shortest form, it wraps, so that the name's end is still seen.
pub fn caption_text(content: Caption, style: Style = Style {}, align: ui.Align = :left) {
  ui.with_size(height: :fit, (width, _) => ui.text(content.fit(width), style, align))
}

// The columns of names come first, and then those of numbers and results.
pub data Row { names: List<Caption>, figures: List<Text> = [], style: Style = Style {} }

// A row that's red and marked "!" if its record needs attention.
pub fn attention_row(name: Str, needs_attention: Bool, take figures: List<Text> = []) -> Row {
  (mark, style) = if needs_attention { ("!", bad) } else { (" ", Style {}) }
  Row { names: [:marked(mark, name)], figures, style }
}

// Returns the selected row.
pub fn row_table(
  name: Str,
  columns: [ui.TableColumn],
  count: Size,
  selected: Size,
  takes_focus: Bool = true,
  row_at: fn(Size) -> Row,
) -> Size {
  // A row can be slow to work out, so its cells share it.
  var rows = Map<Size, Row>()
  ui.table_list(name, columns, count, selected, takes_focus: takes_focus, (at, column) => {
    row = rows.get_or_insert_by(at, () => row_at(at))
    if row.names.get(column) is some(content) { return caption_text(content, row.style) }
    ui.column(
      () => for line in row.figures[column - row.names.size].lines() {
        ui.label(line, style: row.style, align: columns[column].align)
      }
    )
  })
}

pub fn crossing_columns(first_title: Str) -> [ui.TableColumn; 5] {
  [
    name_column(first_title),
    name_column("Air goes to"),
    number_column("L/s"),
    number_column("Pa"),
    number_column("Result"),
  ]
}

// How air crosses one door in one case.
pub fn crossing_row(title: Str, found: Assessment, door: Size, case: Size) -> Row {
  flow = found.cases[case].flow(found.sheet.doors[door])
  difference = found.cases[case].difference(found.sheet.doors[door])
  in_case = found.verdict_in(door, case)
  Row {
    names: [:name(title), :name(destination(found.sheet.doors[door], flow))],
    figures: [solved(flow), solved(difference), in_case.label_in_case],
    style: verdict_style(in_case),
  }
}

pub fn empty_panel(title: Str, advice: Str) {
  ui.panel(title, height: :fill, padding: (1, 1), () => ui.text(advice))
}
