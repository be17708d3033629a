import unicode
import ./samples { building }
import ./screen { Screen, down, escape }
import ./worksheet { Amount, Hood, Thousandths }

// Plain letters, wide ones, and ones with a separate accent.
table Script | start: Str | filler: Str | ending: Str {
  plain      | "A"        | "b"         | "xyz"
  wide       | "実"       | "験"        | "室一〇"
  accented   | "E\u{301}" | "o\u{308}"  | "a\u{301}e\u{300}u\u{308}"
}

type Length = Int where 0 <= it <= 60
data LongName { script: Script, length: Length }

// `last` sets it apart from the other names.
fn LongName.text(self, last: Str) -> Text {
  "{@script.start}{@script.filler.repeat(@length)}{@script.ending}{last}"
}

// Puts back each name that's shown by its start, an ellipsis and at least its last four characters.
fn restored(row: Str, names: [Text]) -> Text {
  words = row.words().map(word => {
    (start, some(end)) = word.cut_text("…") else return copy word
    if start.is_empty() or unicode.grapheme_count(end) < 4 { return copy word }
    copy names.first_where(name => name.starts_with(start) and name.ends_with(end)) else word
  })

  words.join(" ")
}

// The room list's names with nothing between them, since one may go on in the next row.
fn listed_rooms(shown: Str) -> Text {
  var names = ""
  for line in shown.lines()[4..] {
    for char in (line.split_text("│").get(1) else "").chars {
      if char is not ' ' | '!' | '+' | '.' | '0'..='9' { names.push_char(char) }
    }
  }

  names
}

test "wherever a name is listed, its start and its last four characters are shown" (
  long: [LongName; 5],
  extra_columns: Length,
  is_tight: Bool,
) {
  set_time_limit(120s)
  names = List.filled_by(5, at => long[at].text(["甲", "乙", "丙", "丁", "戊"][at]))
  [hall, lab, hood, door, case] = names else panic("there are five names")

  // Tight doors give high pressures, which leave less room for names.
  leakage: Amount = if is_tight { 0.001 } else { 50 }
  var sheet =
    building([(hall, 9000, 0), (lab, 0, 10)], [(hall, lab, leakage), (hall, "Outside", leakage)])
  sheet.hoods.push(Hood { name: hood, room: lab, open_flow: 9, closed_flow: 1 })
  sheet.doors[0].name = door
  sheet.cases[0].name = case

  // The keys for each page or dialog, and how some of its rows should start.
  views: List<(Text, List<Text>)> = [
    ("", ["{door} to {lab} "]),
    (down, ["{hood} 9 ", "{door} from {hall} "]),
    ("p", ["{door} pass pass +"]),
    ("2", [case, "{hood} {lab} closed", "{door} {lab} +"]),
    ("3", ["{door} {hall} → {lab} ", "D2 {hall} → Outside ", "{case} {lab} +"]),
    ("\r", ["From ◂ {hall} ▸", "To ◂ {lab} ▸"]),
  ]

  var screen = Screen.new(sheet)
  screen.session.resize((80 + extra_columns, 24))
  rooms = screen.press("")
  expect restored(listed_rooms(rooms).replace("甲", "甲 "), names) == "{hall} {lab}"
  for room in [hall, lab] {
    expect is_tight or restored(rooms, names).contains(" {room} +")
  }

  for (keys, starts) in views {
    rows = screen.rows_after(keys).map(row => restored(row, names))
    for start in starts { expect rows.any(row => row.starts_with(start)) }
    expect rows[0].ends_with("Case: {case}")
    screen.press(escape)
  }
}

test "wide characters that just fill their column stay on one row" {
  var screen = Screen.new(building([("分析化学実験室一〇三", 0, 0)], []))
  expect screen.press("").contains("! 分…室一〇三 unknown")
}

// Has the lab selected, and `exhaust` thousand Pa below the hall, which is the reference.
fn zeroed_on_hall(hall: Str, case: Str, exhaust: Amount) -> Screen {
  var sheet =
    building([(hall, 0, 0), ("Lab", 0, exhaust)], [(hall, "Lab", 0.001), ("Outside", hall, 1)])
  sheet.cases[0].name = case
  var screen = Screen.new(sheet)
  screen.press("z{down}")
  screen
}

test "a reference's long name is shortened to fit its line, as is the case's beside it" (
  long: [LongName; 2],
) {
  names = [long[0].text("甲"), long[1].text("乙")]
  [hall, case] = names
  var screen = zeroed_on_hall(hall, case, 0.004)
  for (keys, line) in [
    ("", "Pressure -4.00 Pa against {hall}"),
    ("p", "Pressure in {case} -4.00 → -4.00 Pa against {hall}"),
  ] {
    expect screen.rows_after(keys).any(row => restored(row.replace(":", ""), names) == line)
  }
}

test "names that would fill the screen hide none of the longest numbers" {
  name = LongName { script: each(Script.all), length: 60 }.text("甲").repeat(30)
  var screen = zeroed_on_hall(name, name, Thousandths.units(Int.max_value()))
  reading = "-9223372036854775807.00"
  expect screen.press("").contains("Pressure {reading} Pa against ")
  (_, some(preview)) = screen.press("p").cut_text("Pressure in ") else panic("there's a preview")
  expect preview.count(" {reading} ") == 2 and preview.contains(" against ")
}
