// The balancing report, as plain text. It has every input, so that a reader can redo the sums.
import unicode { format_table }
import ./assessment { Assessment }
import ./verdict { Verdict, weakest_case }
import ./wording { amount, destination, limit, required_way, solved, thousandths }
import ./worksheet { Door, Worksheet }

pub const heading = "LABORATORY AIRFLOW BALANCING REPORT"

const introduction = """
  Flows are in L/s, pressures in Pa above outside, and leakage in L/s per Pa.
  A door's flow is its leakage times the pressure difference across it, and is
  positive from its first side to its second. Air must cross a door marked →
  that way in every case. One marked ↔ has no required way.
  A door's difference is its first side's pressure less its second's. It must
  be within the door's least and greatest in every case, before any rounding.

  """

fn section(title: Str, body: Str) -> Text {
  "\n{title}\n{"-".repeat(unicode.display_width(title))}\n{body}"
}

fn names_of_cases(found: Assessment, door: Size, wanted: Verdict) -> List<Text> {
  var names = List<Text>()
  for at, case in found.sheet.cases {
    if found.verdict_in(door, at) == wanted { names.push(case.name) }
  }

  names
}

// Each way that a door can fail in one case, and the words for it, in the order of the findings.
fn faults_in_a_case(door: Door) -> List<(Verdict, Text)> {
  [
    (:reverses, "reverses"),
    (:stalls, "has no flow"),
    (:too_low, "is too low, under {limit(door.least_pa)} Pa,"),
    (:too_high, "is too high, over {limit(door.greatest_pa)} Pa,"),
  ]
}

fn findings(found: Assessment) -> Text {
  var text = ""
  for at in found.failing_doors() {
    door = found.sheet.doors[at]
    subject = "{door.name} ({required_way(door)})"
    for (fault, words) in faults_in_a_case(door) {
      cases = names_of_cases(found, at, fault)
      if not cases.is_empty() { text.add("{subject} {words} in: {cases.join(", ")}\n") }
    }

    if found.verdicts[at] is :unsolved { text.add("{subject} has a side with no pressure.\n") }
    if found.verdicts[at] is :untested { text.add("{subject} has no case to be tested in.\n") }
  }

  for room in found.sealed_rooms {
    text.add("{room.name} has no leakage path to outside, so its pressure is unknown.\n")
  }

  if text.is_empty() { "None.\n" } else { text }
}

fn door_table(found: Assessment) -> Text {
  var rows: List<List<Text>> = [["Door", "Sides", "Leakage", "Result", "Least flow", "In case"]]
  for at, door in found.sheet.doors {
    var row: List<Text> = [
      door.name,
      required_way(door),
      amount(door.leakage),
      found.verdicts[at].label,
    ]
    if door.is_required and weakest_case(door, found.cases) is some(case) {
      row.push(solved(found.cases[case].flow(door)))
      row.push(found.sheet.cases[case].name)
    }

    rows.push(row)
  }

  format_table(rows, [:left, :left, :right, :left, :right])
}

fn difference_table(found: Assessment) -> Text {
  var rows: List<List<Text>> = [["Door", "Least allowed", "Greatest allowed", "Lowest", "Highest"]]
  for at, door in found.sheet.doors {
    spread = found.spread(at)
    rows.push([
      door.name,
      limit(door.least_pa),
      limit(door.greatest_pa),
      solved(spread?.lowest),
      solved(spread?.highest),
    ])
  }

  format_table(rows, [:left, :right, :right, :right, :right])
}

fn hood_table(sheet: Worksheet) -> Text {
  var rows: List<List<Text>> = [["Hood", "Room", "Open", "Closed"]]
  for hood in sheet.hoods {
    rows.push([hood.name, hood.room, amount(hood.open_flow), amount(hood.closed_flow)])
  }

  format_table(rows, [:left, :left, :right, :right])
}

fn case_tables(found: Assessment, at: Size) -> Text {
  sheet = found.sheet
  case = sheet.cases[at]
  open_hoods = sheet.hoods.filter(hood => case.sash(hood) is :open).map(hood => hood.name)

  var rooms: List<List<Text>> = [["Room", "Supply", "Exhaust", "Hoods", "Surplus", "Pressure"]]
  for room in sheet.rooms {
    rooms.push([
      room.name,
      amount(room.supply),
      amount(room.exhaust),
      thousandths(sheet.hood_exhaust(room, case)),
      thousandths(sheet.surplus(room, case)),
      solved(found.cases[at].at(room.place())),
    ])
  }

  var doors: List<List<Text>> = [["Door", "Sides", "Difference", "Flow", "Air goes to", "Result"]]
  for number, door in sheet.doors {
    flow = found.cases[at].flow(door)
    doors.push([
      door.name,
      required_way(door),
      solved(found.cases[at].difference(door)),
      solved(flow),
      destination(door, flow),
      found.verdict_in(number, at).label_in_case,
    ])
  }

  parts: List<Text> = [
    "Open hoods: {if open_hoods.is_empty() { "none" } else { open_hoods.join(", ") }}\n",
    format_table(rooms, [:left, :right, :right, :right, :right, :right]),
    format_table(doors, [:left, :left, :right, :right]),
  ]
  parts.join("\n")
}

pub fn text(found: Assessment) -> Text {
  var report = "{heading}\n\n{found.summary()}\n\n{introduction}"
  report.add(section("Findings", findings(found)))
  report.add(section("Doors", door_table(found)))
  report.add(section("Pressure differences", difference_table(found)))
  report.add(section("Hoods", hood_table(found.sheet)))
  for at, case in found.sheet.cases {
    report.add(section("Case: {case.name}", case_tables(found, at)))
  }

  report
}
