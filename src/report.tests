import ./model { Model, hood_total, is_open, limit_text, surplus, thousandths_text }
import ./plans { Plan, side_name }
import ./samples { building, limited_wing, wing, wing_report }
import ./worksheet { Case }

test "the example's report is as published" {
  expect text(Assessment.of(wing())) == wing_report.utf8_lossy()
}

test "every way of failing has a finding" {
  sheet = building([("A", 5, 5), ("B", 0, 1)], [("Outside", "A", 1), ("A", "B", 0)])
  expect findings(Assessment.of(sheet)) == """
    D1 (Outside → A) has no flow in: All closed, All open
    D2 (A → B) has a side with no pressure.
    B has no leakage path to outside, so its pressure is unknown.

    """
  expect text(Assessment.of(Worksheet { ..sheet, cases: [] }))
    .contains("D1 (Outside → A) has no case to be tested in.")
}

test "the findings name each case that's outside a limit, even if the door reverses in another" {
  expect findings(Assessment.of(limited_wing(2.5, 15, supply: 230))).lines()[..2] == [
    "D-101 (Corridor → Chemistry) is too low, under 2.5 Pa, in: All closed",
    "D-101 (Corridor → Chemistry) is too high, over 15 Pa, in: All open",
  ]
  expect findings(Assessment.of(limited_wing(6, 12))).lines()[..3] == [
    "D-101 (Corridor → Chemistry) reverses in: All closed",
    "D-101 (Corridor → Chemistry) is too low, under 6 Pa, in: FH-1 only",
    "D-101 (Corridor → Chemistry) is too high, over 12 Pa, in: All open",
  ]
}

test "a door that fails in all four ways has its findings in a fixed order, whatever the cases' is" {
  var sheet = limited_wing(6, 6.5)
  sheet.hoods[1].open_flow = 90
  sheet.cases.push(Case {
    name: "FH-2 only",
    other_hoods: :closed,
    hoods: Map.of_pairs([("FH-2", :open)]),
  })

  expect findings(Assessment.of(sheet)).lines() == [
    "D-101 (Corridor → Chemistry) reverses in: All closed",
    "D-101 (Corridor → Chemistry) has no flow in: FH-2 only",
    "D-101 (Corridor → Chemistry) is too low, under 6 Pa, in: FH-1 only",
    "D-101 (Corridor → Chemistry) is too high, over 6.5 Pa, in: All open",
    "Store has no leakage path to outside, so its pressure is unknown.",
  ]
}

test "a worksheet that passes has no findings" {
  expect findings(Assessment.of(building([("A", 0, 5)], [("Outside", "A", 1)]))) == "None.\n"
}

fn expected_findings(expected: Model) -> List<Text> {
  var lines = List<Text>()
  for door, planned in expected.plan.doors {
    if not planned.is_required { continue }
    subject = "D{door} ({expected.sides_text(door)})"
    var reversed = List<Text>(), still = List<Text>()
    for case, flow in expected.flows(door) {
      if flow < 0 { reversed.push("C{case}") }
      if flow == 0 { still.push("C{case}") }
    }

    if not reversed.is_empty() { lines.push("{subject} reverses in: {reversed.join(", ")}") }
    if not still.is_empty() { lines.push("{subject} has no flow in: {still.join(", ")}") }
    (least, greatest) = planned.bounds()
    for (verdict, fault, limit) in [
      ("TOO LOW", "too low, under", least),
      ("TOO HIGH", "too high, over", greatest),
    ] {
      cases = expected.cases_where(door, verdict).map(case => "C{case}")
      if limit is some(units) and not cases.is_empty() {
        lines.push("{subject} is {fault} {thousandths_text(units)} Pa, in: {cases.join(", ")}")
      }
    }

    if expected.plan.cases.is_empty() {
      lines.push("{subject} has no case to be tested in.")
    } else if expected.flows(door).is_empty() {
      lines.push("{subject} has a side with no pressure.")
    }
  }

  for side, is_vented in expected.is_vented {
    if is_vented { continue }
    lines.push("{side_name(side)} has no leakage path to outside, so its pressure is unknown.")
  }

  if lines.is_empty() { ["None."] } else { lines }
}

fn expected_doors(expected: Model) -> List<Text> {
  var lines: List<Text> = ["Doors", "Door Sides Leakage Result Least flow In case"]
  for door, planned in expected.plan.doors {
    leakage = thousandths_text(planned.leakage.units())
    var line = "D{door} {expected.sides_text(door)} {leakage} {expected.verdict(door)}"
    flows = expected.flows(door)
    if planned.is_required and flows.min() is some(least) and flows.find(least) is some(case) {
      line.add(" {expected.flow_text(least)} C{case}")
    }

    lines.push(line)
  }

  lines
}

fn expected_differences(expected: Model) -> List<Text> {
  var lines: List<Text> = [
    "Pressure differences",
    "Door Least allowed Greatest allowed Lowest Highest",
  ]
  for door, planned in expected.plan.doors {
    (least, greatest) = planned.bounds()
    (lowest, highest) = expected.spread_texts(door)
    lines.push("D{door} {limit_text(least)} {limit_text(greatest)} {lowest} {highest}")
  }

  lines
}

fn figures(units: [Int]) -> Text { units.map(each => thousandths_text(each)).join(" ") }

fn expected_hoods(plan: Plan) -> List<Text> {
  var lines: List<Text> = ["Hoods", "Hood Room Open Closed"]
  for at, hood in plan.hoods {
    flows = figures([hood.open.units(), hood.closed.units()])
    lines.push("H{at} {side_name(plan.side_of(hood))} {flows}")
  }

  lines
}

fn expected_case(expected: Model, case: Int) -> List<Text> {
  plan = expected.plan
  var open = List<Text>()
  for hood in 0..plan.hoods.size {
    if is_open(plan, hood, case) { open.push("H{hood}") }
  }

  var lines: List<Text> = [
    "Case: C{case}",
    "Open hoods: {if open.is_empty() { "none" } else { open.join(", ") }}",
    "Room Supply Exhaust Hoods Surplus Pressure",
  ]
  for side in 1..=plan.room_count {
    room = plan.rooms[side - 1]
    air = figures([
      room.supply.units(),
      room.exhaust.units(),
      hood_total(plan, side, case),
      surplus(plan, side, case),
    ])
    lines.push("{side_name(side)} {air} {expected.pressure_text(side, case)}")
  }

  lines.push("Door Sides Difference Flow Air goes to Result")
  for door in 0..plan.doors.size {
    crossing = "{expected.flow_text(expected.flow(door, case))} {expected.destination(door, case)}"
    subject = "D{door} {expected.sides_text(door)} {expected.difference_text(door, case)}"
    lines.push("{subject} {crossing} {expected.verdict_in(door, case)}")
  }

  lines
}

test "every figure and finding is the model's" (plan: Plan) {
  expected = Model.new(plan)
  var lines: List<Text> = ["LABORATORY AIRFLOW BALANCING REPORT", expected.summary(), "Findings"]
  lines += expected_findings(expected) + expected_doors(expected)
  lines += expected_differences(expected) + expected_hoods(plan)
  for case in 0..plan.cases.size { lines += expected_case(expected, case) }

  // The published report checks the layout and the introduction.
  written = text(Assessment.of(plan.sheet()))
    .replace(introduction, "")
    .lines()
    .map(line => line.words().list().join(" "))
    .filter(line => not line.is_empty() and not line.starts_with("--"))
  expect written == lines
}
