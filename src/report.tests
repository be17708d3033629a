import ./samples { building, wing }

const wing_report: [u8] = embed "../examples/wing-report.txt"

test "the example's report is as published" {
  expect text(Assessment.of(wing())) == wing_report.utf8_lossy()
}

test "every way of failing has a finding" {
  sheet = building([("A", 5, 5), ("B", 0, 1)], [("Outside", "A", 1), ("A", "B", 0)])
  expect findings(Assessment.of(sheet)) == """
    D1 (Outside → A) has no flow in: All closed, All open
    D2 (A → B) has a side with no pressure.
    B has no leakage path to outside, so its pressure is unknown.

    """
  expect text(Assessment.of(Worksheet { ..sheet, cases: [] }))
    .contains("D1 (Outside → A) has no case to be tested in.")
}

test "a worksheet that passes has no findings" {
  expect findings(Assessment.of(building([("A", 0, 5)], [("Outside", "A", 1)]))) == "None.\n"
}
