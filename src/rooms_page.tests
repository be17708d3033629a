import ./samples { wing }
import ./screen { Screen, down }

test "a door shows on both of its sides, as one's loss and the other's gain" {
  var screen = Screen.new(wing())
  expect screen.press("").contains("D-101 to Chemistry 20 +30.00 REVERSED")
  expect screen.press(down).contains("D-101 from Corridor 20 -30.00 REVERSED")
}

test "another case has other flows, but the door still fails" {
  var screen = Screen.new(wing())
  shown = screen.press("{down}cc")
  expect shown.contains("Case: FH-1 only")
  expect shown.contains("Supply 300 - exhaust 150 - hoods 260 = -110 L/s")
  expect shown.contains("Pressure -0.90 Pa")
  expect shown.contains("FH-1 200 60 open") and shown.contains("FH-2 200 60 closed")
  expect shown.contains("D-101 from Corridor 20 +110.00 REVERSED")
}

test "a room with no path is reported, and has no pressure" {
  var screen = Screen.new(wing())
  shown = screen.press(down.repeat(3))
  expect shown.contains("! Store unknown") and shown.contains("No leakage path to outside")
  expect not shown.contains("Pressure")
}
