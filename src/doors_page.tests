import ./samples { wing }
import ./screen { Screen, down }

test "each door is listed once, and the selected one in every case" {
  var screen = Screen.new(wing())
  shown = screen.press("3{down}")
  expect shown.count("D-101 Corridor → Chemistry 20 -30.00 REVERSED") == 1
  expect shown.count("D-102 Corridor → Biology 12.5 +60.00 pass") == 1
  expect shown.contains("All closed Corridor -30.00 REVERSED")
  expect shown.contains("All open Chemistry +250.00 ok")
}

test "the last door in the list can be removed, and so can the only one" {
  var screen = Screen.new(wing())
  shown = screen.press("3{down}{down}x")
  expect shown.contains("Removed door D-102.") and shown.contains("D-101 in each case")
  expect screen.press("xx").contains("No doors")
}
