import ./samples { wing }
import ./screen { Screen, down }

test "the report on the screen follows each change, and its undoing" {
  var screen = Screen.new(wing())
  finding = "Store has no leakage path"
  expect screen.press("4").contains(finding)
  expect not screen.press("1{down.repeat(3)}x4").contains(finding)
  expect screen.press("u").contains(finding)
}
