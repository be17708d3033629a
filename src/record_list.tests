import ./samples { wing }
import ./screen { Screen, down }

test "x removes the selected record, and u brings it back" {
  var screen = Screen.new(wing())
  expect screen.press("{down}{down}\tx").contains("Removed hood FH-3.")
  expect screen.press("\tx").contains("Removed door D-102.")
  expect screen.press("\tx").contains("Removed room Biology, with its hoods and doors.")
  screen.press("uuu")
  expect screen.app.found.sheet == wing()
  expect screen.press("u").contains("nothing to undo")
  expect not screen.press(down).contains("nothing to undo")
}

test "every list can be emptied from its end, and filled again by undoing" {
  (keys, rows) =
    each(("1", 4), ("1{down}\t", 2), ("1\t\t", 3), ("2", 3), ("2\t", 3), ("2\t\t", 3), ("3", 3))

  var screen = Screen.new(wing())
  screen.press("{keys}{down.repeat(rows)}")
  for _ in 0..rows { expect screen.press("x").contains("Removed") }
  expect not screen.press("x").contains("Removed")
  screen.press("u".repeat(rows))
  expect screen.app.found.sheet == wing()
}

test "Enter and x do nothing in an empty list" {
  var screen = Screen.new(wing())
  screen.press(down.repeat(3))  // Store has no hoods and no doors.
  for _ in 0..2 {
    before = screen.press("\t")
    expect screen.press("\r") == before and screen.app.form is none
    expect screen.press("x") == before
  }

  expect screen.app.found.sheet == wing() and screen.app.revision == 0
}
