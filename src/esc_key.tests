import ./samples { wing }
import ./screen { Screen, backspace, down, escape, paste }

// Each opens a dialog on Chemistry, in which Enter would then change its supply.
const dialogs: List<Text> = ["{down}p[", "{down}\r\t5"]

// The keys that a terminal's codes have straight after Esc.
const openers: List<Text> = ["[", "]", "O", "P", "_"]

const preview_keys: List<Text> = ["[", "]", "<", ">", "m", "5", ".", "+", "-", backspace, down]

test "a dialog that I left by Esc changes nothing, whichever keys arrive with it" {
  set_time_limit(120s)
  var screen = Screen.new(wing())
  screen.press(each(dialogs))
  first = each(openers + ["", "[5", "[["])
  second = each(preview_keys + ["", "q", escape, paste("5")])
  screen.press("{escape}{first}{second}\r")
  expect screen.app.found.sheet == wing() and screen.app.preview is none
}

test "no other key or report from the terminal is taken for Esc" {
  set_time_limit(120s)
  var screen = Screen.new(wing())
  screen.press(each(dialogs))
  arrows = ["[A", "[B", "[C", "[D", "OA", "OB", "[1;5C", "[H", "[F", "[5~", "[6~", "[Z"]
  unused_keys = ["OP", "[[A", "[24~", "[99~", "[E", "OE", "[G", "[1;5E"]
  reports = ["[I", "[<65;9;9M", "[<0;0;0m", "[?1;2c", "]11;rgb:0/0/0\x07"]
  screen.press("{escape}{each(each(arrows[..], unused_keys[..], reports[..]))}\r")
  expect screen.app.revision == 1
}
