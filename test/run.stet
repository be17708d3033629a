// Types into the built program, PROGRAM, on a terminal of its own, and checks what it draws.
import exec
import file_details
import io
import net
import settings
import tasks
import unix
import extra/tui
import /src/worksheet { Amount, Case, Door, Hood, Place, Room, Thousandths, Worksheet }

const down = "\x1b[B"
const escape = "\x1b"
const backspace = "\x7f"
const clear = "\x15"

// `screen` is a terminal emulator, on which the program's output is played.
type Running { child: exec.Child, terminal: net.ConnId, screen: tui.Pane }

// Opens lab.json.
fn Running.new() -> Running {
  program = settings.program("PROGRAM") else panic("PROGRAM isn't set")
  options = exec.Start {
    input: :terminal,
    output: :terminal,
    error: :terminal,
    rows: 24,
    columns: 80,
    input_permit: exec.any_input(),
  }

  :started(child) = exec.start("{program} lab.json", options) else panic("it didn't start")
  terminal = Exec.stream(child, :input) else panic("it has no terminal")
  Running { child, terminal, screen: tui.Pane.new(80, 24, 0) }
}

// Types the keys, and waits for the screen to show the text.
fn Running.press(edit self, keys: Str, text: Str) {
  @terminal.add(keys.bytes)
  while not @screen.frame(0).text().contains(text) {
    output = tasks.limit_waits(60s, () => @terminal.next()) catch _ { none }
    _ = @screen.push(output else panic("it didn't show {text}, but {@screen.frame(0).text()}"))
  }
}

fn Running.type_slowly(self, keys: [Str], gap: Duration) {
  for key in keys {
    @terminal.add(key.bytes)
    _ = tasks.sleep(gap)
  }
}

// Returns the rest of its output, and how it ended.
fn Running.wait_for_end(take self) -> (List<u8>, exec.StopResult) {
  var rest = List<u8>()
  while tasks.limit_waits(10s, () => @terminal.next()) is some(output) { rest.extend(output) }
  (rest, exec.wait_for_end(@child))
}

fn Running.quit(take self) {
  @terminal.add("q".bytes)
  if @wait_for_end().1 is not :exited(0) { panic("it didn't end cleanly") }
}

// Types each group of keys and waits for its text, and then quits.
fn drive(steps: [(Str, Str)]) {
  var running = Running.new()
  for (keys, expected) in steps { running.press(keys, expected) }
  running.quit()
}

// Ten corridors in a chain, each with 30 laboratories that also leak to their neighbors.
fn large_building() -> Worksheet {
  var sheet = Worksheet.new(), below: Place = :outside
  for floor in 1..=10 {
    hall = Room { name: "Hall {floor}", supply: 4000, exhaust: 0 }
    sheet.rooms.push(hall)
    sheet.doors.push(Door {
      name: "Stair {floor}",
      from: below,
      to: hall.place(),
      leakage: 900,
      is_required: false,
    })

    below = hall.place()
    for number in floor * 100..floor * 100 + 30 {
      lab = Room { name: "Lab {number}", supply: 100, exhaust: 100 }
      leakage = Thousandths.units(10_000 + number * 7)
      door = Door {
        name: "D-{number}",
        from: hall.place(),
        to: lab.place(),
        leakage,
        is_required: true,
        least_pa: 1.5,
        greatest_pa: 60,
      }

      sheet.rooms.push(lab)
      sheet.hoods.push(Hood {
        name: "FH-{number}",
        room: lab.name,
        open_flow: 200,
        closed_flow: 60,
      })

      sheet.doors.push(door)
      if number % 100 == 0 { continue }
      sheet.doors.push(Door {
        ..door,
        name: "Wall {number}",
        from: :room("Lab {number - 1}"),
        leakage: 0.5,
        is_required: false,
        least_pa: none,
        greatest_pa: none,
      })
    }
  }

  for number in 100..118 {
    hoods: Map<Text, worksheet.Sash> = Map.of_pairs([("FH-{number}", :open)])
    sheet.cases.push(Case { name: "FH-{number} only", other_hoods: :closed, hoods })
  }

  sheet
}

// Nothing writes to this pipe, so reading it would never end.
fn check_pipe_is_refused() {
  file_details.make_pipe("lab.json", 0o600)
  var running = Running.new()
  running.press("", "isn't an ordinary file")
  if running.wait_for_end().1 is not :exited(1) { panic("it didn't exit with 1") }
  if io.stat("lab.json")?.kind != :pipe { panic("the pipe is gone") }
  io.remove("lab.json")
}

// This needs there to be no lab.json yet.
fn check_new_worksheet() {
  drive([
    ("", "Getting started"),
    ("rLab\r10\r40\r", "No leakage path"),
    ("dD1\r\r\r\r20\r", "PASS"),
  ])
  drive([("", "Pressure -1.50 Pa"), ("s", "Saved the report")])
  if not io.read_text("lab-report.txt").contains("PASS: 1 of 1") { panic("the report is wrong") }
}

// Tries supplies to Lab 100, applies one that breaks its door, and saves the report.
fn check_large_preview_and_report() {
  io.save("lab.json", large_building().to_json())
  drive([
    ("", "PASS: 300 of 300 doors pass in 20 cases"),
    ("{down}p", "Works: 0 to 145.914 L/s"),
    ("m", "Supply: 100 → 72.957"),
    ("145.915", "FAIL: 299 of 300"),
    ("{backspace}4", "PASS: 300 of 300"),
    ("{clear}200", "Supply: 100 → 200"),
    ("", "BREAKS"),
    ("]", "Supply: 100 → 210"),
    ("+100", "Supply: 100 → 200"),
    ("\rz", "Pressure 0.00 Pa against Lab 100"),
    ("p150", "Supply: 200 → 150"),
    ("", "0.00 → 0.00 Pa against Lab 100"),
    ("{clear}\rs", "Saved the report"),
  ])
  if not io.read_text("lab-report.txt").contains("FAIL: 299 of 300") {
    panic("the large report is wrong")
  }
}

fn check_keys_during_a_solve() {
  contents = large_building().to_json()
  io.save("lab.json", contents)
  var running = Running.new()
  running.press("", "Hall 1")
  running.press("{down}p", "Supply: 100 → 100")
  running.type_slowly(["[", escape, "[", "\r"], 200ms)
  running.press("", "Edit room")
  if io.read_text("lab.json") != contents { panic("a discarded preview was saved") }

  running.press("\rp", "Supply: 100 → 100")
  running.type_slowly(["[", down, "[", "\r"], 200ms)
  running.press("", "Supply 80 - exhaust")
  running.quit()
  if Worksheet.from_json(io.read("lab.json")).rooms[1].supply != 80 { panic("80 wasn't saved") }
}

// Renames Hall 1 after someone else has changed the file, and stops the program while it's busy
// with the `waiting` keys. Those start in Lab 100's preview, and may change its supply to
// `other_supply`, but nothing else.
fn check_stop(signal: unix.SignalKind, waiting: Str, other_supply: Amount? = none) {
  sheet = large_building()
  io.save("lab.json", sheet.to_json())
  var running = Running.new()
  running.press("", "Hall 1")
  theirs = "{sheet.to_json()}\n"
  io.save("lab.json", theirs)
  running.press("\r{clear}Lobby\r{down}p", "Supply: 100 → 100")
  running.type_slowly([waiting], 1s)

  if Exec.signal(running.child, signal, false) is not :done { panic("the signal wasn't sent") }
  (output, ending) = running.wait_for_end()
  printed = output.replace("\r\n", "\n")
  is_printed = [100, other_supply else 100].any(supply => {
    var mine = copy sheet
    mine.rooms[1].supply = supply
    printed.contains(mine.to_json().replace(`"Hall 1"`, `"Lobby"`))
  })

  if not is_printed { panic("the worksheet wasn't printed") }
  if ending is not :killed(_) { panic("it didn't end by the signal") }
  if io.read_text("lab.json") != theirs { panic("their file was replaced") }
}

// Sends a signal behind each kind of key that solves.
fn check_signals_during_solves() {
  for steps in [10, 60] { check_stop(:term, "]".repeat(steps)) }

  type_and_erase = "5{backspace}"
  check_stop(:int, type_and_erase.repeat(200))

  // Once Enter has closed the preview, these keys open Lab 100's form, type 5 after its supply of
  // 100, accept that and undo it. So the supply is 1005 if the signal comes just before an undo.
  change_and_undo = "\r\t5\ru"
  check_stop(:hup, "\r" + change_and_undo.repeat(200), other_supply: 1005)

  reopen_preview = "\rp"
  check_stop(:term, reopen_preview.repeat(500))
}

fn main() {
  check_pipe_is_refused()
  check_new_worksheet()
  check_large_preview_and_report()
  check_keys_during_a_solve()
  check_signals_during_solves()
}
