// Types into the built program, PROGRAM, on a terminal of its own, and checks what it draws.
import exec
import io
import net
import settings
import tasks
import extra/tui
import /src/worksheet { Case, Door, Hood, Place, Room, Thousandths, Worksheet }

// Plays the program's output on `screen`, which is a terminal emulator, until that shows `text`.
fn wait_for(terminal: net.Conn, edit screen: tui.Pane, text: Str) {
  while not screen.frame(0).text().contains(text) {
    output = tasks.limit_waits(60s, () => terminal.next()) catch _ { none }
    _ = screen.push(output else panic("it didn't show {text}, but {screen.frame(0).text()}"))
  }
}

// Opens lab.json, types each group of keys and waits for its text, and then quits.
fn drive(steps: [(Str, Str)]) {
  program = settings.program("PROGRAM") else panic("PROGRAM isn't set")
  options = exec.Start {
    input: :terminal,
    output: :terminal,
    rows: 24,
    columns: 80,
    input_permit: exec.any_input(),
  }

  :started(child) = exec.start("{program} lab.json", options) else panic("it didn't start")
  terminal = Exec.stream(child, :input) else panic("it has no terminal")
  var screen = tui.Pane.new(80, 24, 0)
  for (keys, expected) in steps {
    terminal.add(keys.bytes)
    wait_for(terminal, edit screen, expected)
  }

  terminal.add("q".bytes)

  // Read to the end, since it can't end while the terminal's buffer is full.
  while tasks.limit_waits(10s, () => terminal.next()) is not none {}
  if not exec.wait_for_end(child) is :exited(0) { panic("it didn't end cleanly") }
}

// Ten corridors in a chain, each with 30 laboratories that also leak to their neighbors.
fn large_building() -> Worksheet {
  var sheet = Worksheet.new(), below: Place = :outside
  for floor in 1..=10 {
    hall = Room { name: "Hall {floor}", supply: 4000, exhaust: 0 }
    sheet.rooms.push(hall)
    sheet.doors.push(Door {
      name: "Stair {floor}",
      from: below,
      to: hall.place(),
      leakage: 900,
      is_required: false,
    })

    below = hall.place()
    for number in floor * 100..floor * 100 + 30 {
      lab = Room { name: "Lab {number}", supply: 100, exhaust: 100 }
      leakage = Thousandths.units(10_000 + number * 7)
      door = Door {
        name: "D-{number}",
        from: hall.place(),
        to: lab.place(),
        leakage,
        is_required: true,
        least_pa: 1.5,
        greatest_pa: 60,
      }

      sheet.rooms.push(lab)
      sheet.hoods.push(Hood {
        name: "FH-{number}",
        room: lab.name,
        open_flow: 200,
        closed_flow: 60,
      })

      sheet.doors.push(door)
      if number % 100 == 0 { continue }
      sheet.doors.push(Door {
        ..door,
        name: "Wall {number}",
        from: :room("Lab {number - 1}"),
        leakage: 0.5,
        is_required: false,
        least_pa: none,
        greatest_pa: none,
      })
    }
  }

  for number in 100..118 {
    hoods: Map<Text, worksheet.Sash> = Map.of_pairs([("FH-{number}", :open)])
    sheet.cases.push(Case { name: "FH-{number} only", other_hoods: :closed, hoods })
  }

  sheet
}

fn main() {
  drive([
    ("", "Getting started"),
    ("rLab\r10\r40\r", "No leakage path"),
    ("dD1\r\r\r\r20\r", "PASS"),
  ])
  drive([("", "Pressure -1.50 Pa"), ("s", "Saved the report")])
  if not io.read_text("lab-report.txt").contains("PASS: 1 of 1") { panic("the report is wrong") }

  io.save("lab.json", large_building().to_json())
  drive([
    ("", "PASS: 300 of 300 doors pass in 20 cases"),
    ("\x1b[Bp", "Works: 0 to 145.914 L/s"),
    ("m", "Supply: 100 → 72.957"),
    ("145.915", "FAIL: 299 of 300"),
    ("\x7f4", "PASS: 300 of 300"),
    ("\x15200", "Supply: 100 → 200"),
    ("", "BREAKS"),
    ("]", "Supply: 100 → 210"),
    ("+100", "Supply: 100 → 200"),
    ("\rz", "Pressure 0.00 Pa against Lab 100"),
    ("p150", "Supply: 200 → 150"),
    ("", "0.00 → 0.00 Pa against Lab 100"),
    ("\x15\rs", "Saved the report"),
  ])
  if not io.read_text("lab-report.txt").contains("FAIL: 299 of 300") {
    panic("the large report is wrong")
  }
}
