// These tests run the real main on a fake terminal. Time is simulated, so waiting takes no time.
import file_details
import sockets { FakeSignals }
import system { FakeDisk, FakeEnv, FakeLog, FakeStdin, FakeStdout }
import unix { FakeTerminal }
import ./assessment { Assessment }
import ./samples { limited_wing, wing_json, wing_report }
import ./screen { add_office, ctrl_c, down, escape }
import ./worksheet { Worksheet }

with Env = FakeEnv { vars: Map(), arguments: ["wing.json"] },
  Fs, Disk, FileInfo, FileControl = FakeDisk.new(),
  Log = FakeLog.new(),
  Signals = FakeSignals.new(),
  Stdin = FakeStdin { input: [], stays_open: true },
  Stdout, Console = FakeStdout.new(),
  Terminal = FakeTerminal.new()

// The terminal

test "q quits, and the terminal is put back" {
  // If the q were lost, the program would rightly keep running.
  run_as_written()
  Stdin.after(2s, "q")
  expect main() == 0 and Terminal.mode is :normal
  expect Stdout.out.contains("Getting started")
}

test "Ctrl-C isn't a success" {
  run_as_written()
  Stdin.after(1s, ctrl_c)
  expect main() == 130
}

test "the terminal is put back after SIGTERM" {
  run_as_written()  // If the signal were lost, the program would rightly keep running.
  Signals.after(1s, :term)
  _ = main()
  expect Terminal.mode is :normal and Signals.exit_signal == :term
}

test "it says so if there's no terminal" {
  Terminal.attached = false
  expect main() == 1 and Log.lines.any(line => line.contains("can't use the terminal"))
}

// Opening a worksheet

test "a link to a worksheet in the same folder opens" {
  run_as_written()
  Fs.files["real.json"] = copy wing_json
  file_details.make_symlink("real.json", "wing.json")
  Stdin.after(1s, "q")
  expect main() == 0 and Stdout.out.contains("Chemistry")
}

test "a file that isn't a worksheet is reported and left alone" {
  contents = each("", "shopping list", `{"rooms":[]}`)
  Fs.files["wing.json"] = copy contents.bytes
  Stdin.after(1s, "q")
  expect main() == 1 and Fs.files["wing.json"] == contents.bytes
}

test "a file with a limit on an either-way door isn't opened, and is left alone" {
  run_as_written()
  contents = wing_json.replace(`"leakage": 50`, `"leakage": 50, "least_pa": 1`)
  Fs.files["wing.json"] = contents
  Stdin.after(1s, "q")
  expect main() == 1 and Fs.files["wing.json"] == contents
  expect Log.lines.any(line => line.contains("isn't a valid worksheet: Door Entrance"))
}

test "a pipe, a device or a folder is refused as the worksheet, even through a link" {
  run_as_written()
  match each(0..3) {
    0 => file_details.make_pipe("odd", 0o666)
    1 => file_details.make_symlink("/dev/null", "odd")
    else => io.make_folders("odd")
  }

  file_details.make_symlink("odd", "link")
  Env.arguments = [each("odd", "link")]
  before = io.stat("odd")
  expect main() == 1 and io.stat("odd") == before
  expect Log.lines.any(line => line.contains("isn't an ordinary file"))
}

// Saving the worksheet

test "limits and a supply from the preview are there when the file is opened again" {
  run_as_written()
  Fs.files["wing.json"] = copy wing_json
  Stdin.after(1s, "3{down}\r\t\t\t\t\t2.5\t20\r1{down}pm\rq")
  expect main() == 0
  expect storage.open("wing.json").1 == limited_wing(2.5, 20, supply: 185)
}

test "a reference is in neither file, and the next run starts against outside" {
  run_as_written()
  Fs.files["wing.json"] = copy wing_json
  Stdin.after(1s, "z")
  Stdin.after(2s, "usq")
  expect main() == 0 and Stdout.out.contains("Pressure 0.00 Pa against Corridor")
  expect Fs.files["wing-report.txt"] == wing_report and Fs.files["wing.json"] == wing_json

  first_run = Stdout.out.size
  Stdin.after(3s, "q")
  expect main() == 0 and Stdout.out[first_run..].contains("Pressure +7.40 Pa against outside")
}

test "work that can't be saved is flagged at once, and printed at the end" {
  run_as_written()
  Fs.free_bytes = 0
  Stdin.after(1s, add_office)
  Stdin.after(2s, "q")
  expect main() == 1
  expect Stdout.out.contains("Not saved") and Stdout.out.contains(`"name": "Office"`)
}

test "whichever write fails, the next save makes up for it, even after an undo" {
  run_as_written()
  Fs.files["wing.json"] = copy wing_json
  Fs.failing_changes = [each(0..8)]
  is_undone = each(false, true)
  Stdin.after(1s, add_office)
  Stdin.after(1500ms, if is_undone { "uq" } else { "q" })
  expect main() == 0
  expect Worksheet.from_json(Fs.files["wing.json"]).rooms.size == if is_undone { 4 } else { 5 }
}

test "a signal or Ctrl-C doesn't lose what's waiting to be saved" {
  run_as_written()
  Fs.failing_changes = [0]
  Stdin.after(1s, add_office)
  if each(false, true) { Signals.after(1500ms, :term) } else { Stdin.after(1500ms, ctrl_c) }
  _ = main()
  expect Stdout.out.contains("Not saved")
  expect Worksheet.from_json(Fs.files["wing.json"]).rooms[0].name == "Office"
}

// Saving the report

test "the report is of the worksheet as it stands" {
  run_as_written()
  Fs.files["wing.json"] = copy wing_json
  Stdin.after(1s, "{add_office}sq")
  expect main() == 0

  saved = Worksheet.from_json(Fs.files["wing.json"])
  expect saved.rooms[4].name == "Office"
  expect Fs.files["wing-report.txt"] == report.text(Assessment.of(saved)).bytes
}

test "the report never replaces the worksheet" {
  run_as_written()
  Env.arguments = ["wing.json", "--report", each("wing.json", "./wing.json")]
  Fs.files["wing.json"] = copy wing_json
  Stdin.after(1s, "s")
  Stdin.after(2s, "q")
  expect main() == 0 and Fs.files["wing.json"] == wing_json
  expect Stdout.out.contains("it would replace the worksheet")
}

test "the report doesn't take the place of a worksheet that has no file yet" {
  run_as_written()
  Env.arguments = ["wing.json", "--report", each("wing.json", "./wing.json")]
  Stdin.after(1s, "s")
  Stdin.after(2s, "{add_office}q")
  expect main() == 0 and Stdout.out.contains("it would replace the worksheet")
  expect Worksheet.from_json(Fs.files["wing.json"]).rooms[0].name == "Office"
}

test "the report doesn't take a new worksheet's place through a link" {
  run_as_written()
  Env.arguments = ["wing.json", "--report", "report.txt"]
  file_details.make_symlink("wing.json", "report.txt")
  Stdin.after(1s, "s")
  Stdin.after(2s, "{add_office}q")
  expect main() == 0
  expect Worksheet.from_json(Fs.files["wing.json"]).rooms[0].name == "Office"
}

test "the report doesn't replace another building's worksheet" {
  run_as_written()
  name = each("b.json", "link.txt")
  Env.arguments = ["a.json", "--report", name]
  Fs.files["a.json"] = copy wing_json
  Fs.files["b.json"] = copy wing_json
  file_details.make_symlink("b.json", "link.txt")
  Stdin.after(1s, "s")
  Stdin.after(2s, "q")
  expect main() == 0 and Fs.files["b.json"] == wing_json
  expect Stdout.out.contains("The report wasn't saved") and Stdout.out.contains(name)
}

// Keys that arrive together, as those pressed during a solve do

test "Esc discards a preview when a step and Enter are waiting behind it" {
  run_as_written()
  Fs.files["wing.json"] = copy wing_json
  Stdin.after(1s, "{down}p[")
  Stdin.after(2s, "{escape}[\r")
  Stdin.after(3s, ctrl_c)
  expect main() == 130 and storage.open("wing.json").1.rooms[1].supply == 300
  expect Fs.files["wing.json"] == wing_json
}

test "an arrow, a supply and Enter can be typed ahead in a preview" {
  run_as_written()
  Fs.files["wing.json"] = copy wing_json
  Stdin.after(1s, "{down}p[")
  other_down = "\x1bOB"  // Some terminals send this for Down.
  Stdin.after(2s, each("{down}[\rq", "{other_down}[\rq", "280\rq"))
  expect main() == 0 and storage.open("wing.json").1.rooms[1].supply == 280
}
