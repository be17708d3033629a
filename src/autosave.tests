// These tests run whole copies of the program on a simulated machine.
import extra/tui
import server/scenarios { HostProcess, becomes_true, start_command }
import ./main as airflow
import ./samples { wing, wing_json }
import ./screen { Screen, add_office, clear, down }

// Types the keys, and waits for the screen to show the text.
fn press(running: HostProcess, keys: Str, expected: Str) {
  running.type_text(keys)
  expect becomes_true(1s, () => {
    var pane = tui.Pane.new(80, 24, 0)
    _ = pane.push(running.terminal_output().bytes)
    pane.frame(0).text().contains(expected)
  })
}

test "an entry outlives a kill, and a second copy doesn't overwrite it" with scenarios {
  scenarios.run(airflow.main, autostart: false, () => {
    first = start_command("wing.json", has_terminal: true)
    second = start_command("wing.json", has_terminal: true)
    press(second, "", "Getting started")
    press(first, add_office, "! Office")
    first.signal(:kill)
    press(second, "rGym\r10\r5\r", "Not saved")
    second.type_text("q")
    expect second.wait_for_exit(1s) == 1
    press(start_command("wing.json", has_terminal: true), "", "! Office")
  })
}

test "a failed save is tried again" with scenarios {
  scenarios.run(airflow.main, autostart: false, () => {
    scenarios.main_host().edit_disk(disk => disk.free_bytes = 0)
    running = start_command("wing.json", has_terminal: true)
    press(running, add_office, "Not saved")
    scenarios.main_host().edit_disk(disk => disk.free_bytes = 1_000_000)
    expect becomes_true(3s, () => scenarios.read_file("wing.json")?.contains("Office") else false)
  })
}

test "every kind of change is in the file before the next key" with scenarios {
  changes: List<Text> = [
    add_office,
    "hFH-4\r9\r1\r",
    "dD-9\r\r\r\r2\r",
    "\r{clear}Study\r",
    "p77\r",
    "2aPurge\r",
    "\t{down} ",
    "3x",
  ]
  scenarios.run(airflow.main, autostart: false, () => {
    scenarios.write_file("wing.json", wing_json)
    running = start_command("wing.json", has_terminal: true)
    press(running, "", "Corridor")

    // The same keys go to a screen that has no file, to say what should be saved.
    var twin = Screen.new(wing())
    for keys in changes + changes.map(_ => "u") {
      before = twin.app.found.sheet
      twin.press(keys)
      expect twin.app.found.sheet != before
      running.type_text(keys)
      expect becomes_true(
        1s,
        () => scenarios.read_file("wing.json") == twin.app.found.sheet.to_json(),
      )
    }

    expect twin.app.found.sheet == wing()
  })
}

test "my entries outlive a file that's deleted before I quit" with scenarios {
  scenarios.run(airflow.main, autostart: false, () => {
    running = start_command("wing.json", has_terminal: true)
    press(running, add_office, "! Office")
    scenarios.remove_file("wing.json")
    running.type_text("q")
    expect running.wait_for_exit(1s) == 0
    expect scenarios.read_file("wing.json")?.contains("Office") == true
  })
}

test "whatever happens to the file, quitting keeps my entries and theirs" with scenarios {
  has_entered = each(true, false)
  theirs: Text? = each(none, "", wing().to_json())
  scenarios.run(airflow.main, autostart: false, () => {
    scenarios.write_file("wing.json", wing_json)
    running = start_command("wing.json", has_terminal: true)
    press(running, "", "Corridor")
    if has_entered { press(running, add_office, "! Office") }
    scenarios.remove_file("wing.json")
    if theirs is some(text) { scenarios.write_file("wing.json", text) }
    running.type_text("q")

    is_conflict = has_entered and theirs is not none
    expect running.wait_for_exit(1s) == if is_conflict { 1 } else { 0 }
    expect running.terminal_output().contains(`"name": "Office"`) == is_conflict
    if has_entered and theirs is none {
      expect scenarios.read_file("wing.json")?.contains("Office") == true
    } else {
      expect scenarios.read_file("wing.json") == theirs
    }
  })
}

test "a disk that fills up after the last save doesn't spoil the exit" with scenarios {
  scenarios.run(airflow.main, autostart: false, () => {
    running = start_command("wing.json", has_terminal: true)
    press(running, add_office, "! Office")
    scenarios.main_host().edit_disk(disk => disk.free_bytes = 0)
    running.type_text("q")
    expect running.wait_for_exit(1s) == 0
  })
}

test "the report replaces an empty file, and then an earlier report" with scenarios {
  scenarios.run(airflow.main, autostart: false, () => {
    scenarios.write_file("a.json", wing_json)
    scenarios.write_file("r.txt", "")
    running = start_command("a.json --report r.txt", has_terminal: true)
    press(running, "s", "Saved the report as r.txt")
    press(running, "{down}p250\r", "Supply 250")
    press(running, "s", "Saved the report as r.txt")
    saved = scenarios.read_file("r.txt") else panic("there's a report")
    expect saved.words().list().join(" ").contains("D-101 Corridor → Chemistry 20 pass +20.00")
  })
}

test "the report's file is judged afresh at each s" with scenarios {
  scenarios.run(airflow.main, autostart: false, () => {
    scenarios.write_file("a.json", wing_json)
    running = start_command("a.json", has_terminal: true)
    press(running, "s", "Saved the report as ./a-report.txt")
    saved = scenarios.read_file("a-report.txt") else panic("there's a report")

    scenarios.write_file("a-report.txt", "Site notes")
    press(running, "s", "The report wasn't saved: it would replace a file that isn't a report")
    press(running, "", "a-report.txt")
    expect scenarios.read_file("a-report.txt") == "Site notes"

    scenarios.remove_file("a-report.txt")
    press(running, "s", "Saved the report")
    expect scenarios.read_file("a-report.txt") == saved
  })
}
