import file_details
import sim
import system { FakeDisk }
import tasks
import ./samples { wing, wing_json }

with Fs, Disk, FileInfo, FileControl = FakeDisk.new()

const title = "LABORATORY AIRFLOW BALANCING REPORT"

fn wing_with_supply(supply: worksheet.Amount) -> Worksheet {
  var sheet = wing()
  sheet.rooms[0].supply = supply
  sheet
}

fn holds(sheet: Worksheet) -> Bool { Fs.files["wing.json"] == sheet.to_json().bytes }

test "a file that someone else has changed is left alone" {
  var file = open("wing.json").0
  file.save(wing())
  Fs.files["wing.json"] = copy "theirs".bytes
  expect file.save(wing_with_supply(1)) fails io.Error { reason: :changed, .. }
  expect Fs.files["wing.json"] == "theirs"
}

fn try_saving(take file: WorksheetFile, sheet: Worksheet) -> Bool {
  file.save(sheet) catch _ { return false }
  true
}

test "when two copies save at once, one wins and the other is told" {
  Fs.files["wing.json"] = copy wing_json
  file = open("wing.json").0
  sheets = [wing_with_supply(1), wing_with_supply(2)]
  was_saved = tasks.map(sheets, sheet => try_saving(file, sheet))
  expect was_saved.count(saved => saved) == 1
  expect was_saved == sheets.map(sheet => holds(sheet))
}

test "a crash or a power cut leaves the old worksheet or the new one" {
  io.save("wing.json", wing().to_json())
  file = open("wing.json").0
  was_saved = simulate(() => sim.with_crashes(() => try_saving(file, wing_with_supply(1))))
  Disk.restart(Sim.below(9))
  expect holds(wing_with_supply(1)) or (not was_saved and holds(wing()))
}

test "a save that failed partway isn't taken for someone else's change" {
  io.save("wing.json", wing().to_json())
  var file = open("wing.json").0
  simulate(() => {
    file.save(wing_with_supply(1)) catch _ {}
  })

  file.save(wing_with_supply(2))
  expect holds(wing_with_supply(2))
}

test "a file that someone else made meanwhile is left alone, and a deleted one is made again" {
  var file = open("wing.json").0
  Fs.files["wing.json"] = copy wing_json
  expect file.save(wing_with_supply(1)) fails io.Error { reason: :changed, .. }
  expect Fs.files["wing.json"] == wing_json

  io.remove("wing.json")
  file.save(wing_with_supply(1))
  expect holds(wing_with_supply(1))
}

test "a pipe that takes the open worksheet's place is neither read nor replaced" {
  var file = open("wing.json").0
  file_details.make_pipe("wing.json", 0o666)
  expect not file.is_seen_to_hold(wing())
  expect file.save(wing()) fails io.Error { reason: :not_file, .. }
  expect io.stat("wing.json")?.kind == :pipe
}

test "someone else's return to an earlier version counts as their change" {
  var file = open("wing.json").0
  file.save(wing())
  file.save(wing_with_supply(1))
  io.save("wing.json", wing().to_json())
  expect file.save(wing_with_supply(2)) fails io.Error { reason: :changed, .. }
}

test "the report isn't saved through a link to the worksheet" {
  io.save("wing.json", wing().to_json())
  file_details.make_symlink("wing.json", "report.txt")
  expect save_report("report.txt", "PASS", open("wing.json").0) fails Unusable {
    reason: "it would replace the worksheet (report.txt)",
  }

  expect holds(wing())
}

// All of these lead to wing.json, on a disk that ignores case.
const spellings: List<Path> = [
  "wing.json",
  "./wing.json",
  "/here/wing.json",
  "plans/../wing.json",
  "same/wing.json",
  "WING.json",
  "link",
  "plans/link",
]

fn make_spellings() {
  Fs.ignores_case = true
  io.make_folders("plans")
  file_details.make_symlink(".", "same")
  file_details.make_symlink("wing.json", "link")
  file_details.make_symlink("../link", "plans/link")
}

test "no name for the worksheet's place can be the report's, whether or not it has a file" {
  make_spellings()
  has_file = each(true, false)
  if has_file { io.save("wing.json", wing_json) }
  var file = open(each(spellings)).0
  expect save_report(each(spellings), "PASS", file) fails Unusable { .. }
  expect io.exists("wing.json") == has_file
  file.save(wing())
  expect open("wing.json").1 == wing()
}

test "the report is saved in another place, whether or not the worksheet has a file" {
  make_spellings()
  if each(true, false) { io.save("wing.json", wing_json) }
  if each(true, false) { io.save("report.txt", "{title}\n\nFAIL") }
  file = open(each(spellings + ["missing/wing.json"])).0
  save_report("report.txt", "PASS", file)
  expect io.read_text("report.txt") == "PASS"
}

// Returns each of several names that lead to r.txt.
fn name_for_report() -> Path {
  file_details.make_symlink("r.txt", "near.txt")
  file_details.make_symlink("near.txt", "far.txt")
  each("r.txt", "near.txt", "far.txt")
}

// A refusal has to name the file as the user did.
fn try_reporting(path: Path) -> Bool {
  save_report(path, "PASS", open("wing.json").0) catch e {
    expect e.reason.contains(path.display())
    return false
  }

  true
}

test "a file is replaced just if it's empty or its first line is the title" {
  first: Text = each("", title, title.lower_ascii(), title[..10], "\u{feff}{title}", "\n{title}")
  ending = each("", "\n", "\r\n", "\r", " \n", "\r\r\n")
  body: List<u8> = each([], [0xff, 0], copy wing_json)
  contents = concat([first, ending, body])
  io.save("r.txt", contents)

  (line, rest) = contents.cut('\n')
  is_expendable = contents.is_empty() or line == title or (line == "{title}\r" and rest is not none)
  expect try_reporting(name_for_report()) == is_expendable
  expect Fs.files["r.txt"] == if is_expendable { "PASS".bytes } else { contents[..] }
}

test "the report leaves alone what can't be read, or isn't an ordinary file" {
  match each(0..4) {
    0 => io.make_folders("r.txt")
    1 => file_details.make_pipe("r.txt", 0o666)
    2 => file_details.make_symlink("/dev/null", "r.txt")
    else => {
      io.save("r.txt", each("", title))
      file_details.chmod("r.txt", 0o200)
    }
  }

  before = io.stat("r.txt")
  expect not try_reporting(name_for_report())
  expect io.stat("r.txt") == before
}

test "the report is saved where there's no file, even through links" {
  expect try_reporting(name_for_report())
  expect Fs.files["r.txt"] == "PASS"
}

test "when a report and another copy's new worksheet take one name at once, just one is saved" {
  other = open("b.json").0
  was_saved = tasks.map(each([true, false], [false, true]), is_report => {
    if is_report { try_reporting("b.json") } else { try_saving(other, wing()) }
  })

  expect was_saved.count(saved => saved) == 1
}
