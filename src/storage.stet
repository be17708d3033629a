// The worksheet's file and the report's.
import file_changes
import file_details
import io
import json
import unicode
import ./report
import ./worksheet { Worksheet }

pub data Unusable { reason: Text }

// `own_versions` is what the file may hold if nobody else has touched it. There are several after a
// failed save, which may have been written or not.
pub type WorksheetFile {
  pub readonly path: Path,
  own_versions: List<List<u8>?>,
  // What was opened or last saved, or none if the last save may have been cut short.
  pub readonly kept: ProofOnly<Worksheet?>,
}

pub spec fn WorksheetFile.keeps(self, sheet: Worksheet) -> Bool {
  @kept is some(kept) and identical(kept, sheet)
}

fn read_ordinary_file(path: Path) -> file_changes.Snapshot {
  // Reading a pipe or a device may never end.
  claim before file_changes.snapshot(read_path, _) {
    last io.stat(read_path) returned found and (found is none or found?.kind == :file)
  }

  if io.stat(path) is some(found) and found.kind is not :file { fail io.error(path, :not_file) }
  file_changes.snapshot(path)
}

// A file that isn't there yet starts as a new worksheet.
pub fn open(path: Path) -> (WorksheetFile, Worksheet) {
  claim if succeeds { result.0.keeps(result.1) }
  claim if succeeds {
    last file_changes.snapshot returned seen and result.0.own_versions == [seen.bytes]
  }

  // A damaged file is never taken for a new worksheet, which the next save would put in its place.
  claim if succeeds {
    (last file_changes.snapshot returned seen and seen.bytes is none)
      or (last Worksheet.from_json returned parsed and identical(parsed, result.1))
  }

  snapshot = read_ordinary_file(path) catch e {
    if e.reason is :not_file {
      fail Unusable { reason: "{path.display()} isn't an ordinary file" }
    }

    fail Unusable { reason: "can't read {e}" }
  }

  sheet = if snapshot.bytes is some(contents) { parse(path, contents) } else { Worksheet.new() }
  (WorksheetFile { path, own_versions: [snapshot.bytes], kept: proof_only(sheet) }, sheet)
}

fn parse(path: Path, contents: [u8]) -> Worksheet {
  Worksheet.from_json(contents) catch e {
    detail: Text = match e {
      json.Error(error) => "{error}"
      worksheet.Problem(problem) => problem.message()
    }

    fail Unusable { reason: "{path.display()} isn't a valid worksheet: {detail}" }
  }
}

// False if the file can't be read, too. A save then says why.
pub fn WorksheetFile.is_seen_to_hold(self, sheet: Worksheet) -> Bool {
  claim if result {
    any file_changes.snapshot(path, _) returned seen {
      path.bytes == @path.bytes and seen.bytes is some(bytes) and bytes == sheet.to_json().bytes
    }
  }

  snapshot = read_ordinary_file(@path) catch _ { return false }
  snapshot.bytes is some(bytes) and bytes == sheet.to_json().bytes
}

// Fails with `changed` if someone else has changed the file.
pub fn WorksheetFile.save(edit self, sheet: Worksheet) {
  // It only replaces what this copy of the program read or wrote.
  claim before file_changes.Snapshot.replace_if_unchanged(seen, _, _, _) {
    seen.bytes is none or (old @own_versions).has(seen.bytes)
  }

  claim every version in @own_versions {
    (old @own_versions).has(version) or (version is some(bytes) and bytes == sheet.to_json().bytes)
  }

  claim if succeeds {
    @keeps(sheet) and any file_changes.Snapshot.replace_if_unchanged(_, path, bytes, _) returned _ {
      path.bytes == @path.bytes and bytes == sheet.to_json().bytes
    }
  }

  claim never uses files except [files.read, file_changes.Snapshot.replace_if_unchanged]

  snapshot = read_ordinary_file(@path)
  if snapshot.bytes is not none and not @own_versions.has(snapshot.bytes) {
    fail io.error(@path, :changed)
  }

  contents = sheet.to_json().into_bytes()
  @own_versions.push_unique(contents)
  @kept = proof_only(none)
  snapshot.replace_if_unchanged(@path, contents)
  @own_versions = [contents]
  @kept = proof_only(sheet)
}

// The name of the file that a save to this path would make, as a disk that ignores case sees it.
fn final_name(path: Path) -> Text {
  target = if io.exists(path) { file_details.resolve_link(path) } else { path }
  unicode.name_key(target.display().split('/').last() else panic("a split has a last part"))
}

// Until one of two paths has a file, the system can't say whether they lead to the same one.
fn may_become_one_file(first: Path, second: Path) -> Bool {
  io.stat(first) is none and io.stat(second) is none and final_name(first) == final_name(second)
}

spec fn is_empty_or_report(contents: [u8]) -> Bool {
  contents.is_empty()
    or contents == "LABORATORY AIRFLOW BALANCING REPORT"
    or contents.starts_with("LABORATORY AIRFLOW BALANCING REPORT\n")
    or contents.starts_with("LABORATORY AIRFLOW BALANCING REPORT\r\n")
}

fn refusal(path: Path, reason: Str) -> Unusable {
  Unusable { reason: "{reason} ({path.display()})" }
}

fn check_replaceable(path: Path, contents: [u8]) {
  claim succeeds == is_empty_or_report(contents)

  is_report = contents.strip_prefix(report.heading) is some(rest)
    and (rest.is_empty() or rest.starts_with("\n") or rest.starts_with("\r\n"))
  if not (is_report or contents.is_empty()) {
    fail refusal(path, "it would replace a file that isn't a report")
  }
}

// Enough of an ordinary file to hold the report's first line. Fails for any other kind of file.
fn read_start(path: Path) -> List<u8> {
  var start = List<u8>()
  file = file_details.open_regular_file(path)
  file.read_with(max_bytes: "{report.heading}\r\n".size, chunk => start.extend(chunk))
  start
}

pub fn save_report(path: Path, text: Str, source: WorksheetFile) {
  // It never destroys anything but an earlier report.
  claim before file_changes.Snapshot.replace_if_unchanged(seen, _, _, _) {
    if seen.bytes is some(contents) { is_empty_or_report(contents) }
  }

  claim before file_changes.Snapshot.replace_if_unchanged(_, target, _, _) {
    io.is_within(target, source.path) returned false
      and io.is_same_file(target, source.path) returned false
      and may_become_one_file(target, source.path) returned false
  }

  claim if succeeds {
    any file_changes.Snapshot.replace_if_unchanged(_, target, bytes, _) returned _ {
      target.bytes == path.bytes and bytes == text.bytes
    }
  }

  claim never uses files except [files.read, file_changes.Snapshot.replace_if_unchanged]

  {
    if io.is_within(path, source.path) or io.is_same_file(path, source.path) {
      fail refusal(path, "it would replace the worksheet")
    }

    if may_become_one_file(path, source.path) {
      fail refusal(path, "it might take the place of the worksheet, which has no file yet")
    }

    // This comes first so that a pipe isn't waited for, and a huge file isn't read whole.
    if io.stat(path) is not none { check_replaceable(path, read_start(path)) }

    snapshot = read_ordinary_file(path)
    if snapshot.bytes is some(contents) { check_replaceable(path, contents) }
    snapshot.replace_if_unchanged(path, text)
  } catch io.Error(e) {
    fail Unusable { reason: "{e}" }
  }
}
