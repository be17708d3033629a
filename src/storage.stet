// The worksheet's file and the report's.
import file_changes
import io
import json
import ./worksheet { Worksheet }

pub data Unusable { reason: Text }

// `own_versions` is what the file may hold if nobody else has touched it. There are several after a
// failed save, which may have been written or not.
pub type WorksheetFile { pub readonly path: Path, own_versions: List<List<u8>?> }

// A file that isn't there yet starts as a new worksheet.
pub fn open(path: Path) -> (WorksheetFile, Worksheet) {
  snapshot = file_changes.snapshot(path) catch e { fail Unusable { reason: "can't read {e}" } }
  file = WorksheetFile { path, own_versions: [snapshot.bytes] }
  contents = snapshot.bytes else return (file, Worksheet.new())
  sheet = Worksheet.from_json(contents) catch e {
    detail: Text = match e {
      json.Error(error) => "{error}"
      worksheet.Problem(problem) => problem.message()
    }

    fail Unusable { reason: "{path.display()} isn't a valid worksheet: {detail}" }
  }

  (file, sheet)
}

// Fails with `changed` if someone else has changed the file.
pub fn WorksheetFile.save(edit self, sheet: Worksheet) {
  snapshot = file_changes.snapshot(@path)
  if snapshot.bytes is not none and not @own_versions.has(snapshot.bytes) {
    fail io.error(@path, :changed)
  }

  contents = sheet.to_json().into_bytes()
  @own_versions.push_unique(contents)
  snapshot.replace_if_unchanged(@path, contents)
  @own_versions = [contents]
}

pub fn save_report(path: Path, text: Str, source: WorksheetFile) {
  {
    // A new worksheet has no file yet, and only `is_within` sees through two spellings of that.
    if io.is_within(path, source.path) or io.is_same_file(path, source.path) {
      fail Unusable { reason: "it would replace the worksheet" }
    }

    io.save(path, text)
  } catch io.Error(e) {
    fail Unusable { reason: "{e}" }
  }
}
