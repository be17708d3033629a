// The worksheet's file.
import io
import json
import ./worksheet { Worksheet }

pub data Unusable { reason: Text }

// A file that isn't there yet starts as a new worksheet.
pub fn load(path: Path) -> Worksheet {
  contents = io.read(path) catch e {
    if e.reason is :missing { return Worksheet.new() }
    fail Unusable { reason: "can't read {e}" }
  }

  Worksheet.from_json(contents) catch e {
    detail: Text = match e {
      json.Error(error) => "{error}"
      worksheet.Problem(problem) => problem.message()
    }

    fail Unusable { reason: "{path.display()} isn't a valid worksheet: {detail}" }
  }
}
