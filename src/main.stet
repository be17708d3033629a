// airflow FILE [--report REPORT]
//
// A room-by-room ventilation worksheet, which tests the way that air crosses each door.
import cli
import file_changes
import io
import screen_io { ScreenIo }
import system
import tasks
import terminal
import extra/term_ui as ui
import ./app { App }
import ./report
import ./storage { WorksheetFile }
import ./view

// Edits the laboratory airflow worksheet in FILE, and saves each change there.
data Options {
  file: cli.File,
  report: cli.File?,  // where to save the report (by default, ./NAME-report.txt for NAME.json)
}

Options is cli.Cli { file as "FILE", report as "--report REPORT" }

// How long the program has to finish after a signal such as SIGTERM.
const time_to_stop = 5s
const retry_interval = 2s

// `saved_revision` is none once the file is found not to hold what was saved.
type State { app: App, file: WorksheetFile, saved_revision: Int? = 0 }
  // A save is only skipped when the worksheet is the one that was opened or last saved.
  claim if @saved_revision is some(saved) { saved <= @app.revision }
  claim if @saved_revision == @app.revision { @file.keeps(@app.found.sheet) }

claim never uses files except [files.read, WorksheetFile.save, storage.save_report]
claim never uses file_changes.snapshot except [storage.read_ordinary_file]

fn report_path(options: Options) -> Path {
  if options.report is some(chosen) { return chosen.path() }
  name = options.file.text().split('/').last() else panic("a split has a last part")
  "./{name.trim_suffix(".json")}-report.txt"
}

fn save_changes(edit state: State) {
  claim identical(state.app, old state.app)
  claim if succeeds { state.file.keeps(state.app.found.sheet) }

  if state.saved_revision == state.app.revision { return }
  state.file.save(state.app.found.sheet)
  state.saved_revision = state.app.revision
}

// The work goes on after a failure, and the save is tried again.
fn autosave(edit state: State) {
  has_changed = ui.has_changed("revision", "{state.app.revision}")
  is_retry = state.app.save_error is not none and ui.every("retry", retry_interval)
  if has_changed or is_retry {
    state.app.save_error = none
    save_changes(edit state) catch e { state.app.save_error = "{e}" }
  }
}

fn save_report(edit state: State, path: Path) {
  claim before storage.save_report(_, text, _) { text == report.text(old state.app.found.value) }

  storage.save_report(path, report.text(state.app.found.value), state.file) catch e {
    state.app.notice = "The report wasn't saved: {e.reason}"
    return
  }

  state.app.notice = "Saved the report as {path.display()}"
}

// A signal only arrives at a wait, and there's none between keys that were typed ahead. Each may
// need a solve, so together they could outlast `time_to_stop`.
fn drop_keys_after_signal() {
  ui.intercept_keys(_ => {
    // The signal's own task may only get its turn after this one, so one wait isn't always enough.
    is_stopping = not tasks.yield_now() or tasks.sleep(0s) is not :woke
    if is_stopping { ui.quit() }
    is_stopping
  })
}

// Takes over the terminal, runs the view until it ends, and then puts the terminal back.
fn run_on_screen(edit state: State, report_file: Path) -> ui.Ending {
  (ending, received) = terminal.full_screen(time_to_stop, screen => with ScreenIo = screen.io() {
    options = ui.Options { uses_alt: false }
    ui.run(edit state, options, (edit draft, edit provider) => with ui.View = edit provider {
      drop_keys_after_signal()
      view.show(edit draft.app)
      if ui.is_pressed(:char('s')) { save_report(edit draft, report_file) }
      autosave(edit draft)
    })
  })

  // If a signal stopped the program, it exits by that signal once main has returned.
  if received is some(signal) { Signals.exit_with_signal(signal) }
  ending
}

// Saves for the last time, and returns the exit code.
fn finish(edit state: State, code: u8) -> u8 {
  // The entries aren't lost: they're saved, or else they're printed.
  spec sheet = old state.app.found.sheet
  claim (state.file.keeps(sheet) and result == code)
    or (result == 1 and any Console.print(text) returned _ { text == sheet.to_json() })

  // Once anything has been entered, an earlier save isn't enough: the file has to hold it now.
  claim if old state.app.revision > 0 {
    any file_changes.snapshot(path, _) returned seen {
      path.bytes == (old state.file.path).bytes
        and seen.bytes is some(bytes)
        and bytes == sheet.to_json().bytes
    }
      or any WorksheetFile.save(_, saved) returned _ { identical(saved, sheet) }
      or any Console.print(text) returned _ { text == sheet.to_json() }
  }

  if state.app.revision > 0 and not state.file.is_seen_to_hold(state.app.found.sheet) {
    state.saved_revision = none
  }

  save_changes(edit state) catch e {
    Console.print(state.app.found.sheet.to_json())
    return io.report(1, "airflow: can't save the worksheet, so it's printed above: {e}")
  }

  code
}

pub fn main() -> u8 {
  claim after run_on_screen(_, _) returned _ { finish called }
  claim after run_on_screen(_, _) failed { finish called }

  options = cli.read<Options>("airflow") catch e { return cli.report(e) }
  (file, sheet) = storage.open(options.file.path()) catch e {
    return io.report(1, "airflow: {system.unquoted_line(e.reason)}")
  }

  var state = State { app: App.new(sheet), file }
  code: u8 = {
    match run_on_screen(edit state, report_path(options)) {
      :quit => 0
      :interrupted => 130  // as a shell reports Ctrl-C
    }
  } catch e {
    io.report(1, "airflow: can't use the terminal: {e}")
  }

  finish(edit state, code)
}
