// airflow FILE
//
// A room-by-room ventilation worksheet, which tests the way that air crosses each door.
import cli
import io
import screen_io { ScreenIo }
import terminal
import extra/term_ui as ui
import ./app { App }
import ./storage
import ./view

// Edits the laboratory airflow worksheet in FILE, which is made if it's missing.
data Options { file: cli.File }

Options is cli.Cli { file as "FILE" }

// How long the program has to finish after a signal such as SIGTERM.
const time_to_stop = 5s

// Takes over the terminal, runs the view until it ends, and then puts the terminal back.
fn run_on_screen(edit app: App) -> ui.Ending {
  (ending, received) = terminal.full_screen(time_to_stop, screen => with ScreenIo = screen.io() {
    ui.run(edit app, (edit draft, edit provider) => with ui.View = edit provider {
      view.show(edit draft)
    })
  })

  // If a signal stopped the program, it exits by that signal once main has returned.
  if received is some(signal) { Signals.exit_with_signal(signal) }
  ending
}

fn main() -> u8 {
  options = cli.read<Options>("airflow") catch e { return cli.report(e) }
  sheet = storage.load(options.file.path()) catch e {
    io.print_error("airflow: {e.reason}")
    return 1
  }

  var app = App.new(sheet) catch _ { panic("a worksheet is checked as it's loaded") }
  ending = run_on_screen(edit app) catch e {
    return io.report(1, "airflow: can't use the terminal: {e}")
  }

  match ending {
    :quit => 0
    :interrupted => 130  // as a shell reports Ctrl-C
  }
}
