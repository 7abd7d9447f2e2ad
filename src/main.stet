// soda
//
// Runs Shaken Soda Delivery on the terminal until the player quits.
import cli
import io
import json
import screen_io { ScreenIo }
import system
import terminal
import extra/term_ui as ui
import ./app { App }
import ./record_file
import ./records { Records }
import ./shift { Shift, ShiftNumber }
import ./view

// Carry a bottle of soda over the rooftops in a minute, without letting it erupt.
data Options {
  shift: ShiftNumber?,  // open on shift N, from 1 to 9999
  records: cli.File?,   // keep records in FILE, and not in ~/.shaken-soda-records.json
}

Options is cli.Cli { shift as "--shift N", records as "--records FILE" }

// How long the program has to finish after a signal such as SIGTERM.
const time_to_stop = 5s

// There's no path if the player has no home folder.
fn sync_records(edit app: App, path: Path?) {
  app.save_problem = try_to_sync(path, edit app.records)
  app.is_save_due = false
}

// Returns what went wrong, if anything did.
fn try_to_sync(path: Path?, edit records: Records) -> Text? {
  file = path else return "there's no home folder"
  record_file.sync(file, edit records) catch e {
    return match e {
      // The error's own path may be the folder's, or a temporary file's.
      io.Error(error) => io.error(file, error.reason).unquoted()
      json.Error(_) => "{file.display()}: the file isn't understood"
    }
  }

  none
}

// Takes over the terminal, runs the view until it ends, and then puts the terminal back.
fn run_on_screen(edit app: App, records_path: Path?) -> ui.Ending {
  (ending, received) = terminal.full_screen(time_to_stop, screen => with ScreenIo = screen.io() {
    view_ending = ui.run(edit app, (edit draft, edit provider) => with ui.View = edit provider {
      view.show(edit draft)
      if draft.is_save_due { sync_records(edit draft, records_path) }
    })

    // The last try comes while the terminal is still raw, so that a second Ctrl-C can't kill it.
    if app.save_problem is not none { sync_records(edit app, records_path) }
    view_ending
  })

  // If a signal stopped the program, it exits by that signal once main has returned.
  if received is some(signal) {
    Signals.exit_with_signal(signal)
  } else if app.save_problem is some(problem) {
    Log.line("soda: can't save records: {system.unquoted_line(problem)}")
  }

  ending
}

fn main() -> u8 {
  options = cli.read<Options>("soda") catch e { return cli.report(e) }
  var app = if options.shift is some(number) {
    App.new(:shift(Shift.new(number)))
  } else {
    App.new()
  }

  records_path = options.records?.path() else record_file.default_path()
  sync_records(edit app, records_path)
  ending = run_on_screen(edit app, records_path) catch e {
    return io.report(1, "soda: can't use the terminal: {e}")
  }

  match ending {
    :quit => 0
    :interrupted => 130  // as a shell reports Ctrl-C
  }
}
