// soda
//
// Runs Shaken Soda Delivery on the terminal until the player quits.
import cli
import io
import screen_io { ScreenIo }
import system
import terminal
import unix { SignalKind }
import extra/term_ui as ui
import ./app { App }
import ./record_file
import ./shift { Shift, ShiftNumber }
import ./view

// Carry a bottle of soda over the rooftops in a minute, without letting it erupt.
data Options {
  shift: ShiftNumber?,  // open on shift N, from 1 to 9999
  records: cli.File?,   // keep records in FILE, and not in ~/.shaken-soda-records.json
}

Options is cli.Cli { shift as "--shift N", records as "--records FILE" }

// How long the program has to finish after a signal such as SIGTERM.
const time_to_stop = 5s

// Takes over the terminal until the game ends, and saves the records along the way. Returns how it
// ended, and the signal that ended it, if one did.
fn play_and_save(edit app: App, records_path: Path?) -> (ui.Ending, SignalKind?) {
  terminal.full_screen(time_to_stop, screen => with ScreenIo = screen.io() {
    ending = ui.run(edit app, (edit draft, edit provider) => with ui.View = edit provider {
      view.show(edit draft)
      if draft.book.saving is :due { draft.book.save(records_path) }
    })

    // The last try comes while the terminal is still raw, so that a second Ctrl-C can't kill it.
    if app.book.saving is :failed(_) { app.book.save(records_path) }
    ending
  })
}

fn main() -> u8 {
  options = cli.read<Options>("soda") catch e { return cli.report(e) }
  var app = if options.shift is some(number) {
    App.new(:shift(Shift.new(number)))
  } else {
    App.new()
  }

  // With nothing yet to save, this reads the records, and finds out whether saving will work.
  records_path = options.records?.path() else record_file.default_path()
  app.book.save(records_path)

  (ending, received) = play_and_save(edit app, records_path) catch e {
    return io.report(1, "soda: can't use the terminal: {e}")
  }

  // If a signal stopped the program, it exits by that signal once main has returned.
  if received is some(signal) {
    Signals.exit_with_signal(signal)
  } else if app.book.saving is :failed(reason) {
    Log.line("soda: can't save records: {system.unquoted_line(reason)}")
  }

  match ending {
    :quit => 0
    :interrupted => 130  // as a shell reports Ctrl-C
  }
}
