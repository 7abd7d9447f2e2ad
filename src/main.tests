// These tests run the real main on a fake terminal. Time is simulated, so waiting takes no time.
import sockets { FakeSignals }
import system { FakeDisk, FakeEnv, FakeLog, FakeStdin, FakeStdout }
import unix { FakeTerminal }
import ./app { racing_app }
import ./delivery { on_doorstep_with }

with Env = FakeEnv.new(),
  Log = FakeLog.new(),
  Signals = FakeSignals.new(),
  Stdin = FakeStdin { input: [], stays_open: true },
  Stdout, Console = FakeStdout.new(),
  Terminal = FakeTerminal.new()

test "q quits, and the terminal is put back" {
  // If the q were lost, the program would rightly keep running.
  run_as_written()
  Stdin.after(1900ms, "db")
  Stdin.after(2s, "q")
  expect main() == 0 and Terminal.mode is :normal
  expect Stdout.out.contains("psi")
}

test "the game's clock keeps real time" {
  run_as_written()
  Stdin.after(1s, "ds")
  Stdin.after(4500ms, "q")
  expect main() == 0
  expect Stdout.out.contains("57 s left") and not Stdout.out.contains("56 s left")
}

test "Ctrl-C isn't a success" {
  run_as_written()
  Stdin.after(1s, "\x03")
  expect main() == 130
}

test "the terminal is put back after SIGTERM" {
  run_as_written()  // If the signal were lost, the program would rightly keep running.
  Signals.after(1s, :term)
  _ = main()
  expect Terminal.mode is :normal and Signals.exit_signal == :term
}

test "it says so if there's no terminal" {
  Terminal.attached = false
  expect main() == 1 and Log.lines.any(line => line.contains("can't use the terminal"))
}

test "with no home folder, the card says that records aren't being saved, and quitting says why" {
  run_as_written()
  Stdin.after(1s, "q")
  expect main() == 0 and Stdout.out.contains("Records aren't being saved.")
  expect Log.lines == ["soda: can't save records: there's no home folder"]
}

test "the next run shows the dollar for an eruption at the end of the minute as the best tip"
    with Fs, Disk, FileInfo, FileControl = FakeDisk.new() {
  run_as_written()
  trip = on_doorstep_with(sips: 21, psi: 60, ticks_left: 1)
  var earlier = racing_app(:practice(:morning), trip)
  earlier.tick()
  expect earlier.trip.receipt()?.for_the_show == 60 and earlier.book.saving is :due
  earlier.book.save("records")

  Env.arguments = ["--records", "records"]
  Stdin.after(1s, "q")
  expect main() == 0 and Stdout.out.contains("Your best tip here is $1.00.")
}

test "--shift opens on that shift's first order" {
  run_as_written()
  number = each("1", "9999")
  Env.arguments = ["--shift", number]
  Stdin.after(1s, "q")
  expect main() == 0
  for words in ["SHIFT {number} ", "Order 1 of 5", " 24 sips", " 10 psi", "60 s left", ".$0.00"] {
    expect Stdout.out.contains(words)
  }
}

test "any other value for --shift is refused, before the screen is taken over" {
  Env.arguments = ["--shift", each("0", "10000", "soda", "-1", "1.5", "", "99999999999999999999")]
  expect main() == 2 and Log.lines.any(line => line.contains("--shift"))
  expect Stdout.out.is_empty() and Terminal.mode is :normal
}

test "an unknown option is refused, before the screen is taken over" {
  Env.arguments = ["--fizz"]
  expect main() == 2 and Log.lines.any(line => line.contains("unknown option --fizz"))
  expect Stdout.out.is_empty() and Terminal.mode is :normal
}
