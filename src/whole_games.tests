// These tests run whole games on a simulated machine, and most are about the records file.
import unix { SignalKind }
import server/scenarios {
  HostProcess, main_host, read_file, remove_file, set_disk_fault, wait, write_file,
}
import ./autopilot { Autopilot }
import ./card_reader { value_on, values_on }
import ./delivery { Delivery }
import ./machine { on_machine, open_game, press, screen }
import ./routes { Route }
import ./shift { Shift }
import ./town { Town }

const home_file = "/home/ann/.shaken-soda-records.json"

// Types a clean run, with each key between two ticks, and stands on the doorstep until there's no
// more than `psi` and `seconds` left. The terminal is tiny meanwhile, since drawing is slow.
fn run_to_bell(game: HostProcess, take place: Town, seconds: Int = 60, psi: Int = 49) {
  var trip = Delivery.new(place)
  game.resize(2, 2)
  press(game, "d", 12ms)
  trip.run(:right)
  pilot = Autopilot { lead: 1 }
  while not trip.is_on_doorstep() {
    if pilot.choose(trip).key is some(key) { game.type_text(key) }
    pilot.play_tick(edit trip)
    wait(25ms)
  }

  game.type_text("s")
  trip.stop()
  while trip.bottle.gauge() > psi or trip.seconds_left() > seconds {
    _ = trip.tick()
    wait(25ms)
  }

  game.resize(80, 24)
}

fn expect_on_screen(game: HostProcess, lines: [Str]) {
  shown = screen(game)
  for line in lines { expect shown.contains(line) }
}

// What the game printed once it had put the screen back.
fn last_words(game: HostProcess) -> Text {
  output = game.terminal_output()
  Text(output.cut_text("\x1b[?1049l").1 else panic("it didn't put the screen back"))
}

test "--help names both options, and doesn't take over the screen" with scenarios {
  run_as_written()
  on_machine(() => {
    game = open_game("--help")
    output = game.terminal_output()
    expect game.exit_code() == 0 and not output.contains("\x1b")
    expect output.contains("--shift N") and output.contains("--records FILE")
  })
}

test "two games on one file keep each other's records, though both are killed" with scenarios {
  run_as_written()
  on_machine(() => {
    (first, second) = (open_game("--records ours"), open_game("--records ours"))
    run_to_bell(first, Route.morning.town(), 26)
    press(first, "\r")
    run_to_bell(second, Route.morning.town(), 20)
    press(second, "\r", 2s)
    expect value_on(screen(second), "TIP") == "$5.40"
    press(second, "n")
    run_to_bell(second, Route.sunset.town(), 16)
    press(second, "\r")
    first.signal(:kill)
    second.signal(:kill)

    third = open_game("--records ours")
    expect screen(third).contains("Your best tip here is $6.48.")
    press(third, "n")
    expect screen(third).contains("Your best tip here is $3.90.")
    expect not screen(third).contains("being saved") and read_file(home_file) is none
  })
}

test "a shift is saved in the home folder, even with Q straight after its last bell"
    with scenarios {
  run_as_written()
  on_machine(() => {
    game = open_game("--shift 42")
    for _ in 0..4 {
      press(game, "dpn", 2s)
      press(game, "n")
    }

    run_to_bell(game, Shift.new(42).orders[4].town)
    expect read_file(home_file) is none
    game.type_text("\rq")
    expect game.wait_for_exit(1s) == 0 and read_file(home_file) is not none
    expect value_on(screen(open_game("--shift 42")), "Best total") == "$3.06"
  })
}

test "what's added for the show wins shift 42, and is saved in its best total" with scenarios {
  run_as_written()
  on_machine(() => {
    (game, orders) = (open_game("--shift 42"), Shift.new(42).orders)
    for order in orders[..4] {
      run_to_bell(game, order.town)
      press(game, "\r", 2s)
      press(game, "n")
    }

    expect value_on(screen(game), "Total so far") == "$19.98"
    run_to_bell(game, orders[4].town, seconds: 26, psi: 57)
    press(game, "\r", 2s)
    expect screen(game).contains("With 26 s left")
    expect values_on(screen(game), ["Delivered", "Opened at", "For the show", "TIP", "Shift total"])
      == ["3 sips", "57 psi", "$0.46", "$1.00", "$20.98"]

    press(game, "n")
    expect_on_screen(game, [
      "SHIFT 42: YOU WON!",
      "5              3        21   $1.00   $3.06",
      "Total         69        51  $20.98  $23.04",
    ])

    expect value_on(screen(game), "Goal") == "$20.73"
    game.signal(:kill)
    expect value_on(screen(open_game("--shift 42")), "Best total") == "$20.98"
    expect value_on(screen(open_game()), "Shifts won") == "1"
  })
}

test "a file that holds hello is left alone, and the game plays on" with scenarios {
  run_as_written()
  on_machine([("greeting", "hello".bytes)], () => {
    game = open_game("--records greeting")
    expect screen(game).contains("Records aren't being saved.")
    run_to_bell(game, Route.morning.town(), 26)
    press(game, "\r", 2s)
    expect screen(game).contains("TIP") and screen(game).contains("Records aren't being saved.")
    press(game, "r")
    expect screen(game).contains("Your best tip here is $6.48.")
    expect screen(game).contains("Records aren't being saved.")
    game.type_text("q")
    expect game.wait_for_exit(1s) == 0 and read_file("greeting") == "hello"
  })
}

test "a practice tip of nothing doesn't make a records file" with scenarios {
  run_as_written()
  on_machine(() => {
    game = open_game()
    game.resize(2, 2)
    press(game, "ds", 62s)
    game.resize(80, 24)
    wait(100ms)
    expect screen(game).contains("TIME'S UP") and value_on(screen(game), "TIP") == "$0.00"
    game.type_text("q")
    expect game.wait_for_exit(1s) == 0 and read_file(home_file) is none
  })
}

test "a signal doesn't cut a slow save short" with scenarios {
  run_as_written()
  on_machine(() => {
    game = open_game()
    run_to_bell(game, Route.morning.town(), 26)
    set_disk_fault(:slow(100ms))
    press(game, "\r", 50ms)
    game.signal(:term)
    expect game.wait_for_exit(5s) is not none
    set_disk_fault(:ok)
    expect screen(open_game()).contains("Your best tip here is $6.48.")
  })
}

test "from the question, Y quits and so does Ctrl-C, and the shift records nothing" with scenarios {
  run_as_written()
  (key, exit_code) = each(("y", 0), ("\x03", 130))
  on_machine(() => {
    game = open_game("--shift 42")
    press(game, "dq")
    expect game.exit_code() is none and screen(game).contains("This shift will be lost.")
    game.type_text(key)
    expect game.wait_for_exit(1s) == exit_code and read_file(home_file) is none
  })
}

test "the question is still waiting after Ctrl-Z" with scenarios {
  run_as_written()
  on_machine(() => {
    game = open_game("--shift 42")
    press(game, "dq")
    question = screen(game)
    press(game, "\x1a", 5s)
    game.signal(:cont)
    wait(100ms)
    expect screen(game) == question
    press(game, "p")
    expect screen(game).contains("60 s left") and not screen(game).contains("will be lost")
  })
}

test "Q saves a shift once an empty file is out of the way, or else says why not" with scenarios {
  run_as_written()
  is_removed = each(true, false)
  on_machine([("scores", "".bytes)], () => {
    game = open_game("--shift 42 --records scores")
    for order in Shift.new(42).orders {
      run_to_bell(game, order.town)
      press(game, "\r", 2s)
      press(game, "n")
    }

    expect_on_screen(game, ["$23.04  $23.04", "Records aren't being saved."])
    if is_removed { remove_file("scores") }
    game.type_text("q")
    expect game.wait_for_exit(1s) == 0
    if is_removed {
      expect last_words(game) == ""
      expect value_on(screen(open_game("--shift 42 --records scores")), "Best total") == "$23.04"
      expect value_on(screen(open_game("--records scores")), "Shifts won") == "1"
    } else {
      expect read_file("scores") == ""
      expect last_words(game) == "soda: can't save records: scores: the file isn't understood\r\n"
    }
  })
}

table Trouble    | path: Str      | reason: Str {
  not_understood | "scores"       | "the file isn't understood"
  missing_folder | "saves/scores" | "no such file or folder"
  denied         | "scores"       | "access is denied"
  full_disk      | "scores"       | "the disk is full"
}

fn set_trouble(trouble: Trouble, is_on: Bool) {
  match trouble {
    :not_understood => if is_on { write_file("scores", "hello") } else { remove_file("scores") }
    :missing_folder => if not is_on { write_file("saves/other", "") }
    :denied => main_host().edit_disk((edit disk) => {
      disk.denied = if is_on { ["scores"] } else { [] }
    })
    :full_disk => set_disk_fault(if is_on { :full } else { :ok })
  }
}

type Goodbye = keys(Text, Int) | signal(SignalKind)

test "however the game ends, a record is saved if it can be by then" with scenarios {
  run_as_written()
  (trouble, is_mended) = (each(Trouble.all), each(true, false))
  goodbye: Goodbye =
    each(:keys("q", 0), :keys("rdqy", 0), :keys("\x03", 130), :signal(:hup), :signal(:term))
  on_machine(() => {
    set_trouble(trouble, true)
    arguments = "--shift 7 --records {trouble.path}"
    game = open_game(arguments)
    game.resize(2, 2)
    for _ in 0..5 {
      press(game, "dpn", 2s)
      press(game, "n")
    }

    if is_mended { set_trouble(trouble, false) }
    match goodbye {
      :keys(keys, exit_code) => {
        game.type_text(keys)
        expect game.wait_for_exit(1s) == exit_code
        complaint = "soda: can't save records: {trouble.path}: {trouble.reason}\r\n"
        expect last_words(game) == if is_mended { "" } else { complaint }
      }
      :signal(kind) => {
        game.signal(kind)
        expect game.wait_for_exit(1s) == Int(kind.exit_code()) and last_words(game) == ""
      }
    }

    if not is_mended {
      expect read_file(trouble.path) == if trouble is :not_understood { "hello" } else { none }
      set_trouble(trouble, false)
    }

    expect screen(open_game(arguments)).contains("Best total") == is_mended
  })
}
