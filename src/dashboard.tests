import ./app { racing_app }
import ./delivery { on_doorstep_with }
import ./game { Game, tick }
import ./screenshot { Screenshot }
import ./shift { Shift }

test "at every reading, the gauge shows red just when the bottle would erupt" {
  reading = each(0..=100)
  var frame = Frame.new((40, 1))
  draw_gauge(edit frame, reading)
  shot = Screenshot(frame)
  expect shot.text(7, 0, 7).trim() == "{reading} psi"
  expect (shot.cell(9, 0).style.color == :red) == (reading >= 50)

  // The bar has a cell for each 5 psi, and its second half is red.
  lit_cells = if reading == 0 { 0 } else { min(reading / 5 + 1, 20) }
  expect shot.text(16, 0, 20) == "█".repeat(lit_cells) + "░".repeat(20 - lit_cells)
  for index in 0..20 {
    expect shot.cell(16 + index, 0).style.color == if index < 10 { :green } else { :red }
  }
}

test "with any amount of soda, the meter words it as the receipt does, and the bar stays put" {
  sips = each(0..=24)
  var frame = Frame.new((60, 2))
  draw_soda(edit frame, sips, 24 - sips)
  shot = Screenshot(frame)
  expect shot.text(7, 1, 9).trim() == sips.with_noun("sip", "sips")
  expect shot.text(16, 1, 24) == "▄".repeat(sips) + "_".repeat(24 - sips)
}

test "the clock turns red with 10 seconds left" {
  (seconds, is_red) = each((11, false), (10, true))
  var frame = Frame.new((18, 1))
  draw_clock(edit frame, on_doorstep_with(sips: 24, psi: 0, ticks_left: seconds * 40))
  shot = Screenshot(frame)
  expect shot.text(8, 0, 9) == "{seconds} s left"
  for column in 8..17 { expect (shot.cell(column, 0).style.color == :red) == is_red }
}

test "the meters show the gauge, the soda, the clock and the way to go" {
  var game = Game()
  game.press("db")
  lines = game.screen().lines().map(line => Text(line))
  expect lines[0].starts_with(" Gauge   7 psi  ██░░░░░░░░░░░░░░░░░░ ")
  expect lines[1].starts_with(" Soda   21 sips ▄▄▄▄▄▄▄▄▄▄▄▄▄▄▄▄▄▄▄▄▄___ 3 sprayed ")
  expect lines[0].contains("60 s left") and lines[1].contains("@··············⌂")
  game.wait(1s)
  expect game.screen().contains("59 s left")
}

test "on the doorstep, the map has the courier next to the door" {
  var game = Game()
  game.run_to_door()
  expect game.screen().lines()[1].trim_end().ends_with(" " + "─".repeat(14) + "@⌂")
}

test "on the doorstep, the warning lasts just as long as the gauge reads 50 or more" {
  var game = Game()
  game.run_to_door()
  game.press("s")
  while game.app.trip.bottle.gauge() >= 50 {
    screen = game.screen()
    expect screen.contains("Gauge  {game.app.trip.bottle.gauge()} psi  ███████████")
    expect screen.contains("would erupt!") and screen.contains("Stand still")
    game.wait(tick)
  }

  screen = game.screen()
  expect screen.contains("49 psi  ██████████░") and screen.contains("Safe to open")
  expect not screen.contains("would erupt!")
}

test "one sip is 1 sip on the meter and on the receipt, and none is 0 sips" {
  (psi, sips, meter) =
    each((69, "1 sip", " Soda    1 sip  ▄_"), (100, "0 sips", " Soda    0 sips __"))
  trip = on_doorstep_with(sips: 6, psi, ticks_left: 20 * 40)
  var game = Game(app: racing_app(:practice(:morning), trip))
  game.press("\r")
  game.wait_for_receipt()
  expect game.card_values(["Delivered", "TIP"]) == [sips, "$1.00"]
  if psi == 69 {
    expect game.card_values(["Sprayed", "For the show"]) == ["23 sips", "$0.85"]
  }

  expect game.screen().lines()[1].starts_with(meter)
}

// Each step is a choice of key, and a number of ticks to let pass.
type Steps = List<(u8, u8)> where it.size <= 20

test "whatever keys are pressed, the meters tell the truth and add up to 24 sips" (steps: Steps) {
  var game = Game((80, 8))
  keys = ["d", "a", "s", " ", "b", "\r", "p", "r", "n"]
  for (choice, ticks) in steps {
    game.press(keys[choice % keys.size])
    game.skip(ticks)

    screen = game.screen()
    numbers = screen.words().filter_map(word => word.to_int())
    [gauge, seconds, sips, ..] = numbers else panic("a meter is missing from {screen}")
    expect gauge == game.app.trip.bottle.gauge() and seconds == game.app.trip.seconds_left()
    expect if sips == 24 { not screen.contains("sprayed") } else { numbers[3] == 24 - sips }
  }
}

test "in practice, the bottom line offers a shift whenever the clock isn't running" {
  var game = Game()
  expect game.bottom_line().ends_with("N next order   T shift   Q quit")
  game.press("dp")
  expect game.bottom_line().ends_with("N next order   T take a shift   Q quit")
  game.press("p")
  game.skip(2400)
  expect game.bottom_line() == "R try again   N next order   T take a shift   Q quit"
}

test "the bottom line names the keys that matter in a shift" {
  var game = Game.on_shift(Shift.new(7))
  expect game.bottom_line()
    == "→ set off  ↓ stop  Space jump  B boost  R restart shift  T new shift  Q quit"

  game.press("d")
  expect game.bottom_line() == "←→ run   ↓ stop   Space jump   B boost   P pause   Q quit"
  while game.app.trip.stage is :on_roofs { game.skip(1) }
  expect game.bottom_line() == "Into the trash! Climbing back up…   P pause   Q quit"
  game.press("p")
  expect game.bottom_line()
    == "P carry on   N give up this order   R restart shift   T new shift   Q quit"

  game.press("n")
  expect game.bottom_line() == "R restart shift   T new shift   Q quit"
  game.wait_for_receipt()
  expect game.bottom_line() == "N next order   R restart shift   T new shift   Q quit"

  for _ in 0..4 {
    game.press("n")
    game.give_up()
  }

  expect game.bottom_line() == "N summary   R restart shift   T new shift   Q quit"
  game.press("n")
  expect game.bottom_line() == "N back to practice   R restart shift   T new shift   Q quit"
}

test "the advice for an empty bottle and for the doorstep fits, and names the keys" {
  var game = Game()
  game.run_to_door()
  expect game.bottom_line()
    == "Stand still until it's under 50 psi, or ring with Enter and duck.   ↓ stop"

  for _ in 0..8 {
    game.press("b")
    game.skip(80)
  }

  game.press("a")
  game.skip(30)
  expect game.bottom_line()
    == "The bottle is empty, so no more boosts.  ←→ run  ↓ stop  Space jump  P pause"
}
