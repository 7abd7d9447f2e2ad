import ./game { Game, Ring, right, shift_next_door }
import ./records { Records }
import ./routes { Route }
import ./shift { Shift }
import ./tip { dollars }

test "an arrow or a letter starts a run that lasts until it's stopped" {
  var game = Game()
  game.press(each(right, "d", "D"))
  game.wait(500ms)
  game.press(each("\x1b[B", "s"))
  game.wait(100ms)
  expect game.app.trip.courier.column() == 26
  game.press(each("\x1b[D", "a"))
  game.wait(100ms)
  expect game.app.trip.courier.column() == 24
}

test "Space, Up and w jump for free, and b spends soda" {
  var game = Game()
  game.press(right)
  game.press(each(" ", "\x1b[A", "w"))
  expect not game.app.trip.courier.is_on_ground and game.screen().contains("24 sips")
  game.press("b")
  expect game.screen().contains("21 sips")
}

test "the game draws at any size" {
  var game = Game((each(0, 1, 30, 200), each(0, 1, 9, 60)))
  game.press("db")
  game.wait(50ms)
  expect game.app.trip.courier.column() == 17
}

test "the clock waits for the player to set off" {
  var game = Game()
  game.press("b")
  game.wait(1s)
  expect game.screen().contains("Order 1 of 3") and game.app.trip == App.new().trip
  game.press(each(right, "\r", " "))
  expect game.app.screen is :racing and not game.screen().contains("Order 1")
}

test "a key that's held down neither hurries the clock nor holds it up" {
  var game = Game((80, 8))
  game.press("d")
  key = each("d", "a", "s", " ", "b", "\r", "n", "x")
  for _ in 0..200 {
    game.session.advance(5ms)
    game.press(key)
  }

  expect game.app.trip.ticks_left == 59 * 40 and game.screen().contains("59 s left")
}

test "nothing moves or settles during a pause" {
  var game = Game()
  game.press("dsp")
  before = game.app.trip
  game.press("b a")
  game.wait(1s)
  expect game.screen().contains("PAUSED") and game.app.trip == before
  game.press("p")
  game.wait(tick)
  expect game.app.trip.ticks_left == before.ticks_left - 1
}

const receipt_names: List<Str> = ["Delivered", "Sprayed", "Opened at", "TIP", "Best here"]

test "patience at the door pays, and the best tip is kept for each order" {
  var game = Game()
  game.run_to_door()
  game.press("s")
  game.wait(2s)
  game.press("\r")
  game.wait(1500ms)
  expect game.screen().contains("DELIVERED!") and game.screen().contains("With 26 s left")
  expect game.card_values(receipt_names) == ["18 sips", "6 sips", "47 psi", "$6.48", "$6.48"]

  game.press("r")
  game.run_to_door()
  game.press("\r")
  game.wait(1500ms)
  expect game.screen().contains("IT ERUPTED") and game.screen().contains("With 28 s left")
  expect game.card_values(receipt_names) == ["8 sips", "16 sips", "55 psi", "$1.52", "$6.48"]
  expect game.screen().contains("Soda    8 sips ▄▄▄▄▄▄▄▄________________ 16 sprayed")
  expect not game.screen().contains("would erupt!")

  game.press("n")
  expect game.screen().contains("Order 2 of 3") and not game.screen().contains("best tip")
  game.press("nn")
  expect game.screen().contains("Your best tip here is $6.48.")
}

const order_names: List<Str> = ["Par", "Total so far", "Goal"]

test "clean runs of shift 42 earn each order's par, and win it" {
  var game = Game.on_shift(Shift.new(42))
  pars = ["$6.72", "$5.76", "$4.50", "$3.00", "$3.06"]
  totals = ["$0.00", "$6.72", "$12.48", "$16.98", "$19.98", "$23.04"]
  for index, sips in [21, 18, 15, 12, 9] {
    expect game.screen().contains("SHIFT 42") and game.screen().contains("Order {index + 1} of 5")
    expect game.card_values(order_names) == [pars[index], totals[index], "$20.73"]
    game.make_clean_run()
    expect game.card_values(["Delivered", "TIP", "Par", "Shift total"])
      == ["{sips} sips", pars[index], pars[index], totals[index + 1]]

    game.press("n")
  }

  for line in [
    "SHIFT 42: YOU WON!",
    "Order  Delivered   Sprayed     Tip     Par",
    "1             21         3   $6.72   $6.72",
    "2             18         6   $5.76   $5.76",
    "3             15         9   $4.50   $4.50",
    "4             12        12   $3.00   $3.00",
    "5              9        15   $3.06   $3.06",
    "Total         75        45  $23.04  $23.04",
    "Goal................................$20.73",
  ] {
    expect game.screen().contains(line)
  }
}

test "the summary lists an order that was given up in its place, and R starts again from there" {
  var game = Game.on_shift(Shift.new(42))
  for index in 0..5 {
    if index == 1 { game.give_up() } else { game.make_clean_run() }
    game.press("n")
  }

  expect game.screen().contains("2              0        24   $0.00   $5.76")
  expect game.screen().contains("Total         57        63  $17.28  $23.04")
  expect game.screen().contains("NO WIN")
  game.press("r")
  expect game.app.job == :shift(Shift.new(42)) and game.screen().contains("Order 1 of 5")
}

test "an eruption adds its halved tip to the total, and R then starts again with no record" {
  var game = Game.on_shift(shift_next_door())
  game.ring_with(Ring { sips: 21, seconds: 26 })
  game.next_order()
  expect game.card_values(["Total so far"]) == ["$7.56"]

  game.ring_with(Ring { sips: 18, psi: 55, seconds: 20 })
  game.wait_for_receipt()
  expect game.card_values(["Opened at", "Delivered", "Sprayed", "TIP", "Shift total"])
    == ["55 psi", "8 sips", "16 sips", "$1.20", "$8.76"]

  game.press("ry")
  expect game.screen().contains("SHIFT 9") and game.screen().contains("Order 1 of 5")
  expect game.card_values(["Total so far"]) == ["$0.00"] and game.app.records == Records.new()
}

test "a shift's best total only rises, and its win counts once" {
  var game = Game.on_shift(shift_next_door())
  expect not game.screen().contains("Best total")
  game.end_shift([
    Ring { sips: 24, psi: 53, seconds: 22 },
    Ring { sips: 18, seconds: 49 },
    Ring { sips: 18, seconds: 49 },
  ])

  expect not game.screen().contains("TIP")
  game.press("r")
  expect game.card_values(["Goal", "Best total"]) == ["$22.59", "$23.00"]

  for (seconds, total, best) in [(15, "$18.00", "$23.00"), (40, "$24.00", "$24.00")] {
    game.end_shift([Ring { sips: 24, seconds: 40 }, Ring { sips: 24, seconds }])
    game.next_order()
    expect game.screen().contains("{total}  $25.11")
    expect game.card_values(["Best total", "Shifts won"]) == [best, "1"]
    game.press("r")
  }

  expect Route.all.all(route => game.app.records.best_tip(route) == 0)
}

test "the fifth order ends a shift however it ends, and practice cards count the wins" {
  var game = Game.on_shift(shift_next_door())
  for _ in 0..4 {
    game.ring_with(Ring { sips: 24, seconds: 50 })
    game.next_order()
  }

  game.press("ds")
  expect game.app.records == Records.new()
  if each(true, false) { game.press("pn") } else { game.skip(2400) }
  expect game.app.records.best_total(9) == 4 * 24 * 60

  game.next_order()
  game.press("n")
  expect game.screen().contains("Order 1 of 3") and game.card_values(["Shifts won"]) == ["1"]
  expect not game.screen().contains("best tip")
}

test "a shift that's lost has a best total, and isn't counted as won" {
  var game = Game.on_shift(shift_next_door())
  game.end_shift([Ring { sips: 24, seconds: 40 }])
  game.next_order()
  expect game.card_values(["Best total", "Shifts won"]) == ["$12.00", "0"]
}

// Each step is a choice of keys, and a number of ticks to let pass.
type ShiftSteps = List<(u8, u8)> where it.size <= 40

test "whatever keys are pressed, a shift's total is the tips of its trips" (steps: ShiftSteps) {
  var game = Game.on_shift(shift_next_door())
  var tips = List<Int>(), was_over = false, best: Int? = none

  // Keys by chance seldom get through five orders, so some runs begin at the last.
  for _ in 0..each(0, 4) {
    game.ring_with(Ring { sips: 24, seconds: 50 })
    game.next_order()
    tips.push(24 * 60)
  }

  keys = ["d", "\r", "n", "d", "\r", "n", "p", "b", "\r", "n", "s", "ry"]
  for (choice, ticks) in steps {
    key = keys[choice % keys.size]
    if key == "ry" and game.app.screen is not :racing { tips.clear() }
    game.press(key)
    if game.app.job is :practice(_) { break }
    game.skip(Int(ticks) + 60)

    if game.app.trip.receipt() is some(receipt) and not was_over { tips.push(receipt.tip) }
    was_over = game.app.trip.is_over()
    if tips.size == 5 { best = max(best else 0, tips.sum()) }
    expect game.app.records.best_total(9) == best

    total = dollars(tips.sum())
    match game.app.screen {
      :briefing => expect game.card_values(["Total so far"]) == [total]
      :summary(_, _) => expect tips.size == 5 and game.screen().contains("{total}  $25.11")
      else => if was_over { expect game.card_values(["Shift total"]) == [total] }
    }
  }
}

// Runs for half a second, and then sends these pieces with this long between them.
fn Game.running_with(pieces: [Str], gap: Duration) -> Game {
  var game = Game()
  game.press("d")
  game.wait(500ms)
  for index, piece in pieces {
    if index > 0 { game.wait(gap) }
    game.press(piece)
  }

  game
}

test "an arrow that comes late stops or jumps, and neither boosts nor turns the courier" {
  (letter, gap) = (each("B", "A"), each(80ms, 500ms))
  pieces = each("\x1b [{letter}", "\x1b[ {letter}", "\x1b [ {letter}")
  var game = Game.running_with(pieces.split(' ').list(), gap)
  courier = game.app.trip.courier
  expect game.screen().contains("24 sips") and courier.facing is :right
  expect (courier.is_running, courier.is_on_ground) == (letter == "A", letter == "B")
}

test "a capital B is one boost, alone or after Esc" {
  var game = Game.running_with(each("\x1b B", "B").split(' ').list(), 80ms)
  expect game.screen().contains("21 sips")
}

test "order 1 of shift 214 earns par on each column's first tick, and a little less on its last" {
  keys = "wwwbwwwwwwwwwwws\r"
  first = [80, 154, 224, 288, 379, 483, 569, 634, 695, 785, 836, 907, 975, 1034, 1095, 1189, 1271]
  last = [81, 155, 225, 289, 382, 485, 572, 636, 697, 787, 838, 909, 978, 1036, 1097, 1190, 1280]
  (ticks, seconds, cents) = each((first, 29, 819), (last, 28, 798))

  var game = Game.on_shift(Shift.new(214))
  game.press("d")
  for index, at in ticks {
    game.skip(at - (2400 - game.app.trip.ticks_left))
    game.press(keys[index..index + 1])
  }

  game.wait_for_receipt()
  expect game.card_values(["Delivered", "TIP", "Par"]) == ["21 sips", dollars(cents), "$8.19"]
  expect game.screen().contains("With {seconds} s left")
}

test "pressing jump twice on the way down neither slows the fall nor gives another jump" {
  var game = Game()
  game.press("ds ")
  game.skip(18)
  var one_press = Game(app: game.app)
  game.press(" ")
  game.skip(2)
  expect game.app.trip.courier.upward_speed < 0 and game.app.trip.courier.altitude() == 20 + 5

  game.press(" ")
  one_press.skip(2)
  for ticks in 21..=60 {
    game.skip(1)
    one_press.skip(1)
    expect game.app.trip.courier.y == one_press.app.trip.courier.y
    expect game.app.trip.courier.is_on_ground == (ticks >= 29)
  }
}

test "a boost goes the way that the courier has only just turned" {
  var game = Game()
  game.press("d")
  game.skip(60)
  expect game.app.trip.courier.column() == 46
  game.press("ab")
  expect game.skip_to_landing() == 34
  expect game.app.trip.courier.column() == 28 and game.screen().contains("21 sips")
}

test "Down stops the courier in its other form and with Alt, but not with Shift or Ctrl" {
  (keys, is_stopped) =
    each(("\x1bOB", true), ("\x1b[1;3B", true), ("\x1b[1;2B", false), ("\x1b[1;5B", false))
  var game = Game.running_with([keys], 0ms)
  expect game.app.trip.courier.is_running != is_stopped and game.screen().contains("24 sips")
}
