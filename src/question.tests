// The question that Q, R and T ask before they throw a shift away.
import ./game { Game, tick }
import ./records { Records }
import ./shift { Shift }

type Point = on_card | running | in_alley | paused | dropping | on_receipt

// Gives up the orders before this one, and gets to this point of it.
fn Game.in_shift_at(order: Int, point: Point) -> Game {
  var game = Game.on_shift(Shift.new(42))
  for _ in 1..order {
    game.give_up()
    game.press("n")
  }

  match point {
    :on_card => {}
    :running => game.press("d")
    :in_alley => {
      game.press("d")
      while game.app.trip.stage is :on_roofs { game.skip(1) }
    }
    :paused => game.press("dp")
    :dropping => game.press("dpn")
    :on_receipt => game.give_up()
  }

  game
}

fn is_under_way_at(order: Int, point: Point) -> Bool {
  (order, point) is not (1, :on_card) | (5, :dropping | :on_receipt)
}

fn every_key_but_ctrl_c() -> List<Text> {
  var keys = List<Text>()
  for byte in 0..128 {
    if byte != 3 { keys.push("{Char(u8(byte))}") }
  }

  keys + ["A", "B", "C", "D", "H", "F", "3~", "15~"].map(rest => "\x1b[{rest}")
}

test "the question says what it's about, names just its two keys, and fits 80 by 24" {
  (key, title) = each(("q", "QUIT?"), ("r", "START THE SHIFT AGAIN?"), ("t", "TAKE A NEW SHIFT?"))
  var game = Game.in_shift_at(2, each(:paused, :on_receipt))
  game.press(key)
  for line in [title, "This shift will be lost.", "Y goes ahead. P goes back."] {
    expect game.screen().contains("  {line}")
  }

  expect game.bottom_line() == "Y go ahead and lose the shift   P go back"
}

test "Q in the middle of a jump on order 5 asks first, and P goes on with the jump" {
  var game = Game.on_shift(Shift.new(42))
  for _ in 0..4 {
    game.make_clean_run()
    game.press("n")
  }

  expect game.card_values(["Total so far"]) == ["$19.98"]
  game.press("d")
  while game.app.trip.courier.is_on_ground { game.follow_autopilot() }

  game.wait(200ms)
  (before, picture) = (game.progress(), game.screen())
  game.press("q")
  expect not game.session.has_quit() and game.is_asking()

  question = game.screen()
  game.wait(5s)
  for key in ["q", "b", "n", "r", "t", "\r"] {
    game.press(key)
    expect not game.session.has_quit() and game.screen() == question
  }

  game.press("p")
  expect game.progress() == before and game.screen() == picture
  expect not game.app.trip.courier.is_on_ground
  game.make_clean_run()
  expect game.card_values(["TIP", "Shift total"]) == ["$3.06", "$23.04"]
  game.press("q")
  expect game.session.has_quit() and game.app.book.records.best_total(42) == 2304
}

test "R and T ask from a receipt, a card or a pause, and Y goes ahead" {
  var game = Game.on_shift(Shift.new(42))
  game.make_clean_run()
  game.press("r")
  expect game.is_asking()
  game.press("p")
  expect game.card_values(["TIP"]) == ["$6.72"]

  game.press("nt")
  expect game.is_asking()
  game.press("p")
  expect game.screen().contains("Order 2 of 5") and game.card_values(["Total so far"]) == ["$6.72"]

  game.press("d")
  running = game.screen()
  for key in ["r", "t", "y"] {
    game.press(key)
    expect game.screen() == running and game.app.screen is :racing
  }

  game.press("pr")
  expect game.is_asking()
  game.press("p")
  expect game.screen().contains("PAUSED")

  game.press("ry")
  expect game.screen().contains("SHIFT 42") and game.screen().contains("Order 1 of 5")
  expect game.card_values(["Total so far"]) == ["$0.00"] and game.app.book.records == Records.new()
  game.press("q")
  expect game.session.has_quit()
}

test "Q, R and T ask just while a shift is under way, and Y does what was asked" {
  (order, point, key) = (each(1..=5), each(Point.all), each("q", "r", "T"))
  var game = Game.in_shift_at(order, point)
  if key != "q" and point is :running | :in_alley { return }

  game.press(key)
  expect game.is_asking() == is_under_way_at(order, point)
  if game.is_asking() { game.press(each("y", "Y")) }

  expect game.session.has_quit() == (key == "q")
  if key == "r" {
    expect game.progress() == Game.in_shift_at(1, :on_card).progress()
  }

  if key == "T" {
    expect game.shift().number != 42 and game.screen().contains("Order 1 of 5")
  }
}

test "no key but Ctrl-C throws away a shift that's under way, even if it's held down" {
  (order, point) = (each(1..=5), each(Point.all))
  if not is_under_way_at(order, point) { return }

  before = Game.in_shift_at(order, point)
  receipts = before.shift().receipts(before.app.trip.receipt())
  for key in every_key_but_ctrl_c() {
    var game = Game((2, 2), before.app)
    for _ in 0..3 { game.press(key) }
    expect not game.session.has_quit() and game.shift().orders == before.shift().orders
    expect game.shift().receipts(game.app.trip.receipt()).first_items(receipts.size) == receipts

    // The order in hand doesn't start again either.
    expect game.shift().earlier.size >= order
      or game.app.screen is not :briefing
      or before.app.screen is :briefing
  }
}

test "whatever is pressed while a question waits, backing out of it changes nothing" {
  (order, point, asked) = (each(1, 2, 5), each(Point.all), each("q", "r", "t"))
  if not is_under_way_at(order, point) or (asked != "q" and point is :running | :in_alley) {
    return
  }

  var game = Game((2, 2), Game.in_shift_at(order, point).app)
  game.wait(100ms)
  before = game.app
  game.press(asked)
  for key in every_key_but_ctrl_c() {
    // Ctrl-Z would suspend the Session for good, so whole_games.tests tries that one.
    if key.lower_ascii() is "y" | "p" | "\x1a" { continue }
    game.press(key)
    game.wait(tick)
  }

  game.press(each("p", "P"))
  after = game.app
  expect game.progress() == (before.job, before.trip, before.screen)
  expect after.book.records == before.book.records
  expect after.splashes.drops == before.splashes.drops and not game.session.has_quit()
}
