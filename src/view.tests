import ./game { Game, right }

test "an arrow or a letter starts a run that lasts until it's stopped" {
  var game = Game()
  game.press(each(right, "d", "D"))
  game.wait(500ms)
  game.press(each("\x1b[B", "s"))
  game.wait(100ms)
  expect game.app.trip.courier.column() == 26
  game.press(each("\x1b[D", "a"))
  game.wait(100ms)
  expect game.app.trip.courier.column() == 24
}

test "Space, Up and w jump for free, and b spends soda" {
  var game = Game()
  game.press(right)
  game.press(each(" ", "\x1b[A", "w"))
  expect not game.app.trip.courier.is_on_ground and game.screen().contains("24 sips")
  game.press("b")
  expect game.screen().contains("21 sips")
}

test "the game draws at any size" {
  var game = Game((each(0, 1, 30, 200), each(0, 1, 9, 60)))
  game.press("db")
  game.wait(50ms)
  expect game.app.trip.courier.column() == 17
}

test "the clock waits for the player to set off" {
  var game = Game()
  game.press("b")
  game.wait(1s)
  expect game.screen().contains("Order 1 of 3") and game.app.trip == App.new().trip
  game.press(each(right, "\r", " "))
  expect game.app.screen is :racing and not game.screen().contains("Order 1")
}

test "a key that's held down neither hurries the clock nor holds it up" {
  var game = Game((80, 8))
  game.press("d")
  key = each("d", "a", "s", " ", "b", "\r", "n", "x")
  for _ in 0..200 {
    game.session.advance(5ms)
    game.press(key)
  }

  expect game.app.trip.ticks_left == 59 * 40 and game.screen().contains("59 s left")
}

test "nothing moves or settles during a pause" {
  var game = Game()
  game.press("dsp")
  before = game.app.trip
  game.press("b a")
  game.wait(1s)
  expect game.screen().contains("PAUSED") and game.app.trip == before
  game.press("p")
  game.wait(tick)
  expect game.app.trip.ticks_left == before.ticks_left - 1
}

// Runs for half a second, and then sends these pieces with this long between them.
fn Game.running_with(pieces: [Str], gap: Duration) -> Game {
  var game = Game()
  game.press("d")
  game.wait(500ms)
  for index, piece in pieces {
    if index > 0 { game.wait(gap) }
    game.press(piece)
  }

  game
}

test "an arrow that comes late stops or jumps, and neither boosts nor turns the courier" {
  (letter, gap) = (each("B", "A"), each(80ms, 500ms))
  pieces = each("\x1b [{letter}", "\x1b[ {letter}", "\x1b [ {letter}")
  var game = Game.running_with(pieces.split(' ').list(), gap)
  courier = game.app.trip.courier
  expect game.screen().contains("24 sips") and courier.facing is :right
  expect (courier.is_running, courier.is_on_ground) == (letter == "A", letter == "B")
}

test "a capital B is one boost, alone or after Esc" {
  var game = Game.running_with(each("\x1b B", "B").split(' ').list(), 80ms)
  expect game.screen().contains("21 sips")
}

test "pressing jump twice on the way down neither slows the fall nor gives another jump" {
  var game = Game()
  game.press("ds ")
  game.skip(18)
  var one_press = Game(app: game.app)
  game.press(" ")
  game.skip(2)
  expect game.app.trip.courier.upward_speed < 0 and game.app.trip.courier.altitude() == 20 + 5

  game.press(" ")
  one_press.skip(2)
  for ticks in 21..=60 {
    game.skip(1)
    one_press.skip(1)
    expect game.app.trip.courier.y == one_press.app.trip.courier.y
    expect game.app.trip.courier.is_on_ground == (ticks >= 29)
  }
}

test "a boost goes the way that the courier has only just turned" {
  var game = Game()
  game.press("d")
  game.skip(60)
  expect game.app.trip.courier.column() == 46
  game.press("ab")
  expect game.skip_to_landing() == 34
  expect game.app.trip.courier.column() == 28 and game.screen().contains("21 sips")
}

test "Down stops the courier in its other form and with Alt, but not with Shift or Ctrl" {
  (keys, is_stopped) =
    each(("\x1bOB", true), ("\x1b[1;3B", true), ("\x1b[1;2B", false), ("\x1b[1;5B", false))
  var game = Game.running_with([keys], 0ms)
  expect game.app.trip.courier.is_running != is_stopped and game.screen().contains("24 sips")
}
