import ./game { Game, right }

test "an arrow or a letter starts a run that lasts until it's stopped" {
  var game = Game()
  game.press(each(right, "d", "D"))
  game.wait(500ms)
  game.press(each("\x1b[B", "s"))
  game.wait(100ms)
  expect game.app.trip.courier.column() == 26
  game.press(each("\x1b[D", "a"))
  game.wait(100ms)
  expect game.app.trip.courier.column() == 24
}

test "Space, Up and w jump for free, and b spends soda" {
  var game = Game()
  game.press(right)
  game.press(each(" ", "\x1b[A", "w"))
  expect not game.app.trip.courier.is_on_ground and game.screen().contains("24 sips")
  game.press("b")
  expect game.screen().contains("21 sips")
}

test "the game draws at any size" {
  var game = Game((each(0, 1, 30, 200), each(0, 1, 9, 60)))
  game.press("db")
  game.wait(50ms)
  expect game.app.trip.courier.column() == 17
}

test "the clock waits for the player to set off" {
  var game = Game()
  game.press("b")
  game.wait(1s)
  expect game.screen().contains("Order 1 of 3") and game.app.trip == App.new().trip
  game.press(each(right, "\r", " "))
  expect game.app.screen is :racing and not game.screen().contains("Order 1")
}

test "a key that's held down neither hurries the clock nor holds it up" {
  var game = Game((80, 8))
  game.press("d")
  key = each("d", "a", "s", " ", "b", "\r", "n", "x")
  for _ in 0..200 {
    game.session.advance(5ms)
    game.press(key)
  }

  expect game.app.trip.ticks_left == 59 * 40 and game.screen().contains("59 s left")
}

test "nothing moves or settles during a pause" {
  var game = Game()
  game.press("dsp")
  before = game.app.trip
  game.press("b a")
  game.wait(1s)
  expect game.screen().contains("PAUSED") and game.app.trip == before
  game.press("p")
  game.wait(tick)
  expect game.app.trip.ticks_left == before.ticks_left - 1
}

test "pressing jump twice on the way down neither slows the fall nor gives another jump" {
  var game = Game()
  game.press("ds ")
  game.skip(18)
  var one_press = Game(app: game.app)
  game.press(" ")
  game.skip(2)
  expect game.app.trip.courier.upward_speed < 0 and game.app.trip.courier.altitude() == 20 + 5

  game.press(" ")
  one_press.skip(2)
  for ticks in 21..=60 {
    game.skip(1)
    one_press.skip(1)
    expect game.app.trip.courier.y == one_press.app.trip.courier.y
    expect game.app.trip.courier.is_on_ground == (ticks >= 29)
  }
}

test "a boost goes the way that the courier has only just turned" {
  var game = Game()
  game.press("d")
  game.skip(60)
  expect game.app.trip.courier.column() == 46
  game.press("ab")
  expect game.skip_to_landing() == 34
  expect game.app.trip.courier.column() == 28 and game.screen().contains("21 sips")
}
