// A Session runs the view with no terminal.

const right = "\x1b[C"

type Game { app: App, session: ui.Session }

fn Game.new(size: (Int, Int) = (80, 24)) -> Game {
  var game = Game { app: App.new(), session: ui.Session.new(size) }
  _ = game.screen()
  game
}

fn Game.screen(edit self) -> Text {
  @session.render((edit provider) => with ui.View = edit provider { show(edit @app) }).text()
}

fn Game.press(edit self, keys: Str) {
  @session.send_keys(keys)
  _ = @screen()
}

fn Game.wait(edit self, time: Duration) {
  for _ in 0..time.ms() / tick.ms() {
    @session.advance(tick)
    _ = @screen()
  }
}

test "an arrow or a letter starts a run that lasts until it's stopped" {
  var game = Game()
  game.press(each(right, "d", "D"))
  game.wait(500ms)
  game.press(each("\x1b[B", "s"))
  game.wait(100ms)
  expect game.app.trip.courier.column() == 26
  game.press(each("\x1b[D", "a"))
  game.wait(100ms)
  expect game.app.trip.courier.column() == 24
}

test "Space, Up and w jump for free, and b spends soda" {
  var game = Game()
  game.press(each(" ", "\x1b[A", "w"))
  expect not game.app.trip.courier.is_on_ground and game.screen().contains("24 sips")
  game.press("b")
  expect game.screen().contains("21 sips")
}

test "the game draws at any size" {
  var game = Game((each(0, 1, 30, 200), each(0, 1, 9, 60)))
  game.press("db")
  game.wait(50ms)
  expect game.app.trip.courier.column() == 17
}
