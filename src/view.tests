// A Session runs the view with no terminal.
import ./autopilot { Autopilot }

const right = "\x1b[C"

type Game { app: App, session: ui.Session }

fn Game.new(size: (Int, Int) = (80, 24)) -> Game {
  var game = Game { app: App.new(), session: ui.Session.new(size) }
  _ = game.screen()
  game
}

fn Game.screen(edit self) -> Text {
  @session.render((edit provider) => with ui.View = edit provider { show(edit @app) }).text()
}

fn Game.press(edit self, keys: Str) {
  @session.send_keys(keys)
  _ = @screen()
}

fn Game.wait(edit self, time: Duration) {
  for _ in 0..time.ms() / tick.ms() {
    @session.advance(tick)
    _ = @screen()
  }
}

test "an arrow or a letter starts a run that lasts until it's stopped" {
  var game = Game()
  game.press(each(right, "d", "D"))
  game.wait(500ms)
  game.press(each("\x1b[B", "s"))
  game.wait(100ms)
  expect game.app.trip.courier.column() == 26
  game.press(each("\x1b[D", "a"))
  game.wait(100ms)
  expect game.app.trip.courier.column() == 24
}

test "Space, Up and w jump for free, and b spends soda" {
  var game = Game()
  game.press(each(" ", "\x1b[A", "w"))
  expect not game.app.trip.courier.is_on_ground and game.screen().contains("24 sips")
  game.press("b")
  expect game.screen().contains("21 sips")
}

test "the game draws at any size" {
  var game = Game((each(0, 1, 30, 200), each(0, 1, 9, 60)))
  game.press("db")
  game.wait(50ms)
  expect game.app.trip.courier.column() == 17
}

test "the meters show the gauge, the soda, the clock and the way to go" {
  var game = Game()
  game.press("b")
  lines = game.screen().lines().map(line => Text(line))
  expect lines[0].starts_with(" Gauge   7 psi  ██░░░░░░░░░░░░░░░░░░ ")
  expect lines[1].starts_with(" Soda   21 sips ▄▄▄▄▄▄▄▄▄▄▄▄▄▄▄▄▄▄▄▄▄___ 3 sprayed ")
  expect lines[0].contains("60 s left") and lines[1].contains("@··············⌂")
  game.wait(1s)
  expect game.screen().contains("59 s left")
}

// Types the autopilot's moves until it stands on the doorstep. Only the ticks are skipped, since
// drawing each of them would be slow.
fn Game.run_to_door(edit self) {
  while not @app.trip.is_on_doorstep() {
    match Autopilot { lead: 1 }.choose(@app.trip) {
      :run => @press(right)
      :jump => @press(" ")
      :boost => @press("b")
      :ring | :wait => {}
    }

    _ = @app.trip.tick()
  }
}

test "on the doorstep, the warning lasts just as long as the gauge reads 50 or more" {
  var game = Game()
  game.run_to_door()
  game.press("s")
  while game.app.trip.bottle.gauge() >= 50 {
    screen = game.screen()
    expect screen.contains("Gauge  {game.app.trip.bottle.gauge()} psi  ███████████")
    expect screen.contains("would erupt!") and screen.contains("Stand still")
    game.wait(tick)
  }

  screen = game.screen()
  expect screen.contains("49 psi  ██████████░") and screen.contains("Safe to open")
  expect not screen.contains("would erupt!")
}
