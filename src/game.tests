// A game for tests to play by its keys. A Session runs the view with no terminal.
import extra/term_ui as ui
import ./app { App, Job, Screen }
import ./autopilot { Autopilot }
import ./card_reader { values_on }
import ./delivery { Delivery }
import ./routes { Route }
import ./shift { Order, Shift }
import ./town { Plan, Town }
import ./view

pub const right = "\x1b[C"
pub const tick = 25ms

pub data Game { app: App, session: ui.Session }

pub fn Game.new(size: (Int, Int) = (80, 24), take app: App = App.new()) -> Game {
  var game = Game { app, session: ui.Session.new(size) }
  _ = game.screen()
  game
}

pub fn Game.on_shift(take shift: Shift) -> Game { Game(app: App.new(:shift(shift))) }

// The doorstep is a long drop from the shop, so a test can choose its tip. The goal is $22.59.
pub fn shift_next_door() -> Shift {
  town = Town.new([Plan { gap: 0, width: 20, height: 30 }, Plan { gap: 0, width: 45, height: 2 }])
  booking = Route.morning.booking()
  Shift.of(9, [819, 648, 480, 348, 216].map(par => Order { booking, town, par }))
}

// Looking

pub fn Game.screen(edit self) -> Text {
  @session.render((edit provider) => with ui.View = edit provider { view.show(edit @app) }).text()
}

pub fn Game.bottom_line(edit self) -> Text { @screen().lines()[23].trim() }

pub fn Game.card_values(edit self, names: [Str]) -> List<Text> { values_on(@screen(), names) }

pub fn Game.is_asking(edit self) -> Bool { @screen().contains("This shift will be lost.") }

pub fn Game.shift(self) -> Shift {
  :shift(shift) = @app.job else panic("it's practice")
  shift
}

pub fn Game.progress(self) -> (Job, Delivery, Screen) { (@app.job, @app.trip, @app.screen) }

// Keys and time

pub fn Game.press(edit self, keys: Str) {
  @session.send_keys(keys)
  _ = @screen()
}

pub fn Game.wait(edit self, time: Duration) {
  for _ in 0..time.ms() / tick.ms() {
    @session.advance(tick)
    _ = @screen()
  }
}

// Lets these ticks pass as `wait` does, but without drawing them, which would be slow.
pub fn Game.skip(edit self, ticks: Int) {
  for _ in 0..ticks {
    if @app.is_moving() { @app.tick() }
  }
}

// Returns how many ticks that took.
pub fn Game.skip_to_landing(edit self) -> Int {
  var ticks = 0
  while not @app.trip.courier.is_on_ground {
    @skip(1)
    ticks += 1
  }

  ticks
}

pub fn Game.wait_for_receipt(edit self) { @skip(60) }

// Playing orders

// Types the autopilot's move, and skips a tick.
pub fn Game.follow_autopilot(edit self) {
  if Autopilot { lead: 1 }.choose(@app.trip).key is some(key) { @press(key) }
  @skip(1)
}

pub fn Game.run_to_door(edit self) {
  while not @app.trip.is_on_doorstep() { @follow_autopilot() }
}

pub fn Game.make_clean_run(edit self) {
  @run_to_door()
  @press("s")
  while @app.trip.bottle.gauge() >= 50 { @skip(1) }
  @press("\r")
  @wait_for_receipt()
}

pub fn Game.give_up(edit self) {
  @press("dpn")
  @wait_for_receipt()
}

pub fn Game.next_order(edit self) {
  @wait_for_receipt()
  @press("n")
}

// The sips and the seconds to have left at the bell, and the least pressure.
pub data Ring { sips: Int, psi: Int = 0, seconds: Int }

// Passes the time on the doorstep of `shift_next_door`, and then rings.
pub fn Game.ring_with(edit self, ring: Ring) {
  Ring { sips, psi, seconds } = ring
  @press("d")
  while not @app.trip.is_on_doorstep() { @skip(1) }
  @press("s")
  while @app.trip.bottle.sips > sips {
    @press("b")
    @skip(45)
  }

  while @app.trip.seconds_left() > seconds or @app.trip.bottle.gauge() < psi {
    if @app.trip.bottle.gauge() < psi { @app.steer(:run(:left)) }
    @skip(1)
    if @app.trip.courier.is_running { @app.steer(:run(:right)) }
    @skip(1)
    @app.steer(:stop)
  }

  @press("\r")
}

// Gives up the first orders, and rings for the last ones. It doesn't wait for the fifth receipt.
pub fn Game.end_shift(edit self, rings: [Ring]) {
  for _ in rings.size..5 {
    @give_up()
    @press("n")
  }

  for index, ring in rings {
    if index > 0 { @next_order() }
    @ring_with(ring)
  }
}
