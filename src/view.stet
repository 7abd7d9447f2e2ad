// What the screen shows, and what each key does.
import extra/term_ui as ui
import ./app { App }
import ./dashboard
import ./delivery { Delivery, ticks_per_second }
import ./scene

const tick = 1s / ticks_per_second

pub fn show(edit app: App) {
  dashboard.show_meters(app.trip)
  ui.canvas((edit frame) => scene.draw(edit frame, app.route, app.trip))
  dashboard.show_advice(app.trip)

  if ui.every("tick", tick) { _ = app.trip.tick() }
  steer(edit app.trip)
  if is_letter_pressed('q') { ui.quit() }
}

// A terminal doesn't say when a key is released, so a run goes on until it's stopped.
fn steer(edit trip: Delivery) {
  if ui.is_pressed(:right) or is_letter_pressed('d') { trip.run(:right) }
  if ui.is_pressed(:left) or is_letter_pressed('a') { trip.run(:left) }
  if ui.is_pressed(:down) or is_letter_pressed('s') { trip.stop() }
  if ui.is_pressed(:up) or ui.is_pressed(:char(' ')) or is_letter_pressed('w') { trip.jump() }
  if is_letter_pressed('b') { _ = trip.loosen_cap() }
  if ui.is_pressed(:enter) { trip.ring_bell() }
}

// Letters work with Caps Lock on too.
fn is_letter_pressed(letter: Char) -> Bool {
  ui.is_pressed(:char(letter)) or ui.is_pressed(:char(letter.upper_ascii()))
}
