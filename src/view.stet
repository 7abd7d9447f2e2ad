// What the screen shows, and what each key does.
import extra/term_ui as ui
import ./app { App }
import ./arrows { Arrow }
import ./cards
import ./dashboard
import ./delivery { Delivery, ticks_per_second }
import ./scene

const tick = 1s / ticks_per_second

pub fn show(edit app: App) {
  dashboard.show_meters(app.trip)
  ui.canvas((edit frame) => {
    scene.draw(edit frame, app)
    cards.draw(edit frame, app)
  })

  dashboard.show_advice(app)

  arrow = arrows.pressed()
  if app.question is none { play(edit app, arrow) } else { take_answer(edit app) }
  if app.has_quit { ui.quit() }
}

fn take_answer(edit app: App) {
  if is_letter_pressed('y') { app.go_ahead() }
  if is_letter_pressed('p') { app.go_back() }
}

fn play(edit app: App, arrow: Arrow?) {
  if app.is_moving() and ui.every("tick", tick) { app.tick() }
  if app.is_racing() { steer(edit app.trip, arrow) }
  if app.is_racing() and ui.is_pressed(:enter) { app.ring_bell() }
  handle_menu_keys(edit app, arrow)
}

fn handle_menu_keys(edit app: App, arrow: Arrow?) {
  match app.mode {
    :briefing => if is_right_pressed(arrow) or ui.is_pressed(:enter) or ui.is_pressed(:char(' ')) {
      app.set_off()
    }
    :playing => if is_letter_pressed('p') { app.pause() }
    :paused => if is_letter_pressed('p') { app.carry_on() }
    :summary => {}
  }

  if is_letter_pressed('r') { app.request(:restart) }
  if is_letter_pressed('n') { app.move_on() }
  if is_letter_pressed('t') { app.request(:new_shift) }
  if is_letter_pressed('q') { app.request(:quit) }
}

// A terminal doesn't say when a key is released, so a run goes on until it's stopped.
fn steer(edit trip: Delivery, arrow: Arrow?) {
  if is_right_pressed(arrow) { trip.run(:right) }
  if arrow == :left or is_letter_pressed('a') { trip.run(:left) }
  if arrow == :down or is_letter_pressed('s') { trip.stop() }
  if arrow == :up or ui.is_pressed(:char(' ')) or is_letter_pressed('w') { trip.jump() }
  if is_letter_pressed('b') { _ = trip.loosen_cap() }
}

fn is_right_pressed(arrow: Arrow?) -> Bool { arrow == :right or is_letter_pressed('d') }

// Letters work with Caps Lock on too.
fn is_letter_pressed(letter: Char) -> Bool {
  ui.is_pressed(:char(letter)) or ui.is_pressed(:char(letter.upper_ascii()))
}
