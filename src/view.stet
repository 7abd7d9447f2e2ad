// What the screen shows, and what each key does.
import extra/term_ui as ui
import ./app { App, Exit }
import ./arrows { Arrow }
import ./cards
import ./dashboard
import ./delivery { Delivery, ticks_per_second }
import ./scene
import ./shift { Shift, last_number }

const tick = 1s / ticks_per_second

pub fn show(edit app: App) {
  dashboard.show_meters(app.trip)
  ui.canvas((edit frame) => {
    scene.draw(edit frame, app)
    cards.draw(edit frame, app)
  })

  dashboard.show_advice(app)

  arrow = arrows.pressed()
  if app.question is some(exit) { return take_answer(edit app, exit) }

  if app.is_moving() and ui.every("tick", tick) { app.tick() }
  if app.is_racing() { steer(edit app.trip, arrow) }
  if app.is_racing() and ui.is_pressed(:enter) { app.ring_bell() }
  handle_menu_keys(edit app, arrow)
}

fn handle_menu_keys(edit app: App, arrow: Arrow?) {
  match app.mode {
    :briefing => if is_right_pressed(arrow) or ui.is_pressed(:enter) or ui.is_pressed(:char(' ')) {
      app.mode = :playing
      app.trip.run(:right)
    }
    :playing => if app.is_racing() and is_letter_pressed('p') { app.mode = :paused }
    :paused => if is_letter_pressed('p') { app.mode = :playing }
    :summary => {}
  }

  if app.can_restart() and is_letter_pressed('r') { ask_or_leave(edit app, :restart) }
  if is_letter_pressed('n') { app.move_on() }
  if not app.is_racing() and is_letter_pressed('t') { ask_or_leave(edit app, :new_shift) }
  if is_letter_pressed('q') { ask_or_leave(edit app, :quit) }
}

fn ask_or_leave(edit app: App, exit: Exit) {
  if app.is_shift_under_way() { app.question = exit } else { leave(edit app, exit) }
}

fn take_answer(edit app: App, exit: Exit) {
  if is_letter_pressed('y') { leave(edit app, exit) }
  if is_letter_pressed('p') { app.question = none }
}

fn leave(edit app: App, exit: Exit) {
  match exit {
    :quit => ui.quit()
    :restart => app.restart()
    :new_shift => app.take_order(:shift(Shift.new(1 + Random.below(last_number))))
  }
}

// A terminal doesn't say when a key is released, so a run goes on until it's stopped.
fn steer(edit trip: Delivery, arrow: Arrow?) {
  if is_right_pressed(arrow) { trip.run(:right) }
  if arrow == :left or is_letter_pressed('a') { trip.run(:left) }
  if arrow == :down or is_letter_pressed('s') { trip.stop() }
  if arrow == :up or ui.is_pressed(:char(' ')) or is_letter_pressed('w') { trip.jump() }
  if is_letter_pressed('b') { _ = trip.loosen_cap() }
}

fn is_right_pressed(arrow: Arrow?) -> Bool { arrow == :right or is_letter_pressed('d') }

// Letters work with Caps Lock on too.
fn is_letter_pressed(letter: Char) -> Bool {
  ui.is_pressed(:char(letter)) or ui.is_pressed(:char(letter.upper_ascii()))
}
