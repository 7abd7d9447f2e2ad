// What the screen shows, and what each key does.
import extra/term_ui as ui
import ./app { App }
import ./arrows { Arrow }
import ./cards
import ./dashboard
import ./delivery { ticks_per_second }
import ./scene

const tick = 1s / ticks_per_second

pub fn show(edit app: App) {
  dashboard.show_meters(app.trip)
  ui.canvas((edit frame) => {
    scene.draw(edit frame, app)
    cards.draw(edit frame, app)
  })

  dashboard.show_advice(app)

  arrow = arrows.pressed()
  if app.is_moving() and ui.every("tick", tick) { app.tick() }
  handle_keys(edit app, arrow)
  if app.has_quit { ui.quit() }
}

fn handle_keys(edit app: App, arrow: Arrow?) {
  match app.screen {
    :briefing => if is_right_pressed(arrow) or ui.is_pressed(:enter) or ui.is_pressed(:char(' ')) {
      app.set_off()
    }
    :racing => {
      steer(edit app, arrow)
      if ui.is_pressed(:enter) { app.ring_bell() }
      if is_letter_pressed('p') { app.pause() }
    }
    :paused => if is_letter_pressed('p') { app.carry_on() }
    :question(_, _) => {
      if is_letter_pressed('y') { app.go_ahead() }
      if is_letter_pressed('p') { app.go_back() }
    }
    :ending(_, _) | :receipt(_) | :summary(_, _) => {}
  }

  if is_letter_pressed('r') { app.request(:restart) }
  if is_letter_pressed('n') { app.move_on() }
  if is_letter_pressed('t') { app.request(:new_shift) }
  if is_letter_pressed('q') { app.request(:quit) }
}

// A terminal doesn't say when a key is released, so a run goes on until it's stopped.
fn steer(edit app: App, arrow: Arrow?) {
  if is_right_pressed(arrow) { app.steer(:run(:right)) }
  if arrow == :left or is_letter_pressed('a') { app.steer(:run(:left)) }
  if arrow == :down or is_letter_pressed('s') { app.steer(:stop) }
  if arrow == :up or ui.is_pressed(:char(' ')) or is_letter_pressed('w') { app.steer(:jump) }
  if is_letter_pressed('b') { app.steer(:boost) }
}

fn is_right_pressed(arrow: Arrow?) -> Bool { arrow == :right or is_letter_pressed('d') }

// Letters work with Caps Lock on too.
fn is_letter_pressed(letter: Char) -> Bool {
  ui.is_pressed(:char(letter)) or ui.is_pressed(:char(letter.upper_ascii()))
}
