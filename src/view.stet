// What the screen shows, and what each key does.
import extra/term_ui as ui
import ./app { App }
import ./bottle { gas_per_psi }

pub fn show(edit app: App) {
  ui.label("{app.bottle.gauge()} psi, {app.bottle.sips} sips")
  if ui.is_pressed(:char(' '), help: "shake") { app.bottle.shake(10 * gas_per_psi) }
  if ui.is_pressed(:char('b'), help: "blast") { _ = app.bottle.blast() }
  if ui.is_pressed(:char('q'), help: "quit") { ui.quit() }
  ui.key_help()
}
