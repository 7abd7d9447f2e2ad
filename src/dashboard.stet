// The rows around the picture: the gauge, the soda and the clock above, and advice below.
import extra/term_ui as ui
import extra/tui { Frame, Style }
import ./app { App }
import ./art
import ./bottle { Psi, Sips, eruption_psi, is_in_the_red, max_psi }
import ./delivery { Delivery }

const psi_per_cell = 5
const hurry_seconds = 10
const map_width = 16

const plain = Style {}
const faint = Style { dim: true }
const alarm = Style { color: :red, bold: true }
const soda = Style { color: :numbered(art.soda_ink) }

pub fn show_meters(trip: Delivery) {
  ui.row(() => {
    ui.canvas(height: :fixed(2), (edit frame) => {
      draw_gauge(edit frame, trip.bottle.gauge())
      if trip.receipt() is some(receipt) {
        draw_soda(edit frame, receipt.serving.delivered, receipt.serving.sprayed)
      } else {
        if is_in_the_red(trip.bottle.gauge()) { frame.append(" would erupt!", alarm) }
        draw_soda(edit frame, trip.bottle.sips, trip.bottle.sprayed)
      }
    })

    ui.canvas(width: :fixed(map_width + 2), height: :fixed(2), (edit frame) => {
      draw_clock(edit frame, trip)
      draw_map(edit frame, trip)
    })
  })
}

fn draw_gauge(edit frame: Frame, reading: Psi) {
  is_red = is_in_the_red(reading)
  number = "{reading}".pad_start(3)
  frame.put(1, 0, "Gauge {number} psi  ", if is_red { alarm } else { Style { bold: true } })

  // A cell lights once the reading reaches its start, so the first red one lights at 50 exactly.
  for start in 0..max_psi by psi_per_cell {
    glyph = if reading > 0 and reading >= start { "█" } else { "░" }
    frame.append(glyph, Style { color: if start >= eruption_psi { :red } else { :green } })
  }
}

fn draw_soda(edit frame: Frame, sips: Sips, sprayed: Sips) {
  number = "{sips}".pad_start(3)
  noun = if sips == 1 { "sip" } else { "sips" }
  frame.put(1, 1, "Soda  {number} {noun.pad_end(4)} ", Style { bold: true })
  frame.append("▄".repeat(sips), soda)
  frame.append("_".repeat(sprayed), faint)
  if sprayed > 0 { frame.append(" {sprayed} sprayed", faint) }
}

fn draw_clock(edit frame: Frame, trip: Delivery) {
  seconds = trip.seconds_left()
  look = if seconds <= hurry_seconds { alarm } else { Style { bold: true } }
  frame.put(1, 0, "{seconds} s left".pad_start(map_width), look)
}

fn draw_map(edit frame: Frame, trip: Delivery) {
  behind = trip.courier.column() * (map_width - 1) / trip.town.door()
  frame.put(1, 1, "─".repeat(behind) + "@", Style { color: :yellow })
  frame.append("·".repeat(map_width - 2 - behind), faint)
  frame.append("⌂", plain)
}

pub fn show_advice(app: App) { ui.label(advice(app), align: :center) }

fn advice(app: App) -> Text {
  shift_keys = "R restart shift   T new shift   Q quit"
  match (app.screen, app.job) {
    (:briefing, :practice(_)) =>
      "→ set off   ↓ stop   Space jump   B boost   N next order   T shift   Q quit"
    (:briefing, :shift(_)) =>
      "→ set off  ↓ stop  Space jump  B boost  R restart shift  T new shift  Q quit"
    (:racing, :practice(_)) => advice_on_the_way(app.trip, "P pause   R restart   Q quit")
    (:racing, :shift(_)) => advice_on_the_way(app.trip, "P pause   Q quit")
    (:paused, :practice(_)) => "P carry on   R start again   N next order   T take a shift   Q quit"
    (:paused, :shift(_)) => "P carry on   N give up this order   {shift_keys}"
    (:ending(_, _) | :receipt(_), :practice(_)) =>
      "R try again   N next order   T take a shift   Q quit"
    (:ending(_, _), :shift(_)) => shift_keys
    (:receipt(_), :shift(shift)) if shift.is_on_last_order() => "N summary   {shift_keys}"
    (:receipt(_), :shift(_)) => "N next order   {shift_keys}"
    (:summary(_, _), _) => "N back to practice   {shift_keys}"
    (:question(_, _), _) => "Y go ahead and lose the shift   P go back"
  }
}

fn advice_on_the_way(trip: Delivery, menu_keys: Str) -> Text {
  if trip.stage is :in_alley(_) { return "Into the trash! Climbing back up…   {menu_keys}" }
  if trip.is_on_doorstep() {
    if not is_in_the_red(trip.bottle.gauge()) {
      return "Safe to open. Press Enter to ring the bell."
    }

    return "Stand still until it's under {eruption_psi} psi, or ring with Enter and duck.   ↓ stop"
  }

  if trip.bottle.sips == 0 {
    return "The bottle is empty, so no more boosts.  ←→ run  ↓ stop  Space jump  P pause"
  }

  "←→ run   ↓ stop   Space jump   B boost   {menu_keys}"
}
