// The cards that lie over the picture: the order, the pause, the receipt, a shift's summary, and
// the question before a shift is thrown away.
import extra/tui { Frame, Style }
import ./app { App, Request }
import ./art
import ./bookings { Booking }
import ./bottle { Serving, eruption_psi, full_sips, sips_per_blast }
import ./delivery { Receipt }
import ./picture
import ./records { Records }
import ./routes { Route }
import ./shift { Shift, order_count }
import ./tip { Cents, cents_per_sip, dollars }

const card_width = 46
const game_title = "SHAKEN SODA DELIVERY"

pub fn draw(edit frame: Frame, app: App) {
  (title, lines) = words(app) else return
  warning: List<Text> = if app.book.saving is :failed(_) {
    ["Records aren't being saved."]
  } else {
    []
  }

  // After a trip, a card keeps clear of the door, on the right, and otherwise of the shop.
  column = if app.trip.is_over() {
    frame.columns / 2 - card_width + 7
  } else {
    min(frame.columns / 3, frame.columns - card_width)
  }

  draw_card(edit frame, max(0, column), title, lines + warning)
}

// Returns the title and the lines of the card that's showing.
fn words(app: App) -> (Text, List<Text>)? {
  match app.screen {
    :briefing => match app.job {
      :practice(route) => (game_title, practice_lines(route, app.book.records))
      :shift(shift) => ("{game_title}: SHIFT {shift.number}", shift_lines(shift, app.book.records))
    }
    :racing | :ending(_, _) => none
    :paused => ("PAUSED", ["The clock and the gauge are waiting."])
    :receipt(receipt) => (verdict(app, receipt), receipt_lines(app, receipt))
    :summary(shift, last) => summary(shift, last, app.book.records)
    :question(request, _) =>
      (question_title(request), ["This shift will be lost.", "", "Y goes ahead. P goes back."])
  }
}

table question_title(request: Request) -> Str {
  :quit      => "QUIT?"
  :restart   => "START THE SHIFT AGAIN?"
  :new_shift => "TAKE A NEW SHIFT?"
}

fn draw_card(edit frame: Frame, column: Int, title: Str, lines: [Text]) {
  paper = picture.style(art.black_ink, art.foam_ink)
  heading = Style { ..picture.style(art.black_ink, art.soda_ink), bold: true }
  top = max(0, (frame.rows - lines.size - 3) / 3)
  frame.put(column, top, "  {title}".pad_end(card_width), heading)
  for row in 0..lines.size + 2 {
    frame.put(column, top + 1 + row, "  {lines.get(row - 1) else ""}".pad_end(card_width), paper)
  }
}

fn practice_lines(route: Route, records: Records) -> List<Text> {
  var lines = order_lines(route.booking(), Int(route) + 1, Route.all.size)
  lines.push("")
  if records.best_tip(route) > 0 {
    lines.push("Your best tip here is {dollars(records.best_tip(route))}.")
  }

  lines.push(shifts_won(records))
  lines
}

fn shift_lines(shift: Shift, records: Records) -> List<Text> {
  var lines = order_lines(shift.order().booking, shift.earlier.size + 1, order_count)
  lines.extend([
    "",
    entry("Par", dollars(shift.order().par)),
    entry("Total so far", dollars(shift.total(none))),
  ])

  lines + targets(shift, records)
}

fn targets(shift: Shift, records: Records) -> List<Text> {
  var lines: List<Text> = [entry("Goal", dollars(shift.goal()))]
  if records.best_total(shift.number) is some(best) {
    lines.push(entry("Best total", dollars(best)))
  }

  lines
}

fn shifts_won(records: Records) -> Text { entry("Shifts won", "{records.shifts_won()}") }

fn order_lines(booking: Booking, position: Int, count: Int) -> List<Text> {
  [
    "Order {position} of {count}: {full_sips} sips, in one minute, to",
    "{booking.customer}, {booking.address}.",
    "",
    "Running and hard landings build pressure.",
    "Standing still lets it settle.",
    "",
    "B loosens the cap: {sips_per_blast} sips for a boost",
    "that's as strong as the gauge is high.",
    "",
    "At {eruption_psi} psi or more, it erupts at the door.",
  ]
}

fn verdict(app: App, receipt: Receipt) -> Str {
  if app.trip.stage is :dropped {
    has_given_up = app.trip.ticks_left > 0
    return if has_given_up {
      "YOU GAVE UP AND DROPPED THE BOTTLE."
    } else {
      "TIME'S UP. YOU DROPPED THE BOTTLE."
    }
  }

  if receipt.serving.has_erupted { return "KA-FOOSH! IT ERUPTED." }
  if receipt.serving.delivered == 0 { "NOT A DROP LEFT." } else { "PSSHT. DELIVERED!" }
}

fn receipt_lines(app: App, receipt: Receipt) -> List<Text> {
  (trip, serving) = (app.trip, receipt.serving)
  remark = if trip.stage is :dropped { "Forget it. I'll have tea." } else { remark_on(serving) }
  var lines: List<Text> = [
    "{app.job.booking().customer}:",
    "\"{remark}\"",
    "",
    entry("Delivered", serving.delivered.with_noun("sip", "sips")),
    entry("Sprayed", serving.sprayed.with_noun("sip", "sips")),
  ]

  if trip.stage is :served {
    lines.push(entry("Opened at", "{trip.bottle.gauge()} psi"))
    rate = dollars(cents_per_sip(trip.seconds_left()))
    lines.push(entry("With {trip.seconds_left()} s left, a sip earns", rate))
  }

  if serving.has_erupted { lines.push(entry("Soaked customer", "half the tip")) }
  if receipt.for_the_show > 0 {
    lines.push(entry("For the show", dollars(receipt.for_the_show)))
  }

  lines.extend(["", entry("TIP", dollars(receipt.tip))])
  match app.job {
    :practice(route) => lines.push(entry("Best here", dollars(app.book.records.best_tip(route))))
    :shift(shift) => lines.extend([
      entry("Par", dollars(shift.order().par)),
      entry("Shift total", dollars(shift.total(receipt))),
    ])
  }

  lines
}

fn summary(shift: Shift, last: Receipt, records: Records) -> (Text, List<Text>) {
  (receipts, total) = (shift.receipts(last), shift.total(last))
  var lines: List<Text> = [summary_row("Order", "Delivered", "Sprayed", "Tip", "Par")]
  for index, receipt in receipts {
    lines.push(results("{index + 1}", [receipt], receipt.tip, shift.orders[index].par))
  }

  lines.extend([results("Total", receipts, total, shift.total_par()), ""])
  lines.extend(targets(shift, records))
  lines.push(shifts_won(records))

  outcome = if shift.is_won_by(total) { "YOU WON!" } else { "SHORT OF THE GOAL. NO WIN." }
  ("SHIFT {shift.number}: {outcome}", lines)
}

fn results(name: Str, receipts: [Receipt], tip: Cents, par: Cents) -> Text {
  delivered = receipts.sum(receipt => receipt.serving.delivered)
  sprayed = receipts.sum(receipt => receipt.serving.sprayed)
  summary_row(name, "{delivered}", "{sprayed}", dollars(tip), dollars(par))
}

fn summary_row(name: Str, delivered: Str, sprayed: Str, tip: Str, par: Str) -> Text {
  "{name.pad_end(5)}{delivered.pad_start(11)}{sprayed.pad_start(10)}{tip.pad_start(8)}{par.pad_start(8)}"
}

fn entry(name: Str, value: Str) -> Text { name.pad_end(card_width - 4 - value.size, '.') + value }

fn remark_on(serving: Serving) -> Str {
  if serving.has_erupted { return "It's in my EARS!" }
  match serving.delivered {
    0 => "I don't recall ordering a bottle of air."
    1..=6 => "Is this a sample?"
    7..=12 => "Thirsty work, was it?"
    13..=17 => "A bit light, but nice and fizzy."
    else => "Ahh. Now that's a soda!"
  }
}
