import ./app { Job, app_on_receipt }
import ./card_reader { cents_on, value_on }
import ./delivery { Delivery, on_doorstep_with, served_with, wait }
import ./town { Plan, Town }

// The trip starts on the doorstep, so the bell can be rung at any time.
const next_door = Town.new([Plan { gap: 0, width: 45, height: 10 }])

fn drawn(app: App) -> Text {
  var frame = Frame.new((80, 21))
  draw(edit frame, app)
  frame.text()
}

// Returns the card's lines, without the blank ones.
fn card(app: App) -> List<Text> {
  drawn(app).lines().map(line => Text(line.trim())).filter(line => not line.is_empty())
}

fn in_practice(trip: Delivery) -> App { app_on_receipt(:practice(:morning), trip) }
fn receipt_card(trip: Delivery) -> List<Text> { card(in_practice(trip)) }

// Runs to and fro on the doorstep, which builds pressure.
fn pace(edit trip: Delivery, seconds: Int) {
  for _ in 0..seconds * 4 {
    trip.run(:right)
    wait(edit trip, 5)
    trip.run(:left)
    wait(edit trip, 5)
  }
}

test "at every second, the receipt's price for a sip is right, and multiplies out to its tip" {
  (seconds_left, boosts) = (each(0..=60), each(0..=2))
  if seconds_left > 60 - boosts { return }

  var trip = Delivery.new(next_door)
  for second in 0..60 - seconds_left {
    if second < boosts { _ = trip.loosen_cap() }
    wait(edit trip, 40)
  }

  trip.ring_bell()
  screen = drawn(in_practice(trip))
  sips = 24 - 3 * boosts
  expect value_on(screen, "Delivered") == "{sips} sips"
  expect cents_on(screen, "With {seconds_left} s left, a sip earns") == 10 + seconds_left
  expect cents_on(screen, "TIP") == sips * (10 + seconds_left)
}

test "the receipt for a delivery" {
  var trip = Delivery.new(next_door)
  pace(edit trip, 10)
  trip.ring_bell()
  expect receipt_card(trip) == [
    "PSSHT. DELIVERED!",
    "Mrs. Okafor:",
    "\"Ahh. Now that's a soda!\"",
    "Delivered..........................24 sips",
    "Sprayed.............................0 sips",
    "Opened at...........................22 psi",
    "With 50 s left, a sip earns..........$0.60",
    "TIP.................................$14.40",
    "Best here...........................$14.40",
  ]
}

test "the receipt for an eruption" {
  var trip = Delivery.new(next_door)
  pace(edit trip, 35)
  trip.ring_bell()
  expect receipt_card(trip) == [
    "KA-FOOSH! IT ERUPTED.",
    "Mrs. Okafor:",
    "\"It's in my EARS!\"",
    "Delivered..........................11 sips",
    "Sprayed............................13 sips",
    "Opened at...........................52 psi",
    "With 25 s left, a sip earns..........$0.35",
    "Soaked customer...............half the tip",
    "TIP..................................$1.92",
    "Best here............................$1.92",
  ]
}

test "the receipt for an eruption that's made up to a dollar" {
  expect receipt_card(served_with(sips: 9, psi: 58, seconds: 20)) == [
    "KA-FOOSH! IT ERUPTED.",
    "Mrs. Okafor:",
    "\"It's in my EARS!\"",
    "Delivered...........................3 sips",
    "Sprayed............................21 sips",
    "Opened at...........................58 psi",
    "With 20 s left, a sip earns..........$0.30",
    "Soaked customer...............half the tip",
    "For the show.........................$0.55",
    "TIP..................................$1.00",
    "Best here............................$1.00",
  ]
}

test "with no eruption, the customer's remark follows the sips delivered" {
  (sips, remark) = each(
    (0, "I don't recall ordering a bottle of air."),
    (3, "Is this a sample?"),
    (6, "Is this a sample?"),
    (9, "Thirsty work, was it?"),
    (12, "Thirsty work, was it?"),
    (15, "A bit light, but nice and fizzy."),
    (18, "Ahh. Now that's a soda!"),
  )

  expect receipt_card(served_with(sips, psi: 0, seconds: 20))[2] == "\"{remark}\""
}

test "a receipt's lines add up to its tip, and it has one for the show only if that adds anything" {
  (sips, psi) = (3 * each(0..=8), each(49, 50, 55, 80, 100))
  for seconds in 0..=60 {
    screen = drawn(in_practice(served_with(sips, psi, seconds)))
    amount = value_on(screen, "Delivered") else panic("there are no sips")
    delivered = amount.cut(' ').0.to_int() else panic("{amount} isn't a number of sips")
    rate = cents_on(screen, "With {seconds} s left, a sip earns") else panic("there's no rate")
    divisor = if value_on(screen, "Soaked customer") == "half the tip" { 2 } else { 1 }
    added = cents_on(screen, "For the show")
    expect added != 0
    expect cents_on(screen, "TIP") == delivered * rate / divisor + (added else 0)
  }
}

test "eight boosts empty the bottle, a ninth does nothing, and the receipt shows no tip" {
  var trip = Delivery.new(next_door)
  pace(edit trip, 30)
  for boost in 1..=9 {
    expect (trip.loosen_cap() > 0) == (boost <= 8)
    expect trip.bottle.sips == max(24 - 3 * boost, 0)
    wait(edit trip, 80)
  }

  trip.ring_bell()
  screen = drawn(in_practice(trip))
  expect receipt_card(trip)[0] == "NOT A DROP LEFT."
  expect value_on(screen, "Sprayed") == "24 sips" and cents_on(screen, "TIP") == 0
}

test "the receipt for a dropped bottle" {
  var trip = App.new().trip
  wait(edit trip, 2400)
  expect receipt_card(trip) == [
    "TIME'S UP. YOU DROPPED THE BOTTLE.",
    "Mrs. Okafor:",
    "\"Forget it. I'll have tea.\"",
    "Delivered...........................0 sips",
    "Sprayed............................24 sips",
    "TIP..................................$0.00",
    "Best here............................$0.00",
  ]
}

test "a bottle that's dropped in the red earns nothing for the show" {
  var trip = on_doorstep_with(sips: 21, psi: 60, ticks_left: 40)
  if each(true, false) {
    trip.give_up()
  } else {
    trip.run(:left)
    wait(edit trip, 39)
    expect trip.bottle.gauge() >= 60 and not trip.is_on_doorstep()
    wait(edit trip, 1)
  }

  job: Job = each(:shift(Shift.new(7)), :practice(:morning))
  expect card(app_on_receipt(job, trip))[3..6] == [
    "Delivered...........................0 sips",
    "Sprayed............................24 sips",
    "TIP..................................$0.00",
  ]
}

test "the order card gives the numbers that the game plays by" {
  lines = card(App.new())
  expect lines.has("Order 1 of 3: 24 sips, in one minute, to")
  expect lines.has("B loosens the cap: 3 sips for a boost")
  expect lines.has("At 50 psi or more, it erupts at the door.")
}

test "with every line that it can have, each of a shift's cards fits 80 by 24" {
  var shift = Shift.new(9999), trip = Delivery.new(next_door)
  has_show = each(false, true)
  pace(edit trip, if has_show { 50 } else { 35 })
  trip.ring_bell()
  expect receipt_card(trip).any(line => line.starts_with("For the show")) == has_show
  for _ in 0..4 {
    shift = shift.after(trip.receipt() else panic("it didn't ring"))
  }

  var app = app_on_receipt(:shift(shift), trip)
  app.book.saving = :failed("it's full")
  match each("receipt", "summary", "order") {
    "summary" => app.move_on()
    "order" => app.request(:restart)
    else => {}
  }

  (title, lines) = words(app) else panic("there's no card")
  expect lines.all(line => line.size <= 42)
  expect card(app)
    == [title] + lines.filter(line => not line.is_empty()) + ["Records aren't being saved."]
}
