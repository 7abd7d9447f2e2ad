import ./game { Game, Ring, shift_next_door }
import ./records { Records }
import ./tip { dollars }

test "the goal is nine tenths of the pars, rounded down, and reaching it wins" {
  order = Shift.new(1).order()
  shift = Shift.of(1, [819, 648, 480, 348, 216].map(par => Order { ..order, par }))
  expect shift.total_par() == 2511 and shift.goal() == 2259
  expect shift.is_won_by(2259) and not shift.is_won_by(2258)
}

test "each order has one more sign than the last, and another customer" (number: ShiftNumber) {
  orders = Shift.new(number).orders
  signs = orders.map(order => order.town.buildings.count(building => building.sign_psi is not none))
  expect signs == [1, 2, 3, 4, 5]
  expect Set.of(orders.map(order => order.booking.customer)).size == 5
}

test "the customer and the time of day vary from shift to shift" {
  firsts = List.filled_by(12, index => Shift.new(index + 1).order().booking)
  expect Set.of(firsts.map(booking => booking.customer)).size > 6
  expect Set.of(firsts.map(booking => booking.time_of_day)).size == 3
}

// Friends compare totals by number, so this has to stay as it is from one version to the next.
test "shift 42 is always the same" {
  shift = Shift.new(42)
  expect shift == Shift.new(42)
  expect shift.orders.map(order => (order.booking.customer, order.town.door(), order.par)) == [
    ("Mr. Baptiste", 714, 672),
    ("Granny Gorski", 797, 576),
    ("Madame Laurent", 817, 450),
    ("Uncle Pavlos", 892, 300),
    ("Ms. Dhillon", 778, 306),
  ]
}

test "the summary lists an order that was given up in its place, and R starts again from there" {
  var game = Game.on_shift(Shift.new(42))
  for index in 0..5 {
    if index == 1 { game.give_up() } else { game.make_clean_run() }
    game.press("n")
  }

  expect game.screen().contains("2              0        24   $0.00   $5.76")
  expect game.screen().contains("Total         57        63  $17.28  $23.04")
  expect game.screen().contains("NO WIN")
  game.press("r")
  expect game.app.job == :shift(Shift.new(42)) and game.screen().contains("Order 1 of 5")
}

test "an eruption adds its halved tip to the total, and R then starts again with no record" {
  var game = Game.on_shift(shift_next_door())
  game.ring_with(Ring { sips: 21, seconds: 26 })
  game.next_order()
  expect game.card_values(["Total so far"]) == ["$7.56"]

  game.ring_with(Ring { sips: 18, psi: 55, seconds: 20 })
  game.wait_for_receipt()
  expect game.card_values(["Opened at", "Delivered", "Sprayed", "TIP", "Shift total"])
    == ["55 psi", "8 sips", "16 sips", "$1.20", "$8.76"]

  game.press("ry")
  expect game.screen().contains("SHIFT 9") and game.screen().contains("Order 1 of 5")
  expect game.card_values(["Total so far"]) == ["$0.00"] and game.app.book.records == Records.new()
}

// Each step is a choice of keys, and a number of ticks to let pass.
type ShiftSteps = List<(u8, u8)> where it.size <= 40

test "whatever keys are pressed, a shift's total is the tips of its trips" (steps: ShiftSteps) {
  var game = Game.on_shift(shift_next_door())
  var tips = List<Int>(), was_over = false, best: Int? = none

  // Keys by chance seldom get through five orders, so some runs begin at the last.
  for _ in 0..each(0, 4) {
    game.ring_with(Ring { sips: 24, seconds: 50 })
    game.next_order()
    tips.push(24 * 60)
  }

  keys = ["d", "\r", "n", "d", "\r", "n", "p", "b", "\r", "n", "s", "ry"]
  for (choice, ticks) in steps {
    key = keys[choice % keys.size]
    if key == "ry" and game.app.screen is not :racing { tips.clear() }
    game.press(key)
    if game.app.job is :practice(_) { break }
    game.skip(Int(ticks) + 60)

    if game.app.trip.receipt() is some(receipt) and not was_over { tips.push(receipt.tip) }
    was_over = game.app.trip.is_over()
    if tips.size == 5 { best = max(best else 0, tips.sum()) }
    expect game.app.book.records.best_total(9) == best

    total = dollars(tips.sum())
    match game.app.screen {
      :briefing => expect game.card_values(["Total so far"]) == [total]
      :summary(_, _) => expect tips.size == 5 and game.screen().contains("{total}  $25.11")
      else => if was_over { expect game.card_values(["Shift total"]) == [total] }
    }
  }
}
