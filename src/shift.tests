import /test/referee { play }

test "the goal is nine tenths of the pars, rounded down, and reaching it wins" {
  order = Shift.new(1).order()
  shift = Shift.of(1, [819, 648, 480, 348, 216].map(par => Order { ..order, par }))
  expect shift.total_par() == 2511 and shift.goal() == 2259
  expect shift.is_won_by(2259) and not shift.is_won_by(2258)
}

test "each order has one more sign than the last, and another customer" (number: ShiftNumber) {
  orders = Shift.new(number).orders
  signs = orders.map(order => order.town.buildings.count(building => building.boost is not none))
  expect signs == [1, 2, 3, 4, 5]
  expect Set.of(orders.map(order => order.booking.customer)).size == 5
}

test "the customer and the time of day vary from shift to shift" {
  firsts = List.filled_by(12, index => Shift.new(index + 1).order().booking)
  expect Set.of(firsts.map(booking => booking.customer)).size > 6
  expect Set.of(firsts.map(booking => booking.time_of_day)).size == 3
}

// Friends compare totals by number, so this has to stay as it is from one version to the next.
test "shift 42 is always the same" {
  shift = Shift.new(42)
  expect shift == Shift.new(42)
  expect shift.orders.map(order => (order.booking.customer, order.town.door(), order.par)) == [
    ("Mr. Baptiste", 714, 672),
    ("Granny Gorski", 797, 576),
    ("Madame Laurent", 817, 450),
    ("Uncle Pavlos", 892, 300),
    ("Ms. Dhillon", 778, 306),
  ]
}

test "a tick late, order 5 of shift 1319 finds a sign yellow, and still gets across" {
  place = Shift.new(1319).orders[4].town
  expect not play(place, 0, :first_tick).has_met_yellow_sign

  late = play(place, 0, :last_tick)
  expect late.has_met_yellow_sign and late.trip.stage is :served
}
