// Earning par in real shifts. test/every_shift.stet checks them all, but not by the keys.
import /test/referee { play }
import ./game { Game }
import ./shift { Shift }
import ./tip { dollars }

const order_names: List<Str> = ["Par", "Total so far", "Goal"]

test "clean runs of shift 42 earn each order's par, and win it" {
  var game = Game.on_shift(Shift.new(42))
  pars = ["$6.72", "$5.76", "$4.50", "$3.00", "$3.06"]
  totals = ["$0.00", "$6.72", "$12.48", "$16.98", "$19.98", "$23.04"]
  for index, sips in [21, 18, 15, 12, 9] {
    expect game.screen().contains("SHIFT 42") and game.screen().contains("Order {index + 1} of 5")
    expect game.card_values(order_names) == [pars[index], totals[index], "$20.73"]
    game.make_clean_run()
    expect game.card_values(["Delivered", "TIP", "Par", "Shift total"])
      == ["{sips} sips", pars[index], pars[index], totals[index + 1]]

    game.press("n")
  }

  for line in [
    "SHIFT 42: YOU WON!",
    "Order  Delivered   Sprayed     Tip     Par",
    "1             21         3   $6.72   $6.72",
    "2             18         6   $5.76   $5.76",
    "3             15         9   $4.50   $4.50",
    "4             12        12   $3.00   $3.00",
    "5              9        15   $3.06   $3.06",
    "Total         75        45  $23.04  $23.04",
  ] {
    expect game.screen().contains(line)
  }

  expect game.card_values(["Goal"]) == ["$20.73"]
}

test "order 1 of shift 214 earns par on each column's first tick, and a little less on its last" {
  keys = "wwwbwwwwwwwwwwws\r"
  first = [80, 154, 224, 288, 379, 483, 569, 634, 695, 785, 836, 907, 975, 1034, 1095, 1189, 1271]
  last = [81, 155, 225, 289, 382, 485, 572, 636, 697, 787, 838, 909, 978, 1036, 1097, 1190, 1280]
  (ticks, seconds, cents) = each((first, 29, 819), (last, 28, 798))

  var game = Game.on_shift(Shift.new(214))
  game.press("d")
  for index, at in ticks {
    game.skip(at - (2400 - game.app.trip.ticks_left))
    game.press(keys[index..index + 1])
  }

  game.wait_for_receipt()
  expect game.card_values(["Delivered", "TIP", "Par"]) == ["21 sips", dollars(cents), "$8.19"]
  expect game.screen().contains("With {seconds} s left")
}

test "a tick late, order 5 of shift 1319 finds a sign yellow, and still gets across" {
  place = Shift.new(1319).orders[4].town
  expect not play(place, 0, :first_tick).has_met_yellow_sign

  late = play(place, 0, :last_tick)
  expect late.has_met_yellow_sign and late.trip.stage is :served
}
