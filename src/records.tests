// The records that are earned by playing. record_file.tests has the tests of saving them.
import ./game { Game, Ring, shift_next_door }

const receipt_names: List<Str> = ["Delivered", "Sprayed", "Opened at", "TIP", "Best here"]

test "patience at the door pays, and the best tip is kept for each order" {
  var game = Game()
  game.run_to_door()
  game.press("s")
  game.wait(2s)
  game.press("\r")
  game.wait(1500ms)
  expect game.screen().contains("DELIVERED!") and game.screen().contains("With 26 s left")
  expect game.card_values(receipt_names) == ["18 sips", "6 sips", "47 psi", "$6.48", "$6.48"]

  game.press("r")
  game.run_to_door()
  game.press("\r")
  game.wait(1500ms)
  expect game.screen().contains("IT ERUPTED") and game.screen().contains("With 28 s left")
  expect game.card_values(receipt_names) == ["8 sips", "16 sips", "55 psi", "$1.52", "$6.48"]
  expect game.screen().contains("Soda    8 sips ▄▄▄▄▄▄▄▄________________ 16 sprayed")
  expect not game.screen().contains("would erupt!")

  game.press("n")
  expect game.screen().contains("Order 2 of 3") and not game.screen().contains("best tip")
  game.press("nn")
  expect game.screen().contains("Your best tip here is $6.48.")
}

test "a shift's best total only rises, and its win counts once" {
  var game = Game.on_shift(shift_next_door())
  expect not game.screen().contains("Best total")
  game.end_shift([
    Ring { sips: 24, psi: 53, seconds: 22 },
    Ring { sips: 18, seconds: 49 },
    Ring { sips: 18, seconds: 49 },
  ])

  expect not game.screen().contains("TIP")
  game.press("r")
  expect game.card_values(["Goal", "Best total"]) == ["$22.59", "$23.00"]

  for (seconds, total, best) in [(15, "$18.00", "$23.00"), (40, "$24.00", "$24.00")] {
    game.end_shift([Ring { sips: 24, seconds: 40 }, Ring { sips: 24, seconds }])
    game.next_order()
    expect game.screen().contains("{total}  $25.11")
    expect game.card_values(["Best total", "Shifts won"]) == [best, "1"]
    game.press("r")
  }

  expect Route.all.all(route => game.app.book.records.best_tip(route) == 0)
}

test "the fifth order ends a shift however it ends, and practice cards count the wins" {
  var game = Game.on_shift(shift_next_door())
  for _ in 0..4 {
    game.ring_with(Ring { sips: 24, seconds: 50 })
    game.next_order()
  }

  game.press("ds")
  expect game.app.book.records == Records.new()
  if each(true, false) { game.press("pn") } else { game.skip(2400) }
  expect game.app.book.records.best_total(9) == 4 * 24 * 60

  game.next_order()
  game.press("n")
  expect game.screen().contains("Order 1 of 3") and game.card_values(["Shifts won"]) == ["1"]
  expect not game.screen().contains("best tip")
}

test "a shift that's lost has a best total, and isn't counted as won" {
  var game = Game.on_shift(shift_next_door())
  game.end_shift([Ring { sips: 24, seconds: 40 }])
  game.next_order()
  expect game.card_values(["Best total", "Shifts won"]) == ["$12.00", "0"]
}
