import ./delivery { on_doorstep_with }
import ./game { Game }

test "a dropped bottle sprays for a second and a half, unless it was empty" {
  sips = each(0, 3)
  var trip = on_doorstep_with(sips, psi: 0, ticks_left: 40)
  trip.give_up()

  var ending = Ending.new(had_soda: sips > 0), splashes = Splashes.new()
  for _ in 0..60 {
    expect not ending.is_over()
    ending.tick(trip, edit splashes)
  }

  expect ending.is_over() and splashes.drops.is_empty() == (sips == 0)
}

test "a courier who runs out of time gets a receipt for nothing" {
  var game = Game()
  game.press("ds")
  game.skip(2400)
  game.wait(1500ms)
  expect not game.app.splashes.drops.is_empty()
  expect game.screen().contains("TIME'S UP")
  expect game.card_values(["Delivered", "Sprayed", "TIP"]) == ["0 sips", "24 sips", "$0.00"]
}

test "an eruption plays before the receipt, and then the screen rests" {
  var game = Game()
  game.run_to_door()
  game.press("\r")
  game.wait(500ms)
  expect game.app.splashes.drops.size > 50 and not game.screen().contains("TIP")
  game.wait(2500ms)
  expect game.screen().contains("TIP") and game.session.next_timeout() is none
}
