import ./game { Game }

test "a boost leaves a trail of soda, which falls away" {
  var game = Game()
  game.press("db")
  game.wait(200ms)
  expect game.app.splashes.drops.any(drop => drop.stuff is :soda)
  game.wait(1s)
  expect game.app.splashes.drops.is_empty()
}
