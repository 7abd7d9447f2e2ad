fn bottle_at(reading: Psi, sips: Sips = full_sips) -> Bottle {
  require sips > 0 or reading == 0

  Bottle { sips, sprayed: full_sips - sips, gas: reading * gas_per_psi }
}

test "a blast sprays three sips and a quarter of the pressure" {
  var bottle = bottle_at(80)
  expect bottle.blast() == 96
  expect (bottle.sips, bottle.sprayed, bottle.gauge()) == (21, 3, 60)
}

test "the last sip pushes as hard as the first, and then there's nothing" {
  var bottle = bottle_at(80, sips: 1)
  expect bottle.blast() == 96
  bottle.shake(max_gas)
  expect bottle.gauge() == 0 and bottle.blast() == 0 and bottle.sprayed == 24
}

test "a bottle that reads 0 keeps its soda" {
  var bottle = bottle_at(0)
  bottle.shake(gas_per_psi - 1)
  expect bottle.blast() == 0 and bottle.sips == 24
}

test "the gauge stops at each end" {
  var bottle = bottle_at(99)
  bottle.shake(5 * gas_per_psi)
  expect bottle.gauge() == 100
  bottle = bottle_at(1)
  bottle.settle(5 * gas_per_psi)
  expect bottle.gauge() == 0
}

fn opened(reading: Psi, sips: Sips) -> (Int, Int, Bool) {
  serving = bottle_at(reading, sips).open()
  (serving.delivered, serving.sprayed, serving.has_erupted)
}

test opened {
  49, 24  => (24, 0, false)
  50, 24  => (12, 12, true)
  70, 15  => (4, 20, true)
  100, 24 => (0, 24, true)
  50, 1   => (0, 24, true)
  0, 0    => (0, 24, false)
}

test "a pressure just short of 50 reads 49, so it doesn't erupt" {
  var bottle = bottle_at(49)
  bottle.shake(gas_per_psi - 1)
  expect bottle.gauge() == 49 and not bottle.open().has_erupted
}
