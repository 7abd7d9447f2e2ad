fn bottle_at(reading: Psi, sips: Sips = full_sips) -> Bottle {
  Bottle { sips, sprayed: full_sips - sips, gas: reading * gas_per_psi }
}

test "a blast sprays three sips and a quarter of the pressure" {
  var bottle = bottle_at(80)
  expect bottle.blast() == 96
  expect (bottle.sips, bottle.sprayed, bottle.gauge()) == (21, 3, 60)
}

test "the last sip pushes as hard as the first, and then there's nothing" {
  var bottle = bottle_at(80, sips: 1)
  expect bottle.blast() == 96
  bottle.shake(max_gas)
  expect bottle.gauge() == 0 and bottle.blast() == 0 and bottle.sprayed == 24
}

test "a bottle that reads 0 keeps its soda" {
  var bottle = bottle_at(0)
  bottle.shake(gas_per_psi - 1)
  expect bottle.blast() == 0 and bottle.sips == 24
}

test "the gauge stops at each end" {
  var bottle = bottle_at(99)
  bottle.shake(5 * gas_per_psi)
  expect bottle.gauge() == 100
  bottle = bottle_at(1)
  bottle.settle(5 * gas_per_psi)
  expect bottle.gauge() == 0
}
