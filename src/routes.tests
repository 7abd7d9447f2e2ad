import ./autopilot { Autopilot }
import ./bottle { Psi, Sips, thrust_at }
import ./courier { Courier, body_width }
import ./delivery { Delivery, is_hard_landing }

fn play_without_falling(route: Route, pilot: Autopilot) -> Delivery {
  var trip = Delivery.new(route.town())
  while not trip.is_over() {
    pilot.play_tick(edit trip)
    expect trip.stage is not :in_alley(_)
  }

  trip
}

test "every route can be delivered without an eruption, and without perfect timing" {
  trip = play_without_falling(each(Route.all), Autopilot { lead: each(0..4) })
  expect trip.receipt() is some(receipt) and receipt.tip > 0 and not receipt.serving.has_erupted
  expect trip.seconds_left() >= 5
}

test "on every route, ringing the bell on arrival soaks the customer" {
  trip = play_without_falling(each(Route.all), Autopilot { lead: 1, is_patient: false })
  expect trip.receipt() is some(receipt) and receipt.serving.has_erupted
}

// Returns the courier after a leap from `lead` pixels before the alley to the building at `index`.
fn leap(place: Town, index: Int, lead: Int, reading: Psi, sips: Sips) -> Courier {
  var runner = Courier.standing_at(place, place.buildings[index - 1].right - 1 - lead)
  runner.run(:right)
  runner.jump(sips)
  runner.boost(thrust_at(reading), sips)
  while runner.step(place, sips) is :flew {}
  runner
}

fn clears(place: Town, index: Int, lead: Int, reading: Psi, sips: Sips) -> Bool {
  runner = leap(place, index, lead, reading, sips)
  runner.altitude() > 0 and runner.column() + body_width > place.buildings[index].left
}

test "a sign's reading is enough, and a plain jump will do just where there's no sign" {
  place = each(Route.all).town()
  for index in 1..place.buildings.size {
    for lead in 0..4 {
      for sips in 0..=24 by 3 {
        sign = place.buildings[index].sign_psi
        expect clears(place, index, lead, sign else 0, sips)
        expect clears(place, index, lead, 0, sips) == (sign is none)
      }
    }
  }
}

test "no reading above a sign's falls short, and up to 30 psi more still lands on a roof" {
  place = each(Route.all).town()
  (lead, sips) = (each(0..5), 3 * each(0..8))
  for index, building in place.buildings {
    sign = building.sign_psi else continue
    for reading in sign..=100 {
      expect leap(place, index, lead, reading, sips).column() + body_width > building.left
      if reading <= sign + 30 { expect clears(place, index, lead, reading, sips) }
    }
  }
}

// Returns the courier and the landing's speed, after a plain jump that turns back at `turn_tick`.
fn land_jump(take runner: Courier, place: Town, sips: Sips, turn_tick: Int) -> (Courier, Size) {
  runner.run(:right)
  runner.jump(sips)
  var ticks = 0
  loop {
    if ticks == turn_tick { runner.run(:left) }
    if runner.step(place, sips) is :landed(speed) { return (runner, speed) }
    ticks += 1
  }
}

test "from anywhere on a route, a plain jump that ends no lower than it began is soft" {
  (place, sips) = (each(Route.all).town(), 3 * each(0..=8))
  for column in town.shop_width..=place.door() - body_width {
    start = Courier.standing_at(place, column)
    if start.altitude() == town.street_level { continue }

    // The first of these is a jump to the left, and the last has landed before it can turn.
    for turn_tick in 0..=40 by 8 {
      (runner, speed) = land_jump(start, place, sips, turn_tick)
      if runner.y >= start.y { expect not is_hard_landing(speed, runner.altitude()) }
    }
  }
}

test "the first route follows the last" {
  expect Route.morning.next() is :sunset and Route.night.next() is :morning
}
