import ./routes { Route }
import ./town { Plan }

// The courier runs 20 columns a second, and has 47 fewer than the town's width to go.
fn flat_town(width: Int) -> Town {
  var plans = List.filled(width / 100, Plan { gap: 0, width: 100, height: 10 })
  plans.push(Plan { gap: 0, width: u8(width % 100), height: 10 })
  Town.new(plans)
}

fn two_roofs(second: Plan) -> Town { Town.new([Plan { gap: 0, width: 60, height: 10 }, second]) }

test "a clean run boosts at each sign, waits at the door, and earns par" {
  trip = run_to_doorstep(Route.night.town(), each(0..=4)) else panic("it wasn't clean")
  expect trip.bottle.sips == 9 and trip.bottle.gauge() == 77

  // It arrives with about 21 seconds left, and takes nearly 7 to settle to 49 psi.
  expect par(Route.night.town()) == 9 * (10 + 15)
}

test "a route sets no par if the tip depends on the timing of the jumps" {
  place = Route.morning.town()
  expect timely_tip(place, 0) == 648 and timely_tip(place, 4) == 666
  expect par(place) is none
}

test "a run that's quicker than 30 seconds or slower than 50 sets no par" {
  expect par(flat_town(440)) is none
  expect par(flat_town(780)) is not none
  expect par(flat_town(1180)) is none
}

test "a run isn't clean with a fall, a stop or a yellow sign" {
  expect run_to_doorstep(two_roofs(Plan { gap: 8, width: 80, height: 10 }), 0) is not none
  expect run_to_doorstep(two_roofs(Plan { gap: 30, width: 80, height: 10 }), 0) is none
  expect run_to_doorstep(two_roofs(Plan { gap: 0, width: 80, height: 25 }), 0) is none

  // The gauge reads 12 at the edge.
  reading = each(12, 13)
  place = two_roofs(Plan { gap: 8, width: 80, height: 10, sign_psi: reading })
  expect run_to_doorstep(place, 0)?.bottle.sips == if reading == 12 { 21 } else { none }
}
