// Checks a town against the rules for a shift's routes, by trying the jumps. It shares nothing with
// the code that draws the routes.
import /src/bottle { Psi, Sips, thrust_at }
import /src/courier { Courier }
import /src/delivery { Delivery }
import /src/shift { Shift }
import /src/town { Town }

pub data BrokenRule { rule: Text }

// The front foot is drawn this far ahead of the heel.
const stride = 3

// Returns each way to leave a roof, for a courier who runs from this column: one for each tick on
// the roof, and in the grace after it.
fn take_offs(place: Town, column: Int, sips: Sips) -> List<Courier> {
  var runner = Courier.standing_at(place, column), all = List<Courier>()
  runner.run(:right)
  while runner.has_footing() {
    all.push(runner)
    if runner.step(place, sips) is :stood | :landed(_) { break }
  }

  all
}

// Returns where the courier comes down. A reading of 0 makes a plain jump.
fn leap(place: Town, take runner: Courier, sips: Sips, reading: Psi) -> Courier {
  runner.jump(sips)
  runner.boost(thrust_at(reading), sips)
  while runner.step(place, sips) is :flew {}
  runner
}

fn reaches(place: Town, index: Int, runner: Courier) -> Bool {
  runner.column() + 2 >= place.buildings[index].left
}

fn is_on_roof(place: Town, index: Int, runner: Courier) -> Bool {
  reaches(place, index, runner) and runner.column() < place.buildings[index].right
}

// Checks the alley before the building at `index`.
pub fn check_alley(place: Town, index: Int) {
  (near, far) = (place.buildings[index - 1], place.buildings[index])
  for sips in 0..=24 by 3 {
    sign = far.sign_psi else {
      for runner in take_offs(place, near.right - 6 - stride, sips) {
        if not is_on_roof(place, index, leap(place, runner, sips, 0)) {
          fail BrokenRule { rule: "a jump from {runner.x} with {sips} sips has to get across" }
        }
      }

      continue
    }

    check_needs_boost(place, index, near.right - 6, sips)
    if near.chimney_left is some(column) { check_needs_boost(place, index, column, sips) }
    for runner in take_offs(place, near.right - 2 - stride, sips) {
      for reading in sign..=100 {
        landed = leap(place, runner, sips, reading)
        if not reaches(place, index, landed) {
          fail BrokenRule { rule: "{reading} psi from {runner.x} mustn't fall short" }
        }

        if reading <= sign + 30 and not is_on_roof(place, index, landed) {
          fail BrokenRule { rule: "{reading} psi from {runner.x} has to land on the roof" }
        }
      }
    }
  }
}

fn check_needs_boost(place: Town, index: Int, column: Int, sips: Sips) {
  for runner in take_offs(place, column, sips) {
    if reaches(place, index, leap(place, runner, sips, 0)) {
      fail BrokenRule { rule: "a jump from {runner.x} with {sips} sips mustn't get across" }
    }
  }
}

// The courier spends one or two ticks in each column.
pub type Timing = first_tick | last_tick

fn is_on_time(trip: Delivery, timing: Timing) -> Bool {
  if timing is :first_tick { return true }
  var runner = trip.courier
  _ = runner.step(trip.town, trip.bottle.sips)
  runner.column() != trip.courier.column()
}

pub data CleanRun { trip: Delivery, boosts: Int, has_met_yellow_sign: Bool }

// Plays a clean run a tick at a time, taking off `lead` columns early.
pub fn play(place: Town, lead: Int, timing: Timing) -> CleanRun {
  var trip = Delivery.new(place), index = 0, boosts = 0, has_met_yellow_sign = false
  trip.run(:right)
  while not trip.is_on_doorstep() {
    (heel, roof) = (trip.courier.column(), place.buildings[index])
    is_at_chimney = trip.courier.is_on_ground and roof.chimney_left == heel + 5 + lead
    if is_at_chimney and is_on_time(trip, timing) { trip.jump() }
    if heel == roof.right - 1 - lead and is_on_time(trip, timing) {
      index += 1
      if not trip.courier.is_on_ground { fail BrokenRule { rule: "it has to land before an edge" } }
      if place.buildings[index].sign_psi is some(sign) {
        if trip.bottle.gauge() < sign { has_met_yellow_sign = true }
        _ = trip.loosen_cap()
        boosts += 1
      } else {
        trip.jump()
      }
    }

    if trip.tick() is some(:stood) or trip.stage is not :on_roofs {
      fail BrokenRule { rule: "it mustn't stop or fall" }
    }
  }

  trip.stop()
  while trip.bottle.gauge() >= 50 and not trip.is_over() { _ = trip.tick() }
  trip.ring_bell()
  CleanRun { trip, boosts, has_met_yellow_sign }
}

// Checks that a clean run earns par, if it takes off on the first tick in a column.
pub fn check_par(place: Town, signs: Int, par: Int, lead: Int) {
  CleanRun { trip, boosts, has_met_yellow_sign } = play(place, lead, :first_tick)
  if has_met_yellow_sign { fail BrokenRule { rule: "every sign has to be green" } }
  if boosts != signs or trip.bottle.sips != 24 - 3 * signs {
    fail BrokenRule { rule: "it has to boost at {signs} signs" }
  }

  if not (10 * 40 <= trip.ticks_left <= 30 * 40) {
    fail BrokenRule { rule: "it has to take 30 to 50 seconds" }
  }

  if trip.receipt()?.tip != par { fail BrokenRule { rule: "it has to earn par" } }
}

// Checks that clean runs reach the goal, even if they all take off on a column's last tick.
pub fn check_win(shift: Shift, lead: Int) {
  total = shift.orders.sum(order => {
    run = play(order.town, lead, :last_tick)
    (run.trip.receipt() else panic("the trip didn't end")).tip
  })

  if total < shift.goal() {
    fail BrokenRule { rule: "runs {lead} columns early have to win" }
  }
}
