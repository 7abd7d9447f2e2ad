// Checks a town against the rules for a shift's routes, by trying the jumps. It shares nothing with
// the code that draws the routes.
import /src/bottle { Psi, Sips, thrust_at }
import /src/courier { Courier }
import /src/delivery { Delivery }
import /src/town { Town }

pub data BrokenRule { rule: Text }

// The front foot is drawn this far ahead of the heel.
const stride = 3

// Returns each way to leave a roof, for a courier who runs from this column: one for each tick on
// the roof, and in the grace after it.
fn take_offs(place: Town, column: Int, sips: Sips) -> List<Courier> {
  var runner = Courier.standing_at(place, column), all = List<Courier>()
  runner.run(:right)
  while runner.has_footing() {
    all.push(runner)
    if runner.step(place, sips) is :stood | :landed(_) { break }
  }

  all
}

// Returns where the courier comes down. A reading of 0 makes a plain jump.
fn leap(place: Town, take runner: Courier, sips: Sips, reading: Psi) -> Courier {
  runner.jump(sips)
  runner.boost(thrust_at(reading), sips)
  while runner.step(place, sips) is :flew {}
  runner
}

fn reaches(place: Town, index: Int, runner: Courier) -> Bool {
  runner.column() + 2 >= place.buildings[index].left
}

fn is_on_roof(place: Town, index: Int, runner: Courier) -> Bool {
  reaches(place, index, runner) and runner.column() < place.buildings[index].right
}

// Checks the alley before the building at `index`.
pub fn check_alley(place: Town, index: Int) {
  (near, far) = (place.buildings[index - 1], place.buildings[index])
  for sips in 0..=24 by 3 {
    sign = far.boost else {
      for runner in take_offs(place, near.right - 6 - stride, sips) {
        if not is_on_roof(place, index, leap(place, runner, sips, 0)) {
          fail BrokenRule { rule: "a jump from {runner.x} with {sips} sips has to get across" }
        }
      }

      continue
    }

    check_needs_boost(place, index, near.right - 6, sips)
    if near.chimney_left is some(column) { check_needs_boost(place, index, column, sips) }
    for runner in take_offs(place, near.right - 2 - stride, sips) {
      for reading in sign..=100 {
        landed = leap(place, runner, sips, reading)
        if not reaches(place, index, landed) {
          fail BrokenRule { rule: "{reading} psi from {runner.x} mustn't fall short" }
        }

        if reading <= sign + 30 and not is_on_roof(place, index, landed) {
          fail BrokenRule { rule: "{reading} psi from {runner.x} has to land on the roof" }
        }
      }
    }
  }
}

fn check_needs_boost(place: Town, index: Int, column: Int, sips: Sips) {
  for runner in take_offs(place, column, sips) {
    if reaches(place, index, leap(place, runner, sips, 0)) {
      fail BrokenRule { rule: "a jump from {runner.x} with {sips} sips mustn't get across" }
    }
  }
}

// Plays a clean run a tick at a time, taking off `lead` columns early, and checks that it earns
// par.
pub fn check_par(place: Town, signs: Int, par: Int, lead: Int) {
  var trip = Delivery.new(place), index = 0, boosts = 0
  trip.run(:right)
  while not trip.is_on_doorstep() {
    (heel, roof) = (trip.courier.column(), place.buildings[index])
    if trip.courier.is_on_ground and roof.chimney_left == heel + 5 + lead { trip.jump() }
    if heel == roof.right - 1 - lead {
      index += 1
      if not trip.courier.is_on_ground { fail BrokenRule { rule: "it has to land before an edge" } }
      if place.buildings[index].boost is some(sign) {
        if trip.bottle.gauge() < sign { fail BrokenRule { rule: "every sign has to be green" } }
        _ = trip.loosen_cap()
        boosts += 1
      } else {
        trip.jump()
      }
    }

    if trip.tick() is some(:stood) or trip.stage is not :on_roofs {
      fail BrokenRule { rule: "it mustn't stop or fall" }
    }
  }

  trip.stop()
  while trip.bottle.gauge() >= 50 and not trip.is_over() { _ = trip.tick() }
  trip.ring_bell()
  if boosts != signs or trip.bottle.sips != 24 - 3 * signs {
    fail BrokenRule { rule: "it has to boost at {signs} signs" }
  }

  if not (10 * 40 <= trip.ticks_left <= 30 * 40) {
    fail BrokenRule { rule: "it has to take 30 to 50 seconds" }
  }

  if trip.receipt()?.tip != par { fail BrokenRule { rule: "it has to earn par" } }
}
