// Checks a town against the rules for a shift's routes, by trying the jumps. It shares nothing with
// the code that draws the routes.
import /src/bottle { Psi, Sips, thrust_at }
import /src/courier { Courier }
import /src/town { Town }

pub data BrokenRule { rule: Text }

// The front foot is drawn this far ahead of the heel.
const stride = 3

// Returns each way to leave a roof, for a courier who runs from this column: one for each tick on
// the roof, and in the grace after it.
fn take_offs(place: Town, column: Int, sips: Sips) -> List<Courier> {
  var runner = Courier.standing_at(place, column), all = List<Courier>()
  runner.run(:right)
  while runner.has_footing() {
    all.push(runner)
    if runner.step(place, sips) is :stood | :landed(_) { break }
  }

  all
}

// Returns where the courier comes down. A reading of 0 makes a plain jump.
fn leap(place: Town, take runner: Courier, sips: Sips, reading: Psi) -> Courier {
  runner.jump(sips)
  runner.boost(thrust_at(reading), sips)
  while runner.step(place, sips) is :flew {}
  runner
}

fn reaches(place: Town, index: Int, runner: Courier) -> Bool {
  runner.column() + 2 >= place.buildings[index].left
}

fn is_on_roof(place: Town, index: Int, runner: Courier) -> Bool {
  reaches(place, index, runner) and runner.column() < place.buildings[index].right
}

// Checks the alley before the building at `index`.
pub fn check_alley(place: Town, index: Int) {
  (near, far) = (place.buildings[index - 1], place.buildings[index])
  for sips in 0..=24 by 3 {
    sign = far.boost else {
      for runner in take_offs(place, near.right - 6 - stride, sips) {
        if not is_on_roof(place, index, leap(place, runner, sips, 0)) {
          fail BrokenRule { rule: "a jump from {runner.x} with {sips} sips has to get across" }
        }
      }

      continue
    }

    check_needs_boost(place, index, near.right - 6, sips)
    if near.chimney_left is some(column) { check_needs_boost(place, index, column, sips) }
    for runner in take_offs(place, near.right - 2 - stride, sips) {
      for reading in sign..=100 {
        landed = leap(place, runner, sips, reading)
        if not reaches(place, index, landed) {
          fail BrokenRule { rule: "{reading} psi from {runner.x} mustn't fall short" }
        }

        if reading <= sign + 30 and not is_on_roof(place, index, landed) {
          fail BrokenRule { rule: "{reading} psi from {runner.x} has to land on the roof" }
        }
      }
    }
  }
}

fn check_needs_boost(place: Town, index: Int, column: Int, sips: Sips) {
  for runner in take_offs(place, column, sips) {
    if reaches(place, index, leap(place, runner, sips, 0)) {
      fail BrokenRule { rule: "a jump from {runner.x} with {sips} sips mustn't get across" }
    }
  }
}
