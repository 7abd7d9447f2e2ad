import ./town { Plan }

// The first roof ends at column 60, and the second has a chimney at 90.
const two_roofs = Town.new([
  Plan { gap: 0, width: 60, height: 20 },
  Plan { gap: 10, width: 130, height: 10, chimney: 20 },
])

fn runner_at(column: Int) -> Courier {
  var courier = Courier.standing_at(two_roofs, column)
  courier.run(:right)
  courier
}

fn Courier.steps(edit self, count: Int, sips: Sips = 24) -> List<Motion> {
  var motions = List<Motion>()
  for _ in 0..count { motions.push(@step(two_roofs, sips)) }
  motions
}

// Returns the height and the length of the flight, in pixels.
fn Courier.fly(edit self, sips: Sips = 24) -> (Int, Int) {
  (start, floor) = (@column(), @altitude())
  var peak = floor
  while @step(two_roofs, sips) is :flew { peak = max(peak, @altitude()) }
  (peak - floor, @column() - start)
}

fn leap(thrust: Thrust, sips: Sips) -> (Int, Int) {
  var courier = runner_at(100)
  courier.jump(sips)
  courier.boost(thrust, sips)
  courier.fly(sips)
}

test leap {
  0, 24   => (6, 14)
  0, 0    => (8, 19)
  60, 24  => (18, 33)
  120, 24 => (35, 71)
}

test "one key starts a run, and another stops it" {
  var courier = runner_at(20)
  expect courier.steps(40).all(motion => motion is :ran) and courier.column() == 40
  courier.stop()
  expect courier.steps(5).all(motion => motion is :stood) and courier.column() == 40
}

test "the shop and the door are the ends of the route" {
  var courier = runner_at(100)
  expect courier.steps(200).last() == some(:stood) and courier.column() == 177
  courier = runner_at(20)
  courier.run(:left)
  expect courier.steps(200).last() == some(:stood) and courier.column() == 14
}

test "a chimney holds the courier up until a jump" {
  var courier = runner_at(80)
  expect courier.steps(40).last() == some(:stood) and courier.column() == 87
  courier.jump(24)
  _ = courier.steps(40)
  expect courier.column() > 93 and courier.altitude() == 10
}

test "a jump just after the edge counts, and a later one doesn't" {
  ticks_late = each(1..8)
  var courier = runner_at(59)
  _ = courier.steps(1 + ticks_late)
  courier.jump(24)
  expect (courier.upward_speed > 0) == (ticks_late < 4)
}

test "a jump just before a landing waits for it, and an earlier one is dropped" {
  ticks_early = each(1..8)
  var courier = runner_at(100)
  courier.jump(24)
  _ = courier.steps(29 - ticks_early)
  courier.jump(24)
  expect courier.steps(ticks_early).last() == some(:landed(84))
  expect (courier.upward_speed > 0) == (ticks_early <= 4)
}

test "a boost from a roof is a jump and a boost together" {
  var courier = runner_at(100)
  courier.boost(60, 24)
  expect courier.fly() == leap(60, 24)
}
