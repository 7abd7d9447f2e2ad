// How wide an alley may be, which is found by letting a courier leap from a cliff. Everything here
// is in pixels, and `rise` is how much higher the far roof is than the near one.
import ./bottle { Psi, Sips, full_sips, max_psi, thrust_at }
import ./courier { Courier, body_width, ledge_reach, units_per_pixel }
import ./town { Plan, Town }

// There has to be room for the trash.
const narrowest = 6

// How far the heel is from a roof's last column, as the front foot reaches the last six columns, or
// a sign's strip.
const earliest_jump = 8
const earliest_boost = 4

// A late jump leaves from less than this far beyond the last column.
const latest_jump = 3

// A sign asks for less than this much more than it takes to get across, and a courier who has up to
// `spare_psi` more than it asks still lands on the roof.
const sign_slack = 10
const spare_psi = 30

const cliff_edge = 20
const cliff_height = 40

const cliff = Town.new([
  Plan { gap: 0, width: cliff_edge, height: cliff_height },
  Plan { gap: 200, width: 20, height: 1 },
])

// The widest alley that's crossed by a running leap from the last column. It's 0 if the leap never
// gets high enough.
fn reach(rise: Int, sips: Sips, reading: Psi) -> Int {
  var runner = Courier.standing_at(cliff, cliff_edge - 1), widest = 0
  runner.run(:right)
  runner.jump(sips)
  runner.boost(thrust_at(reading), sips)
  loop {
    is_high_enough = runner.y + ledge_reach >= (cliff_height + rise) * units_per_pixel
    if not is_high_enough and runner.upward_speed <= 0 { return widest }
    if runner.step(cliff, sips) is not :flew { return widest }
    if is_high_enough { widest = runner.column() + body_width - 1 - cliff_edge }
  }
}

// The widths that need no sign, even with a full bottle and an early jump.
pub fn plain_widths(rise: Int) -> List<Int> {
  between(narrowest, reach(rise, full_sips, 0) - earliest_jump)
}

// The widths that suit a sign with this reading. No plain jump crosses them, even a late one with
// an empty bottle.
pub fn signed_widths(rise: Int, reading: Psi) -> List<Int> {
  too_easy = max(reach(rise, 0, 0) + latest_jump, sure_reach(rise, max(reading - sign_slack, 0)))
  between(max(narrowest, too_easy + 1), sure_reach(rise, reading))
}

// This has a pixel of height to spare, for a boost from just over the edge.
fn sure_reach(rise: Int, reading: Psi) -> Int {
  reach(rise + 1, full_sips, reading) - earliest_boost
}

// How far from the near roof a courier may come down, after an alley with this sign or none.
pub fn farthest_landing(rise: Int, sign: Psi?) -> Int {
  reading = sign.map(needed => min(needed + spare_psi, max_psi)) else 0
  reach(rise, 0, reading) + latest_jump
}

fn between(low: Int, high: Int) -> List<Int> {
  List.filled_by(max(high - low + 1, 0), index => low + index)
}
