// How the courier runs, jumps and flies. Positions are in hundredths of a pixel, with y going up
// from the street, and speeds are in those units per tick.
import ./bottle { Sips, Thrust }
import ./town { Town, shop_width }

pub const units_per_pixel = 100
pub const body_width = 3  // pixels

const gravity = 6
const air_drag = 2

// The courier scrambles onto a ledge that was missed by no more than this.
pub const ledge_reach = 150

// Terminals deliver keys late. So a jump still counts for this many ticks after the edge of a roof,
// and waits as long for a landing.
const grace_ticks = 4

pub table Direction | sign: Int {
  left              | -1
  right             | 1
}

// `x` is the left side of the body, and `y` is the feet.
pub type Courier {
  pub readonly x: Int,
  pub readonly y: Int,
  pub readonly facing: Direction = :right,
  pub readonly is_running: Bool = false,
  pub readonly is_on_ground: Bool = true,
  pub readonly upward_speed: Int = 0,
  // The sideways speed that's left from a boost.
  pub readonly surge: Int = 0,
  footing_ticks: Size = grace_ticks,
  waiting_jump_ticks: Size = 0,
}
  // A courier on a roof can always jump, and has no speed left over from a flight.
  claim if @is_on_ground { @footing_ticks > 0 and @upward_speed == 0 and @surge == 0 }
  // One who is on the way up can't jump again.
  claim if @upward_speed > 0 { @footing_ticks == 0 }

// What happened in one tick. A landing holds the speed at which the courier came down.
pub type Motion = stood | ran | flew | landed(Size)

// The courier is quicker with a lighter bottle.
fn run_speed(sips: Sips) -> Int { 58 - sips / 3 }

pub fn jump_speed(sips: Sips) -> Int {
  claim result > 0

  102 - sips / 2
}

// The height of the highest thing under a body at `x`.
pub fn floor_at(town: Town, x: Int) -> Int {
  claim every offset in 0..body_width { result >= town.height_at(x / 100 + offset) * 100 }
  claim any offset in 0..body_width { result == town.height_at(x / 100 + offset) * 100 }

  column = x / units_per_pixel
  highest = max(town.height_at(column), max(town.height_at(column + 1), town.height_at(column + 2)))
  Int(highest) * units_per_pixel
}

pub fn Courier.standing_at(town: Town, column: Int) -> Courier {
  x = column * units_per_pixel
  Courier { x, y: floor_at(town, x) }
}

pub fn Courier.column(self) -> Int { @x / units_per_pixel }
pub fn Courier.altitude(self) -> Int { @y / units_per_pixel }

pub fn Courier.run(edit self, direction: Direction) { (@facing, @is_running) = (direction, true) }
pub fn Courier.stop(edit self) { @is_running = false }

pub fn Courier.jump(edit self, sips: Sips) {
  if @has_footing() { @take_off(sips) } else { @waiting_jump_ticks = grace_ticks }
}

pub fn Courier.has_footing(self) -> Bool {
  claim if @upward_speed > 0 { not result }

  @footing_ticks > 0
}

fn Courier.take_off(edit self, sips: Sips) {
  @upward_speed = jump_speed(sips)
  (@is_on_ground, @footing_ticks, @waiting_jump_ticks) = (false, 0, 0)
}

// Pushes the courier up and forward. From a roof, the push comes on top of a jump.
pub fn Courier.boost(edit self, thrust: Thrust, sips: Sips) {
  claim @surge == old @surge + thrust * @facing.sign
  claim if thrust == 0 { identical(self, old self) }
  claim if thrust > 0 {
    @upward_speed
      == thrust + if (old self).has_footing() { jump_speed(sips) } else { old @upward_speed }
  }

  if thrust == 0 { return }
  if @has_footing() { @take_off(sips) }
  @upward_speed += thrust
  @surge += thrust * @facing.sign
}

// Whether `motion` is what someone would say who saw the courier before and after a tick.
pub spec fn is_true_report(motion: Motion, town: Town, before: Courier, after: Courier) -> Bool {
  fall = gravity - before.upward_speed
  floor = floor_at(town, after.x)
  is_held_up = fall >= 0 and before.y - fall <= floor
  impact = if before.y < floor { max(-before.upward_speed, 0) } else { fall }
  match motion {
    :stood => is_held_up and before.is_on_ground and after.x == before.x
    :ran => is_held_up and before.is_on_ground and after.x != before.x
    :landed(speed) => is_held_up and not before.is_on_ground and speed == impact
    :flew => not is_held_up
  }
}

spec fn is_in_town(town: Town, x: Int) -> Bool {
  shop_width * 100 <= x <= (town.door() - body_width) * 100
}

// The courier is between the shop and the door, and is neither in a building nor standing on air.
pub spec fn Courier.fits_in(self, town: Town) -> Bool {
  floor = floor_at(town, @x)
  is_in_town(town, @x) and if @is_on_ground { @y == floor } else { @y >= floor }
}

pub fn Courier.step(edit self, town: Town, sips: Sips) -> Motion {
  // The courier never ends up inside a building.
  claim @y >= floor_at(town, @x)
  claim if (old self).fits_in(town) { @fits_in(town) }
  claim is_true_report(result, town, old self, self)

  // The speed in that report is the one at which the courier really moves.
  claim @y == max(old @y + old @upward_speed - gravity, floor_at(town, @x))
  claim if result is :flew {
    not @is_on_ground and @upward_speed == old @upward_speed - gravity
  }

  claim if result is not :flew { @is_on_ground == (old @waiting_jump_ticks == 0) }

  // Only a landing gives another jump, and one that waited for it is just a plain jump.
  claim if result is :flew and not (old self).has_footing() { not @has_footing() }
  claim if result is not :flew and not @is_on_ground {
    @upward_speed == jump_speed(sips) and @surge == 0
  }

  // On a roof, a courier who has stopped stands, and one who has set off runs if the way is level.
  spec was_on_roof = old @is_on_ground and (old self).fits_in(town)
  spec ahead = old @x + if old @facing is :right { run_speed(sips) } else { -run_speed(sips) }
  claim if was_on_roof and not old @is_running { result is :stood }
  claim if was_on_roof and old @is_running and is_in_town(town, ahead) {
    if floor_at(town, ahead) == old @y { result is :ran and @x == ahead }
  }

  (x_before, was_on_ground) = (@x, @is_on_ground)
  @move_sideways(town, sips)

  // A courier who catches a ledge from below falls no further, and so gains no more speed.
  floor = floor_at(town, @x)
  impact = if @y < floor { max(-@upward_speed, 0) } else { gravity - @upward_speed }

  @upward_speed -= gravity
  @y = max(@y + @upward_speed, floor)
  @is_on_ground = @y == floor and @upward_speed <= 0
  if not @is_on_ground {
    @footing_ticks = max(@footing_ticks - 1, 0)
    @waiting_jump_ticks = max(@waiting_jump_ticks - 1, 0)
    return :flew
  }

  (@upward_speed, @surge, @footing_ticks) = (0, 0, grace_ticks)
  if @waiting_jump_ticks > 0 { @take_off(sips) }
  if not was_on_ground { :landed(impact) } else if @x == x_before { :stood } else { :ran }
}

// A wall holds the courier up without ending the run, so that a jump carries on over it.
fn Courier.move_sideways(edit self, town: Town, sips: Sips) {
  speed = @surge + if @is_running { run_speed(sips) * @facing.sign } else { 0 }
  @surge = @surge.sign() * max(@surge.abs() - air_drag, 0)

  nearest = shop_width * units_per_pixel
  farthest = (town.door() - body_width) * units_per_pixel
  next = max(nearest, min(@x + speed, farthest))
  if floor_at(town, next) <= @y + ledge_reach { @x = next }
}
