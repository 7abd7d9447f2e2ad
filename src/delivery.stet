// One trip across town: the courier, the bottle and the clock, and what each does to the others.
import ./bottle {
  Bottle, Serving, Thrust, full_sips, gas_per_psi, has_gained, is_eruption_loss, is_in_the_red,
  paid_for_blast, thrust_at,
}
import ./courier { Courier, Direction, Motion, body_width, is_true_report, jump_speed }
import ./tip { Cents, Seconds, time_limit_seconds }
import ./town { Town, shop_width, street_level }

pub const ticks_per_second = 40
const time_limit_ticks = time_limit_seconds * ticks_per_second

// These are amounts of gas. Running adds 1.2 psi a second, and standing still takes off 4.
const shake_per_running_tick = 3
const settling_per_tick = 10
const shake_per_landing_speed = 30

// No jump that ends at its own height comes down faster than this.
const soft_landing_speed = 105

// The cap stays loose for this long, so that a key that repeats doesn't empty the bottle at once.
const loose_cap_ticks = ticks_per_second / 2
const ticks_to_climb_back = ticks_per_second * 3 / 2
const doorstep_width = 8
const starting_column = shop_width + 2

type Ticks = Int where 0 <= it <= time_limit_ticks

// `in_alley` holds the ticks until the courier is back on a roof.
pub type Stage = on_roofs | in_alley(Ticks) | served | dropped

pub type Delivery {
  pub readonly town: Town,
  pub readonly courier: Courier,
  pub readonly bottle: Bottle,
  pub readonly stage: Stage = :on_roofs,
  pub readonly ticks_left: Ticks = time_limit_ticks,
  cap_ticks: Ticks = 0,
}
  // No trip goes on past the minute.
  claim @ticks_left > 0 or @stage is :served | :dropped
  // A bottle that never reached the door has nothing left to deliver.
  claim if @stage is :dropped { @bottle.sips == 0 }
  // The courier stays in town, and out of the walls.
  claim has_room_to_stand(@town)
  claim @courier.fits_in(@town)

  // Nothing that the player does moves the clock, and only a boost or giving up touches the bottle.
  claim every method except [tick] { @ticks_left == old @ticks_left }
  claim every pub method except [tick, loosen_cap] { @cap_ticks == old @cap_ticks }
  claim every pub method except [tick, loosen_cap, give_up] { identical(@bottle, old @bottle) }

  // Getting anywhere takes time, and only the bell or giving up ends a trip early.
  claim every pub method except [tick] {
    @courier.x == old @courier.x and @courier.y == old @courier.y
  }

  claim every pub method except [tick, ring_bell, give_up] { @stage == old @stage }

  // No other control gives a push, so an empty bottle leaves just a plain jump.
  claim every pub method except [tick, loosen_cap] {
    @courier.surge == old @courier.surge
      and (@courier.upward_speed == old @courier.upward_speed
        or ((old @courier).has_footing() and @courier.upward_speed == jump_speed(@bottle.sips)))
  }

  // Once the trip is over, nothing changes what the customer got or paid.
  claim every pub method {
    if (old self).is_over() { identical(@receipt(), (old self).receipt()) }
  }

// `tip` includes what was added for the show.
pub data Receipt { serving: Serving, for_the_show: Cents, tip: Cents }

// The start of the trip and the top of each fire escape have to be short of the customer's door.
fn has_room_to_stand(town: Town) -> Bool {
  last_column = town.door() - body_width
  starting_column <= last_column and town.buildings.all(building => building.left < last_column)
}

pub fn Delivery.new(take town: Town) -> Delivery {
  require has_room_to_stand(town)

  claim result.bottle.sips == full_sips and result.seconds_left() == 60
  claim result.ticks_left == 60 * 40 and result.stage is :on_roofs

  Delivery { courier: Courier.standing_at(town, starting_column), bottle: Bottle.new(), town }
}

pub fn Delivery.seconds_left(self) -> Seconds {
  // A second counts until all of its 40 ticks have passed.
  claim (result - 1) * 40 < @ticks_left <= result * 40

  @ticks_left.ceil_div(ticks_per_second)
}

pub fn Delivery.is_over(self) -> Bool { @stage is :served | :dropped }
pub fn Delivery.is_cap_loose(self) -> Bool { @cap_ticks > 0 }

pub fn Delivery.is_on_doorstep(self) -> Bool {
  // The courier is 3 pixels wide, and has to stand within 8 of the door.
  claim result == (@courier.is_on_ground and @courier.x >= (@town.door() - 11) * 100)

  @courier.is_on_ground and @courier.column() + body_width >= @town.door() - doorstep_width
}

pub fn Delivery.run(edit self, direction: Direction) {
  claim if @stage is :on_roofs { @courier.is_running and @courier.facing == direction }

  if @stage is :on_roofs { @courier.run(direction) }
}

pub fn Delivery.stop(edit self) {
  claim not @courier.is_running

  @courier.stop()
}

pub fn Delivery.jump(edit self) {
  claim if @stage is :on_roofs and old @courier.is_on_ground {
    @courier.upward_speed == jump_speed(@bottle.sips)
  }

  if @stage is :on_roofs { @courier.jump(@bottle.sips) }
}

pub fn Delivery.loosen_cap(edit self) -> Thrust {
  claim result
    == if old @stage is :on_roofs and old @cap_ticks == 0 {
      thrust_at((old @bottle).gauge())
    } else {
      0
    }

  // The courier gets exactly that push, forward and up. From a roof, it's on top of a jump.
  claim @courier.surge
    == old @courier.surge + if old @courier.facing is :right { result } else { -result }

  claim if result > 0 and (old @courier.is_on_ground or (old @courier).has_footing()) {
    @courier.upward_speed == jump_speed(@bottle.sips) + result
  }

  claim if result > 0 and not (old @courier).has_footing() {
    @courier.upward_speed == old @courier.upward_speed + result
  }

  // It's paid for in soda, and the next one has to wait for half a second.
  claim if result > 0 { @cap_ticks == 20 }
  claim (@bottle.sips < old @bottle.sips) == (result > 0)
  claim if result > 0 { paid_for_blast(old @bottle, @bottle) } else { identical(self, old self) }
  claim if old @bottle.sips == 0 { identical(@courier, old @courier) }

  if @stage is not :on_roofs or @is_cap_loose() { return 0 }

  thrust = @bottle.blast()
  @courier.boost(thrust, @bottle.sips)
  if thrust > 0 { @cap_ticks = loose_cap_ticks }
  thrust
}

pub fn Delivery.ring_bell(edit self) {
  claim @stage == if old @stage is :on_roofs and @is_on_doorstep() { :served } else { old @stage }

  if @stage is :on_roofs and @is_on_doorstep() { @stage = :served }
}

// This drops the bottle, even on the doorstep.
pub fn Delivery.give_up(edit self) {
  claim if (old self).is_over() { identical(self, old self) } else { @stage is :dropped }

  if @is_over() { return }
  @bottle.spill()
  @stage = :dropped
}

pub fn Delivery.receipt(self) -> Receipt? {
  claim (result is not none) == @is_over()
  claim if result is some(receipt) {
    receipt.serving.delivered + receipt.serving.sprayed == full_sips
      and receipt.serving.delivered <= @bottle.sips
      and (receipt.serving.delivered == @bottle.sips) == not receipt.serving.has_erupted
      and receipt.serving.has_erupted == is_in_the_red(@bottle.gauge())
      and receipt.tip - receipt.for_the_show
        == tip.for_the_soda(receipt.serving.delivered, @seconds_left(), receipt.serving.has_erupted)
  }

  // Only an eruption earns anything for the show, and a dropped bottle earns nothing at all.
  claim if result is some(receipt) and not receipt.serving.has_erupted { receipt.for_the_show == 0 }
  claim if result is some(receipt) and @stage is :dropped { receipt.tip == 0 }

  // An eruption pays at least a dollar, unless the bottle would have earned less without one. Then
  // it pays just that. Nothing is added past a dollar.
  claim if result is some(receipt) and receipt.serving.has_erupted {
    unspoiled = @bottle.sips * (10 + @seconds_left())
    (if unspoiled >= 100 { 100 <= receipt.tip <= unspoiled } else { receipt.tip == unspoiled })
      and (receipt.for_the_show == 0 or receipt.tip <= 100)
  }

  claim if result is some(receipt) and receipt.serving.has_erupted {
    is_eruption_loss(@bottle, @bottle.sips - receipt.serving.delivered)
  }

  if not @is_over() { return none }

  serving = @bottle.open()
  earned = tip.for_the_soda(serving.delivered, @seconds_left(), serving.has_erupted)
  for_the_show = if serving.has_erupted {
    tip.for_the_show(earned, @bottle.sips, @seconds_left())
  } else {
    0
  }

  Receipt { serving, for_the_show, tip: earned + for_the_show }
}

// This counts the soda that an eruption takes, the halved tip and what's added for the show.
pub proof fn a_better_trip_never_pays_less(better: Delivery, worse: Delivery) {
  require better.ticks_left >= worse.ticks_left
  require better.bottle.sips >= worse.bottle.sips
  require better.bottle.gauge() < 50 or better.bottle.gauge() <= worse.bottle.gauge()

  claim if better.receipt() is some(high) and worse.receipt() is some(low) { high.tip >= low.tip }
}

// Returns what the courier did, which is nothing while in an alley or once the trip is over.
pub fn Delivery.tick(edit self) -> Motion? {
  claim if (old self).is_over() {
    identical(self, old self)
  } else {
    @ticks_left == old @ticks_left - 1 and @is_over() == (@ticks_left == 0)
  }

  claim if not (old self).is_over() { @cap_ticks == max(old @cap_ticks - 1, 0) }

  // When time runs out, the bottle is only dropped short of the doorstep.
  claim if not (old self).is_over() and @is_over() { (@stage is :served) == @is_on_doorstep() }

  // Shaking alone never costs any soda.
  claim @bottle.sips == old @bottle.sips or @stage is :dropped

  // The pressure follows what the courier really did, and nothing else.
  claim (result is not none) == (old @stage is :on_roofs)
  claim if result is some(motion) { is_true_report(motion, @town, old @courier, @courier) }
  claim if result is none and @stage is not :dropped { identical(@bottle, old @bottle) }
  claim if result is some(motion) and @stage is not :dropped {
    has_gained(old @bottle, @bottle, gas_from(motion, @courier.y))
  }

  // Reaching the street is a fall, and the climb back takes a second and a half.
  claim if old @stage is :on_roofs and not @is_over() {
    if @courier.y == 0 { @stage is :in_alley(60) } else { @stage is :on_roofs }
  }

  claim if old @stage is :in_alley(ticks) and not @is_over() {
    if ticks > 1 { @stage is :in_alley(left) and left == ticks - 1 } else { @stage is :on_roofs }
  }

  // A player who stops on a roof can count on the pressure to settle.
  claim if old @stage is :on_roofs and old @courier.is_on_ground and not old @courier.is_running {
    result is some(:stood)
  }

  motion: Motion? = match @stage {
    :served | :dropped => return none
    :on_roofs => @move_courier()
    :in_alley(ticks) => {
      @climb_back(ticks)
      none
    }
  }

  is_at_door = @is_on_doorstep()
  @cap_ticks = max(@cap_ticks - 1, 0)
  @ticks_left -= 1
  if @ticks_left > 0 { return motion }

  if not is_at_door { @bottle.spill() }
  @stage = if is_at_door { :served } else { :dropped }
  motion
}

// In hundredths of a psi. At 40 ticks a second, 3 is 1.2 psi a second, and 10 is 4.
spec fn gas_from(motion: Motion, y: Int) -> Int {
  match motion {
    :ran => 3
    :stood => -10
    :landed(speed) if speed > 105 => 100 + (speed - 105) * 30
    :landed(_) if y == 0 => 100
    :landed(_) | :flew => 0
  }
}

fn Delivery.move_courier(edit self) -> Motion {
  proved require @stage is :on_roofs

  motion = @courier.step(@town, @bottle.sips)
  match motion {
    :stood => @bottle.settle(settling_per_tick)
    :ran => @bottle.shake(shake_per_running_tick)
    :landed(speed) => @bottle.shake(landing_shake(speed, @courier.altitude()))
    :flew => {}
  }

  if @courier.y == street_level { @stage = :in_alley(ticks_to_climb_back) }
  motion
}

// A fall into an alley is always hard, though from a low roof it's no faster than a jump.
pub fn is_hard_landing(speed: Size, altitude: Int) -> Bool {
  speed > soft_landing_speed or altitude == street_level
}

// Any hard landing shows on the gauge, by 1 psi at least.
fn landing_shake(speed: Size, altitude: Int) -> Size {
  if not is_hard_landing(speed, altitude) { return 0 }
  gas_per_psi + max(speed - soft_landing_speed, 0) * shake_per_landing_speed
}

fn Delivery.climb_back(edit self, ticks: Ticks) {
  proved require @stage is :in_alley(_)

  if ticks > 1 {
    @stage = :in_alley(ticks - 1)
  } else {
    @courier = Courier.standing_at(@town, @town.fire_escape_before(@courier.column()))
    @stage = :on_roofs
  }
}
