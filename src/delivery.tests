// The `pub` helpers are for other modules' tests too. They're here because only this file may set a
// trip's bottle and clock.
import ./bottle { max_psi }
import ./town { Plan }

pub fn wait(edit trip: Delivery, ticks: Int) {
  for _ in 0..ticks { _ = trip.tick() }
}

// The courier stands on the doorstep, and below 100 psi the reading lasts for one more tick.
pub fn on_doorstep_with(sips: Int, psi: Int, ticks_left: Ticks) -> Delivery {
  var trip = at_the_door()
  trip.stop()
  trip.drain_to(sips)
  trip.bottle.settle(max_psi * gas_per_psi)
  trip.bottle.shake(psi * gas_per_psi + settling_per_tick)
  trip.ticks_left = ticks_left
  trip
}

// With no seconds left, it's the end of the minute that opens the bottle.
pub fn served_with(sips: Int, psi: Int, seconds: Int) -> Delivery {
  var trip = on_doorstep_with(sips, psi, ticks_left: max(seconds * 40, 1))
  if seconds == 0 { wait(edit trip, 1) } else { trip.ring_bell() }
  trip
}

// The courier can run off the first roof and land on the second.
const step_down =
  Town.new([Plan { gap: 0, width: 40, height: 24 }, Plan { gap: 0, width: 80, height: 8 }])

const wide_alley =
  Town.new([Plan { gap: 0, width: 40, height: 12 }, Plan { gap: 30, width: 60, height: 12 }])

fn after_running(place: Town, ticks: Int) -> Delivery {
  var trip = Delivery.new(place)
  trip.run(:right)
  wait(edit trip, ticks)
  trip
}

fn at_the_door() -> Delivery { after_running(step_down, 146) }

// This uses up soda without moving the courier or the clock.
fn Delivery.drain_to(edit self, sips: Int) {
  while @bottle.sips > sips {
    @bottle.shake(10 * gas_per_psi)
    _ = @bottle.blast()
  }
}

fn Delivery.outcome(self) -> (Int, Int, Bool, Int) {
  Receipt { serving, tip: cents, .. } = @receipt() else panic("the trip isn't over")
  (serving.delivered, serving.sprayed, serving.has_erupted, cents)
}

// Returns the sips delivered and sprayed, the cents for the show, and the tip.
fn paid(sips: Int, psi: Int, seconds: Int) -> (Int, Int, Int, Int) {
  receipt = served_with(sips, psi, seconds).receipt() else panic("the trip isn't over")
  (receipt.serving.delivered, receipt.serving.sprayed, receipt.for_the_show, receipt.tip)
}

test "running shakes the bottle, and standing settles it" {
  var trip = after_running(step_down, 40)
  expect trip.bottle.gauge() == 11
  trip.stop()
  wait(edit trip, 80)
  expect trip.bottle.gauge() == 3
}

test "a level jump is soft, and a long drop is hard" {
  var trip = Delivery.new(step_down)
  trip.jump()
  wait(edit trip, 29)
  expect trip.courier.is_on_ground and trip.bottle.gauge() == 10
  expect after_running(step_down, 69).bottle.gauge() == 11
  expect after_running(step_down, 70).bottle.gauge() == 22
}

test "a key that repeats gives one boost each half second" {
  var trip = after_running(step_down, 0)
  expect trip.loosen_cap() == 12
  wait(edit trip, 19)
  expect trip.loosen_cap() == 0 and trip.bottle.sips == 21
  wait(edit trip, 1)
  expect trip.loosen_cap() > 0 and trip.bottle.sips == 18
}

test "a fall costs time and shakes the bottle, and then the courier is back on the roof" {
  var trip = after_running(wide_alley, 67)
  expect trip.stage == :in_alley(60) and trip.bottle.gauge() == 16
  expect trip.loosen_cap() == 0
  wait(edit trip, 60)
  expect trip.stage is :on_roofs and not trip.courier.is_running
  expect (trip.courier.column(), trip.courier.altitude(), trip.bottle.sips) == (14, 12, 24)
}

test "a fall into an alley is a hard landing, even from a low roof" {
  height = u8(each(1..=12))
  place = Town.new([Plan { gap: 0, width: 40, height }, Plan { gap: 30, width: 60, height }])
  var trip = after_running(place, 48)
  expect not trip.courier.is_on_ground
  before = trip.bottle.gauge()
  wait(edit trip, 20)
  expect trip.stage is :in_alley(_) and trip.bottle.gauge() > before
}

test "a jump that ends at its own height adds nothing, however light the bottle" {
  var trip = Delivery.new(step_down)
  trip.drain_to(24 - 3 * each(0..8))
  before = trip.bottle
  trip.jump()
  while trip.tick() is some(:flew) {}
  expect trip.courier.is_on_ground and trip.bottle == before
}

test "a level jump that only just reaches the next roof adds nothing" {
  place =
    Town.new([Plan { gap: 0, width: 30, height: 22 }, Plan { gap: 11, width: 60, height: 22 }])

  var trip = Delivery.new(place)
  trip.drain_to(9)
  trip.run(:right)
  wait(edit trip, 8)
  before = trip.bottle
  trip.jump()
  while trip.tick() is some(:flew) {}
  expect (trip.courier.column(), trip.courier.altitude()) == (39, 22)
  expect trip.bottle == before
}

test "the bell only rings from the doorstep" {
  var trip = after_running(step_down, 145)
  trip.ring_bell()
  expect trip.receipt() is none
  wait(edit trip, 1)
  trip.ring_bell()
  expect trip.outcome() == (24, 0, false, 24 * (10 + 57))
}

test "when the minute ends, a courier on the doorstep still delivers" {
  expect not after_running(step_down, 2399).is_over()
  expect after_running(step_down, 2400).outcome() == (24, 0, false, 240)
}

test "when the minute ends anywhere else, the bottle is dropped" {
  expect after_running(wide_alley, 2400).outcome() == (0, 24, false, 0)
}

test "giving up drops the bottle, in the air, in an alley or on the doorstep" {
  var trip = each(after_running(wide_alley, 50), after_running(wide_alley, 70), at_the_door())
  trip.give_up()
  expect trip.outcome() == (0, 24, false, 0)
}

test "it's too late to give up once the bell has rung" {
  var trip = at_the_door()
  trip.ring_bell()
  trip.give_up()
  expect trip.outcome() == (24, 0, false, 24 * (10 + 57))
}

test paid {
  9, 58, 20   => (3, 21, 55, 100)
  18, 55, 20  => (8, 16, 0, 120)
  18, 55, 15  => (8, 16, 0, 100)
  18, 55, 14  => (8, 16, 4, 100)
  18, 100, 20 => (0, 24, 100, 100)
  21, 60, 0   => (8, 16, 60, 100)
  12, 49, 15  => (12, 12, 0, 300)
  0, 0, 15    => (0, 24, 0, 0)
}

test "the show pays no more than the same bottle would have earned without erupting" {
  expect paid(3, 49, 20) == (3, 21, 0, 90)
  expect paid(3, 50, 20) == (1, 23, 75, 90)
  expect paid(3, 99, 0) == (0, 24, 30, 30)

  // For each bottle, this is the last second that earns under a dollar.
  (sips, seconds, cents) = each((3, 23, 99), (6, 6, 96), (9, 1, 99))
  expect paid(sips, 60, seconds).3 == cents and paid(sips, 60, seconds + 1).3 == 100
}

type Action = run(Direction) | stop | jump | boost | ring | wait(u8)

test "whatever the player does, the courier stays in town and out of the walls" (
  actions: List<Action>,
) {
  var trip = Delivery.new(each(step_down, wide_alley))
  for action in actions {
    match action {
      :run(direction) => trip.run(direction)
      :stop => trip.stop()
      :jump => trip.jump()
      :boost => _ = trip.loosen_cap()
      :ring => trip.ring_bell()
      :wait(ticks) => wait(edit trip, ticks)
    }

    expect shop_width <= trip.courier.column() <= trip.town.door() - body_width
    expect trip.courier.y >= courier.floor_at(trip.town, trip.courier.x)
  }

  wait(edit trip, 2400)
  (delivered, sprayed, _, _) = trip.outcome()
  expect delivered + sprayed == 24
}
