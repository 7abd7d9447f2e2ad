// Drops of soda and puffs of dust. They're only for show, and nothing in a delivery depends on
// them.
import random
import ./courier { Courier, units_per_pixel }

pub type Stuff = soda | foam | dust

// Positions and speeds are in the courier's units.
pub data Drop { stuff: Stuff, x: Int, y: Int, x_speed: Int, y_speed: Int, ticks_left: Int }

pub type Splashes { pub readonly drops: List<Drop>, rng: random.Rng }

const gravity = 4

pub fn Splashes.new() -> Splashes { Splashes { drops: [], rng: random.new(1) } }

pub fn Splashes.tick(edit self) {
  for edit drop in @drops {
    drop.x += drop.x_speed
    drop.y += drop.y_speed
    drop.y_speed -= gravity
    drop.ticks_left -= 1
  }

  @drops.retain(drop => drop.ticks_left > 0 and drop.y >= 0)
}

// The trail behind a boost.
pub fn Splashes.jet(edit self, runner: Courier) {
  back = -runner.facing.sign
  (x, y) = (runner.x + units_per_pixel + back * 2 * units_per_pixel, runner.y + units_per_pixel)
  for _ in 0..3 {
    @add(@fizz(), x, y, back * @between(10, 60), -@between(0, 50), 16)
  }
}

pub fn Splashes.puff(edit self, runner: Courier, speed: Size) {
  for _ in 0..speed / 15 {
    @add(:dust, runner.x + units_per_pixel, runner.y, @between(-60, 60), @between(15, 45), 12)
  }
}

// A bottle going off, from a point that's given in pixels.
pub fn Splashes.fountain(edit self, column: Int, altitude: Int, strength: Size) {
  (x, y) = (column * units_per_pixel, altitude * units_per_pixel)
  for _ in 0..4 {
    @add(@fizz(), x, y, @between(-22, 22), @between(50, 80 + strength), 55)
  }
}

fn Splashes.add(edit self, stuff: Stuff, x: Int, y: Int, x_speed: Int, y_speed: Int, ticks: Int) {
  @drops.push(Drop { stuff, x, y, x_speed, y_speed, ticks_left: ticks })
}

fn Splashes.fizz(edit self) -> Stuff {
  if @rng.below(3) == 0 { :foam } else { :soda }
}

fn Splashes.between(edit self, low: Int, high: Int) -> Int { low + @rng.below(high - low + 1) }
