// What plays between the end of a trip and its receipt, while the bottle is opened or dropped. It's
// only for show.
import ./delivery { Delivery, ticks_per_second }
import ./splashes { Splashes }

const ending_ticks = ticks_per_second * 3 / 2

// A dropped bottle is already empty, so `had_soda` says whether it held any just before.
pub type Ending { had_soda: Bool, ticks_left: Size }

pub fn Ending.new(had_soda: Bool) -> Ending { Ending { had_soda, ticks_left: ending_ticks } }
pub fn Ending.is_over(self) -> Bool { @ticks_left == 0 }

pub fn Ending.tick(edit self, trip: Delivery, edit splashes: Splashes) {
  if @is_over() { return }
  @ticks_left -= 1

  runner = trip.courier
  if trip.stage is :dropped {
    if @had_soda { splashes.fountain(runner.column(), runner.altitude(), 0) }
  } else if trip.bottle.open().has_erupted {
    splashes.fountain(trip.town.door(), runner.altitude() + 4, trip.bottle.gauge())
  }
}
