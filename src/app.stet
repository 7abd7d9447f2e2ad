// The program's state: which order is being played, and the records so far. This module knows
// nothing about the screen or the keys.
import ./bookings { Booking }
import ./delivery { Delivery, Receipt, is_hard_landing, ticks_per_second }
import ./records { Records }
import ./routes { Route }
import ./shift { Shift }
import ./splashes { Splashes }
import ./town { Town }

pub type Job = practice(Route) | shift(Shift)

pub fn Job.booking(self) -> Booking {
  match self {
    :practice(route) => route.booking()
    :shift(shift) => shift.order().booking
  }
}

fn Job.town(self) -> Town {
  match self {
    :practice(route) => route.town()
    :shift(shift) => shift.order().town
  }
}

// The clock only runs while `playing`. Only a shift has a summary.
pub type Mode = briefing | playing | paused | summary

// The receipt waits for this long, while the bottle is opened or dropped.
const ending_ticks = ticks_per_second * 3 / 2

pub data App {
  job: Job,
  trip: Delivery,
  mode: Mode = :briefing,
  records: Records = Records.new(),
  // These say that the records have to be saved now, and whether that worked the last time.
  is_save_due: Bool = false,
  is_saving: Bool = true,
  splashes: Splashes = Splashes.new(),
  has_spilled: Bool = false,
  ending_ticks_left: Size = ending_ticks,
}

pub fn App.new(take job: Job = :practice(:morning)) -> App {
  App { trip: Delivery.new(job.town()), job }
}

pub fn App.take_order(edit self, take job: Job) {
  // Every try gets a full bottle and a full minute, which hasn't started yet.
  claim @trip.bottle.sips == 24 and @trip.ticks_left == 60 * 40 and @mode is :briefing

  self = App { ..App.new(job), records: @records, is_save_due: @is_save_due, is_saving: @is_saving }
}

// A shift's order gets one try, so there it's the whole shift that starts again.
pub fn App.restart(edit self) {
  match @job {
    :practice(route) => @take_order(:practice(route))
    :shift(shift) => if not @is_racing() { @take_order(:shift(shift.restarted())) }
  }
}

pub fn App.move_on(edit self) {
  // N is next to B, so it mustn't throw a trip away.
  if @is_racing() { return }

  match @job {
    :practice(route) => @take_order(:practice(route.next()))
    :shift(shift) => match @mode {
      :briefing => {}
      :paused => @give_up()
      :playing => if @shown_receipt() is some(receipt) {
        if shift.is_on_last_order() {
          @mode = :summary
        } else {
          @take_order(:shift(shift.after(receipt)))
        }
      }
      :summary => @take_order(:practice(:morning))
    }
  }
}

fn App.give_up(edit self) {
  @has_spilled = @trip.bottle.sips > 0
  @trip.give_up()
  @mode = :playing
  @note_result()
}

pub fn App.ring_bell(edit self) {
  @trip.ring_bell()
  @note_result()
}

// Everything that can end a trip calls this, so a record doesn't wait for the receipt.
pub fn App.note_result(edit self) {
  receipt = @trip.receipt() else return
  match @job {
    :practice(route) => @records.note_tip(route, receipt.tip)
    :shift(shift) => {
      if not shift.is_on_last_order() { return }
      total = shift.total(receipt)
      @records.note_shift(shift.number, total, shift.is_won_by(total))
    }
  }

  @is_save_due = true
}

pub fn App.is_racing(self) -> Bool { @mode is :playing and not @trip.is_over() }

pub fn App.shown_receipt(self) -> Receipt? {
  if @ending_ticks_left == 0 { @trip.receipt() } else { none }
}

pub fn App.is_moving(self) -> Bool {
  @mode is :playing | :summary and (@ending_ticks_left > 0 or not @splashes.drops.is_empty())
}

pub fn App.tick(edit self) {
  claim @trip.ticks_left == old @trip.ticks_left - if (old @trip).is_over() { 0 } else { 1 }

  @splashes.tick()
  if @trip.is_over() { return @play_ending() }

  had_soda = @trip.bottle.sips > 0
  if @trip.tick() is some(:landed(speed)) and is_hard_landing(speed, @trip.courier.altitude()) {
    @splashes.puff(@trip.courier, speed)
  }

  @has_spilled = had_soda and @trip.stage is :dropped
  if @trip.is_cap_loose() { @splashes.jet(@trip.courier) }
  @note_result()
}

fn App.play_ending(edit self) {
  if @ending_ticks_left == 0 { return }
  @ending_ticks_left -= 1

  (runner, gauge) = (@trip.courier, @trip.bottle.gauge())
  if @trip.stage is :dropped {
    if @has_spilled { @splashes.fountain(runner.column(), runner.altitude(), 0) }
  } else if @trip.bottle.open().has_erupted {
    @splashes.fountain(@trip.town.door(), runner.altitude() + 4, gauge)
  }
}
