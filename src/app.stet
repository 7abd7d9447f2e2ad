// The program's state: which order is being played, and the records so far. This module knows
// nothing about the screen or the keys.
import ./bookings { Booking }
import ./delivery { Delivery, Receipt, is_hard_landing }
import ./ending { Ending }
import ./records { Records }
import ./routes { Route }
import ./shift { Shift, last_number }
import ./splashes { Splashes }
import ./town { Town }

pub type Job = practice(Route) | shift(Shift)

pub fn Job.booking(self) -> Booking {
  match self {
    :practice(route) => route.booking()
    :shift(shift) => shift.order().booking
  }
}

fn Job.town(self) -> Town {
  match self {
    :practice(route) => route.town()
    :shift(shift) => shift.order().town
  }
}

// The clock only runs while `playing`. Only a shift has a summary.
pub type Mode = briefing | playing | paused | summary

// What Q, R and T are for. Each of them throws away a shift that's under way.
pub type Request = quit | restart | new_shift

pub data App {
  job: Job,
  trip: Delivery,
  mode: Mode = :briefing,
  // What the player is being asked about. Everything else waits as it is for the answer.
  question: Request? = none,
  has_quit: Bool = false,
  records: Records = Records.new(),
  // These say that the records have to be saved now, and why that failed the last time.
  is_save_due: Bool = false,
  save_problem: Text? = none,
  splashes: Splashes = Splashes.new(),
  ending: Ending = Ending.new(had_soda: true),
}

pub fn App.new(take job: Job = :practice(:morning)) -> App {
  App { trip: Delivery.new(job.town()), job }
}

fn App.take_order(edit self, take job: Job) {
  // Every try gets a full bottle and a full minute, which hasn't started yet.
  claim @trip.bottle.sips == 24 and @trip.ticks_left == 60 * 40 and @mode is :briefing
  claim @job == job and @trip.receipt() is none
  claim identical(@records, old @records) and @is_save_due == old @is_save_due

  self = App {
    ..App.new(job),
    records: @records,
    is_save_due: @is_save_due,
    save_problem: @save_problem,
  }
}

pub fn App.set_off(edit self) {
  if @mode is not :briefing { return }
  @mode = :playing
  @trip.run(:right)
}

pub fn App.pause(edit self) {
  if @is_racing() { @mode = :paused }
}

pub fn App.carry_on(edit self) {
  if @mode is :paused { @mode = :playing }
}

// Does what the player wants, or asks first if that would throw a shift away.
pub fn App.request(edit self, request: Request) {
  claim if @job is :shift(_) and (old self).is_racing() and request is not :quit {
    identical(self, old self)
  }

  if not @allows(request) { return }
  if @is_shift_under_way() { @question = request } else { @grant(request) }
}

fn App.allows(self, request: Request) -> Bool {
  match request {
    :quit => true
    :restart => @job is :practice(_) or not @is_racing()
    :new_shift => not @is_racing()
  }
}

pub fn App.go_ahead(edit self) {
  if @question is some(request) { @grant(request) }
}

pub fn App.go_back(edit self) { @question = none }

fn App.grant(edit self, request: Request) {
  match request {
    :quit => @has_quit = true
    :restart => @restart()
    :new_shift => @take_order(:shift(Shift.new(1 + Random.below(last_number))))
  }
}

// A shift's order gets one try, so there it's the whole shift that starts again.
fn App.restart(edit self) {
  claim identical(@records, old @records)
  claim if old @job is :shift(was) {
    @job is :shift(now) and now.orders == was.orders and now.receipts(@trip.receipt()).is_empty()
  }

  match @job {
    :practice(route) => @take_order(:practice(route))
    :shift(shift) => @take_order(:shift(shift.restarted()))
  }
}

// That's from setting off on its first order until its fifth trip ends.
fn App.is_shift_under_way(self) -> Bool {
  :shift(shift) = @job else return false
  has_begun = not shift.earlier.is_empty() or @mode is not :briefing
  has_ended = shift.is_on_last_order() and @trip.is_over()
  has_begun and not has_ended
}

pub fn App.move_on(edit self) {
  // No receipt is dropped or counted twice, and no order is skipped or gets a second try.
  claim if old @job is :shift(was) and old @mode is not :summary {
    @job is :shift(now)
      and now.orders == was.orders
      and if (old @trip).is_over() {
        now.receipts(@trip.receipt()) == was.receipts((old @trip).receipt())
      } else {
        now.earlier == was.earlier and @trip.ticks_left == old @trip.ticks_left
      }
  }

  claim @records.keeps(old @records)
  claim if @trip.is_over() and not (old @trip).is_over() { @has_noted_result() }

  // N is next to B, so it mustn't throw a trip away.
  if @is_racing() { return }

  match @job {
    :practice(route) => @take_order(:practice(route.next()))
    :shift(shift) => match @mode {
      :briefing => {}
      :paused => @give_up()
      :playing => if @shown_receipt() is some(receipt) {
        if shift.is_on_last_order() {
          @mode = :summary
        } else {
          @take_order(:shift(shift.after(receipt)))
        }
      }
      :summary => @take_order(:practice(:morning))
    }
  }
}

fn App.give_up(edit self) {
  @ending = Ending.new(had_soda: @trip.bottle.sips > 0)
  @trip.give_up()
  @mode = :playing
  @note_result()
}

pub fn App.ring_bell(edit self) {
  claim @job == old @job and @records.keeps(old @records) and @has_noted_result()

  @trip.ring_bell()
  @note_result()
}

// If the trip is over and counts for a record, the records have it, and are about to be saved.
spec fn App.has_noted_result(self) -> Bool {
  receipt = @trip.receipt() else return true
  match @job {
    :practice(route) => @is_save_due and @records.best_tip(route) >= receipt.tip
    :shift(shift) if shift.earlier.size == 4 => {
      total = shift.earlier.sum(each => each.tip) + receipt.tip
      @is_save_due
        and @records.best_total(shift.number) is some(best)
        and best >= total
        and (total * 10 + 9 < 9 * shift.orders.sum(order => order.par)
          or @records.has_won(shift.number))
    }
    :shift(_) => true
  }
}

// Everything that can end a trip calls this, so a record doesn't wait for the receipt.
pub fn App.note_result(edit self) {
  claim @has_noted_result() and @records.keeps(old @records)

  // A shift's tips never count as practice, and one that hasn't ended records nothing.
  claim if @job is :shift(shift) {
    (every route: Route { @records.best_tip(route) == (old @records).best_tip(route) })
      and ((shift.earlier.size == 4 and @trip.is_over()) or identical(@records, old @records))
  }

  receipt = @trip.receipt() else return
  match @job {
    :practice(route) => @records.note_tip(route, receipt.tip)
    :shift(shift) => {
      if not shift.is_on_last_order() { return }
      total = shift.total(receipt)
      @records.note_shift(shift.number, total, shift.is_won_by(total))
    }
  }

  @is_save_due = true
}

pub fn App.is_racing(self) -> Bool { @mode is :playing and not @trip.is_over() }

pub fn App.shown_receipt(self) -> Receipt? {
  if @ending.is_over() { @trip.receipt() } else { none }
}

pub fn App.is_moving(self) -> Bool {
  @mode is :playing | :summary and (not @ending.is_over() or not @splashes.drops.is_empty())
}

pub fn App.tick(edit self) {
  claim @trip.ticks_left == old @trip.ticks_left - if (old @trip).is_over() { 0 } else { 1 }
  claim @job == old @job and @records.keeps(old @records)
  claim if not (old @trip).is_over() { @has_noted_result() }

  @splashes.tick()
  if @trip.is_over() { return @ending.tick(@trip, edit @splashes) }

  had_soda = @trip.bottle.sips > 0
  if @trip.tick() is some(:landed(speed)) and is_hard_landing(speed, @trip.courier.altitude()) {
    @splashes.puff(@trip.courier, speed)
  }

  if @trip.is_over() { @ending = Ending.new(had_soda) }
  if @trip.is_cap_loose() { @splashes.jet(@trip.courier) }
  @note_result()
}
