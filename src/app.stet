// The program's state, and every move from one screen to another. This module knows nothing about
// the keys, or how a screen is drawn. A move that doesn't belong on the screen that's up does
// nothing.
import ./bookings { Booking }
import ./courier { Direction }
import ./delivery { Delivery, Receipt, is_hard_landing }
import ./ending { Ending }
import ./record_book { RecordBook }
import ./routes { Route }
import ./shift { Shift, last_number }
import ./splashes { Splashes }
import ./town { Town }

pub type Job = practice(Route) | shift(Shift)

pub fn Job.booking(self) -> Booking {
  match self {
    :practice(route) => route.booking()
    :shift(shift) => shift.order().booking
  }
}

fn Job.town(self) -> Town {
  match self {
    :practice(route) => route.town()
    :shift(shift) => shift.order().town
  }
}

// What Q, R and T are for. Each of them throws away a shift that's under way.
pub type Request = quit | restart | new_shift

pub type Control = run(Direction) | stop | jump | boost

pub type Screen =
  | briefing  // The order's card, before the player sets off.
  | racing    // The clock runs only here.
  | paused
  | ending(Ending, Receipt)  // The receipt waits for the ending to play.
  | receipt(Receipt)
  | summary(Shift, last: Receipt)
  | question(Request, behind: Screen)  // What's behind it waits as it is for the answer.

spec fn Screen.fits(self, job: Job, trip: Delivery) -> Bool {
  match self {
    :briefing | :racing | :paused => not trip.is_over()
    :ending(_, receipt) | :receipt(receipt) => trip.receipt() == receipt
    :summary(shift, last) =>
      job == :shift(shift) and shift.is_on_last_order() and trip.receipt() == last
    :question(_, behind) => behind.fits(job, trip)
  }
}

pub type App {
  pub readonly job: Job,
  pub readonly trip: Delivery,
  pub readonly screen: Screen = :briefing,
  pub readonly splashes: Splashes = Splashes.new(),
  pub readonly has_quit: Bool = false,
  pub book: RecordBook = RecordBook {},
}
  // The screen is always true to the job and the trip.
  claim @screen.fits(@job, @trip)

pub fn App.new(take job: Job = :practice(:morning)) -> App {
  App { trip: Delivery.new(job.town()), job }
}

fn App.take_order(edit self, take job: Job) {
  // Every try gets a full bottle and a full minute, which hasn't started yet.
  claim @trip.bottle.sips == 24 and @trip.ticks_left == 60 * 40 and @screen is :briefing
  claim @job == job and @trip.receipt() is none
  claim identical(@book, old @book)

  self = App { ..App.new(job), book: @book }
}

pub fn App.set_off(edit self) {
  if @screen is not :briefing { return }
  @screen = :racing
  @trip.run(:right)
}

pub fn App.pause(edit self) {
  if @screen is :racing { @screen = :paused }
}

pub fn App.carry_on(edit self) {
  if @screen is :paused { @screen = :racing }
}

pub fn App.steer(edit self, control: Control) {
  if @screen is not :racing { return }
  match control {
    :run(direction) => @trip.run(direction)
    :stop => @trip.stop()
    :jump => @trip.jump()
    :boost => _ = @trip.loosen_cap()
  }
}

pub fn App.ring_bell(edit self) {
  claim @job == old @job and @book.records.keeps(old @book.records)
  claim if old @screen is :racing { @has_noted_result() } else { identical(self, old self) }

  if @screen is not :racing { return }
  @trip.ring_bell()
  @screen = racing_or_ending(@trip, had_soda: @trip.bottle.sips > 0)
  @note_result()
}

fn App.give_up(edit self) {
  had_soda = @trip.bottle.sips > 0
  @trip.give_up()
  @screen = racing_or_ending(@trip, had_soda)
  @note_result()
}

fn racing_or_ending(trip: Delivery, had_soda: Bool) -> Screen {
  if trip.receipt() is some(receipt) { :ending(Ending.new(had_soda), receipt) } else { :racing }
}

// The view calls `tick` just while this is true.
pub fn App.is_moving(self) -> Bool {
  match @screen {
    :racing | :ending(_, _) => true
    :receipt(_) | :summary(_, _) => not @splashes.drops.is_empty()
    :briefing | :paused | :question(_, _) => false
  }
}

pub fn App.tick(edit self) {
  claim @trip.ticks_left == old @trip.ticks_left - if old @screen is :racing { 1 } else { 0 }
  claim @job == old @job and @book.records.keeps(old @book.records)
  claim if not (old @trip).is_over() { @has_noted_result() }

  @splashes.tick()
  if @screen is :racing {
    @race()
  } else if edit @screen is :ending(ending, receipt) {
    ending.tick(@trip, edit @splashes)
    if ending.is_over() { @screen = :receipt(receipt) }
  }
}

fn App.race(edit self) {
  had_soda = @trip.bottle.sips > 0
  if @trip.tick() is some(:landed(speed)) and is_hard_landing(speed, @trip.courier.altitude()) {
    @splashes.puff(@trip.courier, speed)
  }

  if @trip.is_cap_loose() { @splashes.jet(@trip.courier) }
  @screen = racing_or_ending(@trip, had_soda)
  @note_result()
}

pub fn App.move_on(edit self) {
  // No receipt is dropped or counted twice, and no order is skipped or gets a second try.
  claim if old @job is :shift(was) and old @screen is not :summary(_, _) {
    @job is :shift(now)
      and now.orders == was.orders
      and if (old @trip).is_over() {
        now.receipts(@trip.receipt()) == was.receipts((old @trip).receipt())
      } else {
        now.earlier == was.earlier and @trip.ticks_left == old @trip.ticks_left
      }
  }

  claim @book.records.keeps(old @book.records)
  claim if @trip.is_over() and not (old @trip).is_over() { @has_noted_result() }

  match (@screen, @job) {
    // N is next to B, so it mustn't throw a trip away.
    (:racing | :question(_, _), _) => {}
    (:summary(_, _), _) => @take_order(:practice(:morning))
    (_, :practice(route)) => @take_order(:practice(route.next()))
    (:briefing | :ending(_, _), :shift(_)) => {}
    (:paused, :shift(_)) => @give_up()
    (:receipt(receipt), :shift(shift)) => if shift.is_on_last_order() {
      @screen = :summary(shift, receipt)
    } else {
      @take_order(:shift(shift.after(receipt)))
    }
  }
}

// Does what the player wants, or asks first if that would throw a shift away.
pub fn App.request(edit self, request: Request) {
  claim if old @job is :shift(_) and old @screen is :racing and request is not :quit {
    identical(self, old self)
  }

  if not @allows(request) { return }
  if @is_shift_under_way() { @screen = :question(request, @screen) } else { @grant(request) }
}

fn App.allows(self, request: Request) -> Bool {
  match (@screen, request) {
    (:question(_, _), _) | (:racing, :new_shift) => false
    (:racing, :restart) => @job is :practice(_)
    else => true
  }
}

// That's from setting off on its first order until its fifth trip ends.
fn App.is_shift_under_way(self) -> Bool {
  :shift(shift) = @job else return false
  has_begun = not shift.earlier.is_empty() or @screen is not :briefing
  has_ended = shift.is_on_last_order() and @trip.is_over()
  has_begun and not has_ended
}

pub fn App.go_ahead(edit self) {
  if @screen is :question(request, _) { @grant(request) }
}

pub fn App.go_back(edit self) {
  if @screen is :question(_, behind) { @screen = behind }
}

fn App.grant(edit self, request: Request) {
  match request {
    :quit => @has_quit = true
    :restart => @restart()
    :new_shift => @take_order(:shift(Shift.new(1 + Random.below(last_number))))
  }
}

// A shift's order gets one try, so there it's the whole shift that starts again.
fn App.restart(edit self) {
  claim identical(@book, old @book)
  claim if old @job is :shift(was) {
    @job is :shift(now) and now.orders == was.orders and now.receipts(@trip.receipt()).is_empty()
  }

  match @job {
    :practice(route) => @take_order(:practice(route))
    :shift(shift) => @take_order(:shift(shift.restarted()))
  }
}

// If the trip is over and counts for a record, the records have it, and are about to be saved.
spec fn App.has_noted_result(self) -> Bool {
  receipt = @trip.receipt() else return true
  match @job {
    :practice(route) => @book.saving is :due and @book.records.best_tip(route) >= receipt.tip
    :shift(shift) if shift.earlier.size == 4 => {
      total = shift.earlier.sum(each => each.tip) + receipt.tip
      @book.saving is :due
        and @book.records.best_total(shift.number) is some(best)
        and best >= total
        and (total * 10 + 9 < 9 * shift.orders.sum(order => order.par)
          or @book.records.has_won(shift.number))
    }
    :shift(_) => true
  }
}

// Everything that can end a trip calls this, so a record doesn't wait for the receipt.
fn App.note_result(edit self) {
  claim @has_noted_result() and @book.records.keeps(old @book.records)

  // A shift's tips never count as practice, and one that hasn't ended records nothing.
  claim if @job is :shift(shift) {
    (every route: Route {
      @book.records.best_tip(route) == (old @book.records).best_tip(route)
    })
      and ((shift.earlier.size == 4 and @trip.is_over())
        or identical(@book.records, old @book.records))
  }

  receipt = @trip.receipt() else return
  match @job {
    :practice(route) => @book.records.note_tip(route, receipt.tip)
    :shift(shift) => {
      if not shift.is_on_last_order() { return }
      total = shift.total(receipt)
      @book.records.note_shift(shift.number, total, shift.is_won_by(total))
    }
  }

  @book.saving = :due
}
