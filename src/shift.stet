// A shift: five orders with one try each, and a goal for their tips.
import random
import ./bookings { Booking }
import ./delivery { Receipt }
import ./planner
import ./tip { Cents }
import ./town { Town }

pub const last_number = 9999
pub const order_count = 5

pub type ShiftNumber = Int where 1 <= it <= last_number, "must be from 1 to 9999"

pub data Order { booking: Booking, town: Town, par: Cents }

// `earlier` has the receipts for the orders before the one in hand, whose own is kept by its trip.
pub type Shift {
  pub readonly number: ShiftNumber,
  pub readonly orders: List<Order>,
  pub readonly earlier: List<Receipt>,
}
  claim @orders.size == 5 and @earlier.size < 5

pub fn Shift.new(number: ShiftNumber) -> Shift {
  claim result.number == number and result.earlier.is_empty()

  var rng = random.new(number), orders = List<Order>()
  for index, booking in bookings.draw(edit rng, order_count) {
    (town, par) = planner.draw_route(edit rng, signs: index + 1)
    orders.push(Order { booking, town, par })
  }

  Shift.of(number, orders)
}

pub fn Shift.of(number: ShiftNumber, take orders: List<Order>) -> Shift {
  require orders.size == order_count

  Shift { number, orders, earlier: [] }
}

pub fn Shift.order(self) -> read Order { @orders[@earlier.size] }
pub fn Shift.is_on_last_order(self) -> Bool { @earlier.size == order_count - 1 }

// Moves on to the next order.
pub fn Shift.after(self, receipt: Receipt) -> Shift {
  proved require not @is_on_last_order()

  Shift { ..self, earlier: @earlier + [receipt] }
}

pub fn Shift.restarted(self) -> Shift { Shift { ..self, earlier: [] } }

// `latest` is the receipt for the order in hand, once its trip is over.
pub fn Shift.receipts(self, latest: Receipt?) -> List<Receipt> {
  if latest is some(receipt) { @earlier + [receipt] } else { @earlier }
}

pub fn Shift.total(self, latest: Receipt?) -> Cents {
  claim result == @receipts(latest).sum(receipt => receipt.tip)

  @earlier.sum(receipt => receipt.tip) + (latest?.tip else 0)
}

pub fn Shift.total_par(self) -> Cents { @orders.sum(order => order.par) }

pub fn Shift.goal(self) -> Cents {
  // It's nine tenths of the pars, rounded down.
  claim result * 10 <= 9 * @orders.sum(order => order.par) < (result + 1) * 10

  @total_par() * 9 / 10
}

pub fn Shift.is_won_by(self, total: Cents) -> Bool {
  // Earning par on every order always wins.
  claim if total >= @orders.sum(order => order.par) { result }

  total >= @goal()
}
