// The clean run that sets an order's par. It has only the controls that the player has.
import ./bottle { is_in_the_red }
import ./delivery { Delivery, ticks_per_second }
import ./tip { Cents, time_limit_seconds }
import ./town { Town }

// How many columns early the courier takes off. At 4, the front foot has just reached a sign's
// strip.
const longest_lead = 4
pub type Lead = Int where 0 <= it <= longest_lead

// With no lead, the courier jumps a chimney from this many columns before it.
const chimney_run_up = 5

const shortest_ticks = 30 * ticks_per_second
const longest_ticks = 50 * ticks_per_second

// Returns none unless a clean run takes 30 to 50 seconds. So that par doesn't take perfect timing,
// the run also has to earn the same with every lead. It always takes off on its first tick in the
// column, and a tick later may not earn the same.
pub fn par(town: Town) -> Cents? {
  cents = try timely_tip(town, 0)
  for lead in 1..=longest_lead {
    if timely_tip(town, lead) != cents { return none }
  }

  cents
}

fn timely_tip(town: Town, lead: Lead) -> Cents? {
  var trip = try run_to_doorstep(town, lead)
  trip.stop()
  while is_in_the_red(trip.bottle.gauge()) and not trip.is_over() { _ = trip.tick() }
  trip.ring_bell()

  ticks = time_limit_seconds * ticks_per_second - trip.ticks_left
  if shortest_ticks <= ticks <= longest_ticks { trip.receipt()?.tip } else { none }
}

// Returns none if the courier is held up, falls, misses a take-off or finds a sign yellow.
pub fn run_to_doorstep(town: Town, lead: Lead) -> Delivery? {
  var trip = Delivery.new(town)
  trip.run(:right)
  for index, building in town.buildings {
    if building.chimney_left is some(left) {
      if not run_to(edit trip, left - chimney_run_up - lead) { return none }
      trip.jump()
    }

    next = town.buildings.get(index + 1) else break
    if not run_to(edit trip, building.right - 1 - lead) { return none }
    if next.sign_psi is some(reading) {
      if trip.bottle.gauge() < reading or trip.loosen_cap() == 0 { return none }
    } else {
      trip.jump()
    }
  }

  while not trip.is_on_doorstep() {
    if not run_on(edit trip) { return none }
  }

  trip
}

// Returns whether the courier got to this column, and is on the roof there.
fn run_to(edit trip: Delivery, column: Int) -> Bool {
  while trip.courier.column() < column {
    if not run_on(edit trip) { return false }
  }

  trip.courier.column() == column and trip.courier.is_on_ground
}

fn run_on(edit trip: Delivery) -> Bool {
  trip.tick() is some(:ran | :flew | :landed(_)) and trip.stage is :on_roofs
}
