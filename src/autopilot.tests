// A player for the tests, who does what the signs say.
import ./bottle { is_in_the_red }
import ./delivery { Delivery }

// `key` is what a player types to make the move.
pub table Move | key: Str? {
  run          | "\x1b[C"
  jump         | " "
  boost        | "b"
  ring         | "\r"
  wait         | none
}

// `lead` is how many pixels before an edge or a chimney this player takes off.
pub data Autopilot { lead: Int, is_patient: Bool = true }

pub fn Autopilot.choose(self, trip: Delivery) -> Move {
  courier = trip.courier
  if not courier.is_on_ground { return :wait }
  if not courier.is_running { return :run }
  if trip.is_on_doorstep() {
    return if @is_patient and is_in_the_red(trip.bottle.gauge()) { :wait } else { :ring }
  }

  heel = courier.column()
  for index, building in trip.town.buildings {
    if building.chimney_left is some(left) and left - heel == @lead + 5 { return :jump }
    if building.right - heel == @lead + 1 and trip.town.buildings.get(index + 1) is some(next) {
      return if next.sign_psi is none { :jump } else { :boost }
    }
  }

  :wait
}

pub fn Autopilot.play_tick(self, edit trip: Delivery) {
  match @choose(trip) {
    :run => trip.run(:right)
    :jump => trip.jump()
    :boost => _ = trip.loosen_cap()
    :ring => trip.ring_bell()
    :wait => {}
  }

  _ = trip.tick()
}
