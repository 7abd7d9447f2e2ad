// The program's state: which order is being played, and the best tips so far. This module knows
// nothing about the screen or the keys.
import ./delivery { Delivery }
import ./routes { Route }
import ./tip { Cents }

// The clock only runs while `playing`.
pub type Mode = briefing | playing | paused

pub data App { route: Route, trip: Delivery, mode: Mode, best_tips: Map<Route, Cents> }

pub fn App.new() -> App {
  route = Route.morning
  App { route, trip: Delivery.new(route.town()), mode: :briefing, best_tips: Map() }
}

pub fn App.take_order(edit self, route: Route) {
  @best_tips[@route] = @best_tip()
  (@route, @trip, @mode) = (route, Delivery.new(route.town()), :briefing)
}

pub fn App.is_racing(self) -> Bool { @mode is :playing and not @trip.is_over() }

// This includes the trip that has just ended.
pub fn App.best_tip(self) -> Cents {
  max(@best_tips.get(@route) else 0, @trip.receipt()?.tip else 0)
}

pub fn App.tick(edit self) {
  if @mode is :playing { _ = @trip.tick() }
}
