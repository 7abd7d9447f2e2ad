// The program's state. This module knows nothing about the screen or the keys.
import ./delivery { Delivery }
import ./routes { Route }

pub data App { route: Route, trip: Delivery }

pub fn App.new() -> App {
  App { route: :morning, trip: Delivery.new(Route.morning.town()) }
}
