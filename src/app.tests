// Other tests use these to start from a trip of their own making.
pub fn racing_app(take job: Job, take trip: Delivery) -> App {
  require not trip.is_over()

  App { job, trip, screen: :racing }
}

pub fn app_on_receipt(take job: Job, take trip: Delivery) -> App {
  var app = App { job, screen: :receipt(trip.receipt() else panic("the trip isn't over")), trip }
  app.note_result()
  app
}
