import ./game { Game }
import ./tip { dollars }

// Other tests use these to start from a trip of their own making.
pub fn racing_app(take job: Job, take trip: Delivery) -> App {
  require not trip.is_over()

  App { job, trip, screen: :racing }
}

pub fn app_on_receipt(take job: Job, take trip: Delivery) -> App {
  var app = App { job, screen: :receipt(trip.receipt() else panic("the trip isn't over")), trip }
  app.note_result()
  app
}

test "n does nothing in the middle of a trip" {
  var game = Game()
  game.press("dn")
  expect game.app.screen is :racing and game.app.job is :practice(:morning)
}

test "in a practice trip, Q quits and R restarts at once" {
  var game = Game()
  game.press("dr")
  expect game.screen().contains("Order 1 of 3")
  game.press("dq")
  expect game.session.has_quit()
}

test "T takes a shift by chance, unless the clock is running" {
  var game = Game()
  game.press("dt")
  expect game.app.screen is :racing and game.app.job is :practice(_)

  game.press(each("p", "r"))
  var numbers = Set<Int>()
  for _ in 0..4 {
    game.press("t")
    expect game.screen().contains("SHIFT {game.shift().number}") and game.app.screen is :briefing
    numbers.add(game.shift().number)
  }

  expect numbers.size > 1
}

test "R, T and N do nothing while a shift's clock runs" {
  var game = Game.on_shift(Shift.new(7))
  game.press("d")
  game.wait(100ms)
  before = game.progress()
  game.press(each("r", "t", "n"))
  expect game.progress() == before
}

test "at any other time, R and then Y starts the whole shift again" {
  var game = Game.on_shift(Shift.new(42))
  game.make_clean_run()
  game.press(each("", "n", "ndp", "ndpn"))
  game.press("ry")
  expect game.app.job == :shift(Shift.new(42)) and game.app.trip == App.new(game.app.job).trip
  expect game.screen().contains("Order 1 of 5") and game.card_values(["Total so far"]) == ["$0.00"]
}

test "in a shift, N does nothing on an order's card, or before the receipt shows" {
  var game = Game.on_shift(Shift.new(7))
  game.press(each("", "dpn"))
  before = game.progress()
  game.press("nn")
  expect game.progress() == before
}

test "N from a pause gives up each order of shift 7" {
  var game = Game.on_shift(Shift.new(7))
  for _ in 0..5 {
    game.give_up()
    expect game.screen().contains("YOU GAVE UP")
    expect game.card_values(["Delivered", "Sprayed", "TIP"]) == ["0 sips", "24 sips", "$0.00"]
    game.press("n")
  }

  expect game.screen().contains("SHIFT 7: SHORT OF THE GOAL. NO WIN.")
  expect game.screen()
    .contains("Total          0       120   $0.00  {dollars(Shift.new(7).total_par())}")
  game.press("n")
  expect game.screen().contains("Order 1 of 3")
}

test "giving up on the doorstep still drops the bottle" {
  var game = Game.on_shift(Shift.new(7))
  game.run_to_door()
  game.press("pn")
  game.wait(1500ms)
  expect game.card_values(["Delivered", "Sprayed", "TIP"]) == ["0 sips", "24 sips", "$0.00"]
}
