// These tests find things on the screen by their color, starting from the courier, so they share
// none of the camera's arithmetic.
import extra/tui { Color }
import ./app { Job, racing_app }
import ./autopilot { Autopilot }
import ./game { Game }
import ./routes { Route }
import ./screenshot { Screenshot }
import ./shift { Shift }

const trouser_blue: Color = :numbered(27)
const orange: Color = :numbered(208)
const green: Color = :numbered(120)
const yellow: Color = :numbered(220)
const black: Color = :numbered(16)

// `x` and `y` are the pixel of roof under the courier's heel.
type Sight { shot: Screenshot, zoom: Int, x: Int, y: Int }

fn look(route: Route, trip: Delivery, zoom: Int = 1) -> Sight {
  look_at(racing_app(:practice(route), trip), zoom)
}

fn look_at(app: App, zoom: Int = 1) -> Sight {
  var frame = Frame.new((80 * zoom, 21 * zoom))
  draw(edit frame, app)
  shot = Screenshot(frame)
  (x, hip) = shot.find_pixel(trouser_blue) else panic("the courier is out of sight")
  Sight { shot, zoom, x, y: hip + 2 * zoom }
}

fn Sight.roof(self, ahead: Int) -> Color { @shot.pixel(@x + ahead * @zoom, @y) }

fn Sight.has_foot_on_strip(self) -> Bool {
  for ahead in -4..8 {
    is_foot = @shot.pixel(@x + ahead * @zoom, @y - 1) == trouser_blue
    if is_foot and @roof(ahead) == orange { return true }
  }

  false
}

// Returns the words in black on the wall below the courier, and the color behind them.
fn Sight.sign(self) -> (Text, Color)? {
  row = (@y + 3 * @zoom - 1) / 2
  var columns = List<Int>()
  for column in @x - 16 * @zoom..@x + 4 * @zoom {
    if @shot.cell(column, row).style.color == black { columns.push(column) }
  }

  first = try columns.first()
  (@shot.text(first, row, columns.size), @shot.cell(first, row).style.background)
}

// Plays on until the courier's heel is at this column.
fn play_until(edit trip: Delivery, column: Int) {
  while trip.courier.column() < column and not trip.is_over() {
    Autopilot { lead: 0 }.play_tick(edit trip)
  }

  expect trip.courier.column() == column and trip.courier.is_on_ground
}

test "just the edges that take a boost have a sign, and orange on their last two pixels" {
  (route, zoom) = (each(Route.all), each(1, 2))
  buildings = route.town().buildings
  roof: Color = :numbered(art.palette(route.time_of_day).roof)
  var trip = Delivery.new(route.town())
  for index in 1..buildings.size {
    play_until(edit trip, buildings[index - 1].right - 1)
    (sight, sign_psi) = (look(route, trip, zoom), buildings[index].sign_psi)
    expect sight.sign() == sign_psi.map(reading => (" BOOST {reading} psi ", green))
    for ahead in -19..=0 {
      expect sight.roof(ahead) == if sign_psi is not none and ahead > -2 { orange } else { roof }
    }

    expect sight.roof(1) != orange and sight.roof(1) != roof
  }
}

// Stands by a sign until the gauge reads 0, and checks its color at each reading. Returns the trip
// as it was at the lowest reading that made the sign green.
fn watch_sign(route: Route, take trip: Delivery) -> Delivery {
  var last_green: Delivery? = none
  trip.stop()
  loop {
    (words, color) = look(route, trip).sign() else panic("there's no sign")
    needed = words.words().get(1)?.to_int() else panic("there's no reading in {words}")
    reading = trip.bottle.gauge()
    expect color == if reading >= needed { green } else { yellow }
    if color == green { last_green = trip }
    if reading == 0 { return last_green else panic("the sign was never green") }
    while trip.bottle.gauge() == reading { _ = trip.tick() }
  }
}

// The legs are drawn further apart for a run.
fn looks_on_strip(route: Route, take trip: Delivery) -> Bool {
  if look(route, trip).has_foot_on_strip() { return true }
  trip.stop()
  look(route, trip).has_foot_on_strip()
}

test "a sign is green from its reading up, and a boost with a foot on its strip then gets across" {
  (route, lead) = (each(Route.all), each(0..8))
  buildings = route.town().buildings
  var trip = Delivery.new(route.town())
  for index, building in buildings {
    if building.sign_psi is none { continue }
    play_until(edit trip, buildings[index - 1].right - 1 - lead)
    if not looks_on_strip(route, trip) {
      // The player has at least four pixels in which to press B.
      expect lead >= 4
      continue
    }

    var leap = watch_sign(route, trip)
    leap.run(:right)
    _ = leap.loosen_cap()
    while leap.tick() is some(:flew) {}
    expect leap.stage is :on_roofs and building.left - 3 < leap.courier.column() < building.right
  }
}

test "a boost as the front foot reaches the strip gets across sunset's first wide alley" {
  buildings = Route.sunset.town().buildings
  var trip = Delivery.new(Route.sunset.town())
  play_until(edit trip, buildings[6].right - 8)
  while not look(:sunset, trip).has_foot_on_strip() { _ = trip.tick() }
  expect look(:sunset, trip).sign()?.1 == green

  _ = trip.loosen_cap()
  while trip.tick() is some(:flew) {}
  expect trip.stage is :on_roofs and trip.courier.altitude() == buildings[7].height
}

test "the roofs and chimneys are drawn just where the courier can stand" {
  route = each(Route.all)
  place = route.town()
  var frame = Frame.new((place.door(), 20))
  var image = Picture.covering(frame)
  draw_town(edit image, place, art.palette(route.time_of_day))
  image.paint(edit frame)

  shot = Screenshot(frame)
  blank: Color = :numbered(0)
  for column in town.shop_width..place.door() {
    var height = 40
    while height > 0 and shot.pixel(column, 40 - height) == blank { height -= 1 }

    // An alley has nothing in it but the trash.
    solid = place.height_at(column)
    expect if solid == 0 { height <= art.trash_heap.size } else { height == solid }
  }
}

test "a shift's order is drawn at its own time of day, with a green sign just at each boost" {
  shift = Shift.new(42)
  order = shift.orders[each(0..5)]
  job: Job = :shift(Shift.of(42, List.filled(5, order)))
  var trip = Delivery.new(order.town)
  buildings = order.town.buildings
  for index in 1..buildings.size {
    play_until(edit trip, buildings[index - 1].right - 1)
    (sight, sign_psi) = (look_at(racing_app(job, trip)), buildings[index].sign_psi)
    expect sight.sign() == sign_psi.map(reading => (" BOOST {reading} psi ", green))
    expect (sight.roof(0) == orange) == (sign_psi is not none)
    expect sight.roof(-10) == :numbered(art.palette(order.booking.time_of_day).roof)
  }
}

test "a ^ on the picture's top row marks a courier who has flown out of it" {
  var game = Game()
  game.press("nnd")
  while game.app.trip.bottle.gauge() < 50 {
    game.press(if game.app.trip.courier.facing is :left { "d" } else { "a" })
    game.skip(20)
  }

  game.press("ds")
  expect game.app.trip.bottle.gauge() == 50 and not game.screen().contains("^")

  // Once the camera is as high as it goes, the picture's top pixel is 43 above the street.
  game.press("b")
  var ticks_marked = 0
  while not game.app.trip.courier.is_on_ground {
    game.skip(1)
    (screen, is_out) = (game.screen(), game.app.trip.courier.altitude() >= 43)
    expect screen.count("^") == if is_out { 1 } else { 0 }
    expect screen.lines()[2].contains("^") == is_out
    if is_out { ticks_marked += 1 }
  }

  expect ticks_marked > 0 and not game.screen().contains("^")
}
