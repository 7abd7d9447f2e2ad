// Draws the town and the courier.
import extra/tui { Frame }
import ./app { App }
import ./art { Palette, ink_of }
import ./bottle { full_sips }
import ./courier { Courier, units_per_pixel }
import ./delivery { Delivery }
import ./picture { Ink, Picture, Sprite, style }
import ./splashes { Splashes }
import ./town { Building, Town, chimney_height, chimney_width, flat_width }

const street_depth = 2
const courier_height = 6

// The camera follows the courier no higher than this, so that the roofs stay in sight.
const camera_ceiling = 44

pub fn draw(edit frame: Frame, state: App) {
  trip = state.trip
  var view = Picture.covering(frame)
  aim_camera(edit view, trip)

  palette = art.palette(state.job.booking().time_of_day)
  draw_sky(edit view, palette)
  draw_town(edit view, trip.town, palette)
  draw_splashes(edit view, state.splashes, trip.town)
  draw_courier(edit view, trip)
  if trip.stage is :served { draw_customer(edit view, trip) }
  view.paint(edit frame)
  draw_labels(edit frame, view, trip)
}

fn aim_camera(edit view: Picture, trip: Delivery) {
  last_left = trip.town.door() + flat_width + 4 - view.width
  view.left = max(0, min(trip.courier.column() - view.width / 4, last_left))
  top = min(trip.courier.altitude() + courier_height + 2, camera_ceiling)
  view.bottom = max(-street_depth, top - view.height)
}

// A number below `limit` that looks random, but is the same in every frame.
fn scatter(a: Int, b: Int, limit: Int) -> Int {
  mixed = (a *% 73_856_093) ^ (b *% 19_349_663)
  ((mixed *% 2_654_435_761) >> 24).floor_mod(limit)
}

fn draw_sky(edit view: Picture, palette: Palette) {
  for band, ink in palette.sky {
    view.fill_backdrop(0, view.height * band / palette.sky.size, view.width, view.height, ink)
  }

  // The far side of town slides by more slowly than the roofs.
  for x in 0..view.width {
    tower = (x + view.left / 3) / 7
    view.fill_backdrop(x, 0, 1, 14 + scatter(tower, 1, 16) - view.bottom, palette.far_town)
  }

  view.stamp(view.left + view.width - 14, 33, art.sun, letter => {
    if letter == 'x' { palette.sun } else { none }
  })
}

fn draw_town(edit view: Picture, place: Town, palette: Palette) {
  view.fill(view.left, -street_depth, view.width, street_depth, art.street_ink)
  for index, building in place.buildings {
    draw_building(edit view, building, index, palette)
    if place.buildings.get(index + 1) is some(next) {
      view.stamp((building.right + next.left) / 2 - 3, 0, art.trash_heap, ink_of)
      if next.sign_psi is not none { draw_launch_strip(edit view, building) }
    }
  }

  view.stamp(0, place.height_at(0), art.shop, ink_of)
  view.stamp(place.door(), place.height_at(place.door()), art.flat, ink_of)
}

fn draw_building(edit view: Picture, building: Building, index: Int, palette: Palette) {
  Building { left, right, height, .. } = building
  view.fill(left, 0, right - left, height, palette.walls[index % palette.walls.size])
  view.fill(left, height - 1, right - left, 1, palette.roof)

  margin = 2 + (right - left - 1) % 5 / 2
  for y in 2..height - 3 by 4 {
    for x in left + margin..right - 3 by 5 {
      view.fill(x, y, 2, 2, palette.windows[scatter(x, y, palette.windows.size)])
    }
  }

  if building.chimney_left is some(x) {
    view.fill(x, height, chimney_width, chimney_height, 124)
    view.fill(x, height + chimney_height - 1, chimney_width, 1, palette.roof)
  }
}

// A sign's reading is enough once either foot is on this strip. The front foot gets there while the
// heel is still 3 pixels short of it.
fn draw_launch_strip(edit view: Picture, building: Building) {
  view.fill(building.right - 2, building.height - 1, 2, 1, art.soda_ink)
}

fn draw_courier(edit view: Picture, trip: Delivery) {
  runner = trip.courier
  (x, y, is_mirrored) = (runner.column() - 2, runner.altitude(), runner.facing is :left)
  view.stamp(x, y, legs(runner), ink_of, is_mirrored)
  view.stamp(x, y + 1, art.courier_torso, is_mirrored: is_mirrored, ink_of: letter => {
    if trip.is_over() and letter is 'w' | '1'..='3' { return none }
    third = letter.to_digit(10) else return ink_of(letter)
    if trip.bottle.sips * 3 > (third - 1) * full_sips { art.soda_ink } else { art.glass_ink }
  })
}

fn legs(runner: Courier) -> Sprite {
  if not runner.is_on_ground { return art.flying_legs }
  if runner.is_running { art.running_legs[runner.column() / 3 % 2] } else { art.standing_legs }
}

fn draw_customer(edit view: Picture, trip: Delivery) {
  door = trip.town.door()
  serving = trip.bottle.open()
  view.stamp(door, trip.town.height_at(door), art.customer, letter => match letter {
    'm' if serving.has_erupted => art.foam_ink
    'p' if serving.has_erupted => art.soda_ink
    'o' if serving.delivered == 0 => art.glass_ink
    else => ink_of(letter)
  })
}

fn draw_splashes(edit view: Picture, splashes: Splashes, place: Town) {
  for drop in splashes.drops {
    (x, y) = (drop.x / units_per_pixel, drop.y / units_per_pixel)
    ink = match drop.stuff {
      :soda => art.soda_ink
      :foam => art.foam_ink
      :dust => art.metal_ink
    }

    if y >= place.height_at(x) { view.fill(x, y, 1, 1, ink) }
  }
}

fn draw_labels(edit frame: Frame, view: Picture, trip: Delivery) {
  for index, building in trip.town.buildings {
    if trip.town.buildings.get(index + 1)?.sign_psi is some(needed) {
      // The sign turns green once the gauge reads enough.
      background = if trip.bottle.gauge() >= needed { Ink(120) } else { art.yellow_ink }
      look = style(art.black_ink, background)
      view.label(edit frame, building.right - 8, building.height - 3, " BOOST {needed} psi ", look)
    }
  }

  if trip.stage is :in_alley(_) {
    view.label(
      edit frame,
      trip.courier.column() + 1,
      8,
      " CRASH! ",
      style(art.white_ink, art.red_ink),
    )
  }

  // A marker keeps track of a courier who has flown out of the picture.
  top = view.bottom + view.height - 1
  if trip.courier.altitude() >= top {
    view.label(
      edit frame,
      trip.courier.column() + 1,
      top,
      "^",
      style(art.black_ink, art.yellow_ink),
    )
  }
}
