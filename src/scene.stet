// Draws the town and the courier.
import extra/tui { Frame }
import ./app { App }
import ./art { Palette, ink_of }
import ./bottle { full_sips }
import ./courier { Courier, units_per_pixel }
import ./delivery { Delivery }
import ./picture { Picture, Sprite, style }
import ./splashes { Splashes }
import ./town { Building, Town, chimney_height, chimney_width, flat_width }

const street_depth = 2
const courier_height = 6

// The camera follows the courier no higher than this, so that the roofs stay in sight.
const camera_ceiling = 44

pub fn draw(edit frame: Frame, app: App) {
  trip = app.trip
  var image = Picture.covering(frame)
  aim_camera(edit image, trip)

  palette = art.palette(app.job.booking().time_of_day)
  draw_sky(edit image, palette)
  draw_town(edit image, trip.town, palette)
  draw_splashes(edit image, app.splashes, trip.town)
  draw_courier(edit image, trip)
  if trip.stage is :served { draw_customer(edit image, trip) }
  image.paint(edit frame)
  draw_labels(edit frame, image, trip)
}

fn aim_camera(edit image: Picture, trip: Delivery) {
  last_left = trip.town.door() + flat_width + 4 - image.width
  image.left = max(0, min(trip.courier.column() - image.width / 4, last_left))
  top = min(trip.courier.altitude() + courier_height + 2, camera_ceiling)
  image.bottom = max(-street_depth, top - image.height)
}

// A number below `limit` that looks random, but is the same in every frame.
fn scatter(a: Int, b: Int, limit: Int) -> Int {
  mixed = (a *% 73_856_093) ^ (b *% 19_349_663)
  ((mixed *% 2_654_435_761) >> 24).floor_mod(limit)
}

fn draw_sky(edit image: Picture, palette: Palette) {
  for band, ink in palette.sky {
    image.fill_backdrop(0, image.height * band / palette.sky.size, image.width, image.height, ink)
  }

  // The far side of town slides by more slowly than the roofs.
  for x in 0..image.width {
    tower = (x + image.left / 3) / 7
    image.fill_backdrop(x, 0, 1, 14 + scatter(tower, 1, 16) - image.bottom, palette.far_town)
  }

  image.stamp(image.left + image.width - 14, 33, art.sun, letter => {
    if letter == 'x' { palette.sun } else { none }
  })
}

fn draw_town(edit image: Picture, place: Town, palette: Palette) {
  image.fill(image.left, -street_depth, image.width, street_depth, art.street_ink)
  for index, building in place.buildings {
    draw_building(edit image, building, index, palette)
    if place.buildings.get(index + 1) is some(next) {
      image.stamp((building.right + next.left) / 2 - 3, 0, art.trash_heap, ink_of)
      if next.sign_psi is not none { draw_launch_strip(edit image, building) }
    }
  }

  image.stamp(0, place.height_at(0), art.shop, ink_of)
  image.stamp(place.door(), place.height_at(place.door()), art.flat, ink_of)
}

fn draw_building(edit image: Picture, building: Building, index: Int, palette: Palette) {
  Building { left, right, height, .. } = building
  image.fill(left, 0, right - left, height, palette.walls[index % palette.walls.size])
  image.fill(left, height - 1, right - left, 1, palette.roof)

  margin = 2 + (right - left - 1) % 5 / 2
  for y in 2..height - 3 by 4 {
    for x in left + margin..right - 3 by 5 {
      image.fill(x, y, 2, 2, palette.windows[scatter(x, y, palette.windows.size)])
    }
  }

  if building.chimney_left is some(x) {
    image.fill(x, height, chimney_width, chimney_height, art.brick_ink)
    image.fill(x, height + chimney_height - 1, chimney_width, 1, palette.roof)
  }
}

// A sign's reading is enough once either foot is on this strip. The front foot gets there while the
// heel is still 3 pixels short of it.
fn draw_launch_strip(edit image: Picture, building: Building) {
  image.fill(building.right - 2, building.height - 1, 2, 1, art.soda_ink)
}

fn draw_courier(edit image: Picture, trip: Delivery) {
  runner = trip.courier
  (x, y, is_mirrored) = (runner.column() - 2, runner.altitude(), runner.facing is :left)
  image.stamp(x, y, legs(runner), ink_of, is_mirrored)
  image.stamp(x, y + 1, art.courier_torso, is_mirrored: is_mirrored, ink_of: letter => {
    if trip.is_over() and letter is 'w' | '1'..='3' { return none }
    third = letter.to_digit(10) else return ink_of(letter)
    if trip.bottle.sips * 3 > (third - 1) * full_sips { art.soda_ink } else { art.glass_ink }
  })
}

fn legs(runner: Courier) -> Sprite {
  if not runner.is_on_ground { return art.flying_legs }
  if runner.is_running { art.running_legs[runner.column() / 3 % 2] } else { art.standing_legs }
}

fn draw_customer(edit image: Picture, trip: Delivery) {
  door = trip.town.door()
  serving = trip.bottle.open()
  image.stamp(door, trip.town.height_at(door), art.customer, letter => match letter {
    'm' if serving.has_erupted => art.foam_ink
    'p' if serving.has_erupted => art.soda_ink
    'o' if serving.delivered == 0 => art.glass_ink
    else => ink_of(letter)
  })
}

fn draw_splashes(edit image: Picture, splashes: Splashes, place: Town) {
  for drop in splashes.drops {
    (x, y) = (drop.x / units_per_pixel, drop.y / units_per_pixel)
    ink = match drop.stuff {
      :soda => art.soda_ink
      :foam => art.foam_ink
      :dust => art.metal_ink
    }

    if y >= place.height_at(x) { image.fill(x, y, 1, 1, ink) }
  }
}

fn draw_labels(edit frame: Frame, image: Picture, trip: Delivery) {
  for index, building in trip.town.buildings {
    if trip.town.buildings.get(index + 1)?.sign_psi is some(needed) {
      // The sign turns green once the gauge reads enough.
      background = if trip.bottle.gauge() >= needed { art.light_green_ink } else { art.yellow_ink }
      look = style(art.black_ink, background)
      image.label(edit frame, building.right - 8, building.height - 3, " BOOST {needed} psi ", look)
    }
  }

  if trip.stage is :in_alley(_) {
    image.label(
      edit frame,
      trip.courier.column() + 1,
      8,
      " CRASH! ",
      style(art.white_ink, art.red_ink),
    )
  }

  // A marker keeps track of a courier who has flown out of the picture.
  top = image.bottom + image.height - 1
  if trip.courier.altitude() >= top {
    image.label(
      edit frame,
      trip.courier.column() + 1,
      top,
      "^",
      style(art.black_ink, art.yellow_ink),
    )
  }
}
