// The shape of a town: a row of flat roofs, from the shop on the left to the door on the right.
// Everything here is in pixels, which are one column wide and half a row high.
import ./bottle { Psi }

pub const street_level = 0
pub const chimney_width = 3
pub const chimney_height = 3

// The shop takes up the start of the first roof, and the customer's flat the end of the last.
pub const shop_width = 14
pub const flat_width = 20

// One building in a route. `gap` is the width of the alley before it. If it takes a boost to get
// there, `sign_psi` is the reading on the sign. `chimney` is measured from the roof's left edge.
pub data Plan { gap: u8, width: u8, height: u8, sign_psi: Psi? = none, chimney: u8? = none }

pub data Building { left: Int, right: Int, height: Int, sign_psi: Psi?, chimney_left: Int? }

pub type Town { pub readonly buildings: List<Building>, skyline: List<u16> }

pub fn Town.new(plans: [Plan]) -> Town {
  var buildings = List<Building>(), skyline = List<u16>()
  for plan in plans {
    skyline.grow_by(plan.gap, street_level)
    left = skyline.size
    skyline.grow_by(plan.width, plan.height)

    chimney_left = plan.chimney.map(offset => left + offset)
    if chimney_left is some(start) {
      for column in start..start + chimney_width { skyline[column] += chimney_height }
    }

    right = skyline.size
    buildings.push(Building {
      left,
      right,
      height: plan.height,
      sign_psi: plan.sign_psi,
      chimney_left,
    })
  }

  Town { buildings, skyline }
}

// There's only the street beyond either end of town.
pub fn Town.height_at(self, column: Int) -> u16 { @skyline.get(column) else street_level }

pub fn Town.door(self) -> Int { @skyline.size - flat_width }

// Where a courier who fell at this column climbs back up: the start of the roof before the alley.
pub fn Town.fire_escape_before(self, column: Int) -> Int {
  building = @buildings.last_where(each => each.left <= column) else panic("it's left of the shop")
  max(building.left + 1, shop_width)
}
