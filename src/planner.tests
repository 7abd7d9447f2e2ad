import /test/referee { BrokenRule, check_alley, check_par }

type Signs = Int where 1 <= it <= 5

test "a route has its signs just where they're needed, and a clean run earns its par" (
  seed: u16,
  signs: Signs,
) {
  var rng = random.new(seed)
  (place, par) = draw_route(edit rng, signs)
  expect place.buildings.count(building => building.sign_psi is not none) == signs
  for index in 1..place.buildings.size { expect check_alley(place, index) succeeds }
  for lead in 0..=4 { expect check_par(place, signs, par, lead) succeeds }
}

test "the referee objects to a par that's out of reach, or too easy" {
  var rng = random.new(1)
  (place, par) = draw_route(edit rng, 2)
  expect check_par(place, 2, par + each(-1, 1), 0) fails BrokenRule { .. }
}

test "heights, widths, chimneys and the places of the signs all vary" {
  var rng = random.new(1)
  var heights = Set<Int>(), widths = Set<Int>(), chimneys = Set<Int>(), places = Set<Int>()
  for _ in 0..20 {
    buildings = draw_route(edit rng, 2).0.buildings
    chimneys.add(buildings.count(building => building.chimney_left is not none))
    for index, building in buildings {
      heights.add(building.height)
      widths.add(building.right - building.left)
      if building.sign_psi is not none { places.add(index) }
    }
  }

  expect heights.size == 21 and widths.size > 40 and chimneys.size > 3 and places.size > 8
}
