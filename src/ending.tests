import ./delivery { on_doorstep_with }

test "a dropped bottle sprays for a second and a half, unless it was empty" {
  sips = each(0, 3)
  var trip = on_doorstep_with(sips, psi: 0, ticks_left: 40)
  trip.give_up()

  var ending = Ending.new(had_soda: sips > 0), splashes = Splashes.new()
  for _ in 0..60 {
    expect not ending.is_over()
    ending.tick(trip, edit splashes)
  }

  expect ending.is_over() and splashes.drops.is_empty() == (sips == 0)
}
