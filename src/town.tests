const town = Town.new([
  Plan { gap: 0, width: 30, height: 10 },
  Plan { gap: 5, width: 40, height: 7, chimney: 2 },
  Plan { gap: 5, width: 30, height: 9 },
])

test "the skyline has roofs, alleys and chimneys" {
  heights = [29, 30, 34, 35, 36, 37, 39, 40].map(column => Int(town.height_at(column)))
  expect heights == [10, 0, 0, 7, 7, 10, 10, 7]
  expect town.height_at(-1) == 0 and town.height_at(110) == 0
}

test "the door is in the near wall of the flat" { expect town.door() == 90 }

test "a fall leads back to the roof before the alley, outside the shop" {
  expect town.fire_escape_before(32) == 14
  expect town.fire_escape_before(77) == 36
}
