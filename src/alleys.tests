import /test/referee { BrokenRule, check_alley }

// The far roof ends just where the longest leap may come down.
fn alley(gap: Int, rise: Int, sign: Psi?) -> Town {
  height = if rise < 0 { 28 } else { 8 }
  width = farthest_landing(rise, sign) - gap
  Town.new([
    Plan { gap: 0, width: 40, height: u8(height) },
    Plan { gap: u8(gap), width: u8(width), height: u8(height + rise), sign_psi: sign },
    Plan { gap: 100, width: 30, height: 8 },
  ])
}

test "every width that needs no sign is cleared from the last six columns, with any bottle" {
  rise = each(-20..=20)
  for gap in plain_widths(rise) { expect check_alley(alley(gap, rise, none), 1) succeeds }
  expect plain_widths(rise).is_empty() == (rise > 4)
}

test "the narrowest and the widest alley for each sign need it, and keep its promise" {
  reading = 5 * each(4..=16)
  for rise in -20..=20 {
    widths = signed_widths(rise, reading)
    for gap in widths.first_items(1) + widths.last_items(1) {
      expect check_alley(alley(gap, rise, reading), 1) succeeds
    }
  }
}

test "a low reading only suits a wall, and a high one a wide alley" {
  expect signed_widths(0, 25).is_empty() and signed_widths(10, 25).first() == 6
  expect signed_widths(0, 45) == [25, 26, 27, 28]
}

test "the referee objects to a missing sign, a needless one and one that's too low" {
  expect check_alley(alley(10, 0, none), 1) fails BrokenRule { .. }
  expect check_alley(alley(22, 0, 45), 1) fails BrokenRule { .. }
  expect check_alley(alley(32, 0, 45), 1) fails BrokenRule { .. }
}
