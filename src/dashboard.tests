import ./delivery { on_doorstep_with }
import ./screenshot { Screenshot }

test "at every reading, the gauge shows red just when the bottle would erupt" {
  reading = each(0..=100)
  var frame = Frame.new((40, 1))
  draw_gauge(edit frame, reading)
  shot = Screenshot(frame)
  expect shot.text(7, 0, 7).trim() == "{reading} psi"
  expect (shot.cell(9, 0).style.color == :red) == (reading >= 50)

  // The bar has a cell for each 5 psi, and its second half is red.
  lit_cells = if reading == 0 { 0 } else { min(reading / 5 + 1, 20) }
  expect shot.text(16, 0, 20) == "█".repeat(lit_cells) + "░".repeat(20 - lit_cells)
  for index in 0..20 {
    expect shot.cell(16 + index, 0).style.color == if index < 10 { :green } else { :red }
  }
}

test "with any amount of soda, the meter words it as the receipt does, and the bar stays put" {
  sips = each(0..=24)
  var frame = Frame.new((60, 2))
  draw_soda(edit frame, sips, 24 - sips)
  shot = Screenshot(frame)
  expect shot.text(7, 1, 9).trim() == sips.with_noun("sip", "sips")
  expect shot.text(16, 1, 24) == "▄".repeat(sips) + "_".repeat(24 - sips)
}

test "the clock turns red with 10 seconds left" {
  (seconds, is_red) = each((11, false), (10, true))
  var frame = Frame.new((18, 1))
  draw_clock(edit frame, on_doorstep_with(sips: 24, psi: 0, ticks_left: seconds * 40))
  shot = Screenshot(frame)
  expect shot.text(8, 0, 9) == "{seconds} s left"
  for column in 8..17 { expect (shot.cell(column, 0).style.color == :red) == is_red }
}
