// Draws the routes for shifts. It sketches towns by chance, until a clean run of one sets a par.
//
// Players compare totals and keep records by a shift's number. Any change to what's drawn here, or
// to the order in which it's drawn, gives that number other routes.
import random { Rng }
import ./alleys
import ./bottle { Psi }
import ./clean_run
import ./tip { Cents }
import ./town { Plan, Town, flat_width }

const lowest_roof = 8
const highest_roof = 28
const narrowest_roof = 22

// The room that it takes to jump onto a chimney's far side, and to land again before the edge.
const before_chimney = 9
const after_chimney = 26

// A sign's reading is a round number, a little under what a clean run has there.
const sign_step = 5
const sign_margin = 3
const highest_sign = 80

// The last roof also holds the doorstep and the customer's flat.
const porch_width = flat_width + 11

pub fn draw_route(edit rng: Rng, signs: Size) -> (Town, Cents) {
  claim clean_run.par(result.0) == result.1

  loop {
    town = Town.new(sketch(edit rng, signs) else continue)
    if clean_run.par(town) is some(par) { return (town, par) }
  }
}

// Returns none if there's a place where no sign would suit the pressure.
fn sketch(edit rng: Rng, signs: Size) -> List<Plan>? {
  // The first two alleys are plain, since a new bottle has too little pressure for a boost.
  count = rng.between(11, 13) + signs / 2
  signed = rng.sample(List.filled_by(count - 2, index => index + 2), signs)

  (width, height) = (rng.between(46, 64), rng.between(18, highest_roof))
  var plans: List<Plan> = [Plan { gap: 0, width: u8(width), height: u8(height) }]
  for index in 0..count {
    near = Int(plans[index].height)
    plans.push(
      if signed.has(index) {
        try signed_roof(edit rng, near, try sign_after(plans))
      } else {
        plain_roof(edit rng, near, is_before_sign: signed.has(index + 1))
      }
    )
  }

  plans[count].width += porch_width
  plans
}

// A drop builds pressure for a sign, and leaves room for a wall.
fn plain_roof(edit rng: Rng, near: Int, is_before_sign: Bool) -> Plan {
  is_drop = near >= lowest_roof + 8 and (is_before_sign or rng.below(4) == 0)
  height = if is_drop {
    rng.between(lowest_roof, near - 6)
  } else {
    rng.between(max(near - 1, lowest_roof), min(near + 4, highest_roof))
  }

  gap = rng.choice(alleys.plain_widths(height - near)) else panic("that's too high for a jump")
  landing = alleys.farthest_landing(height - near, none) - gap
  chimney = if rng.below(4) == 0 { some(landing + before_chimney + rng.below(6)) } else { none }
  width = if chimney is some(offset) {
    offset + after_chimney + rng.below(8)
  } else {
    max(landing + 8, narrowest_roof) + rng.below(28)
  }

  Plan { gap: u8(gap), width: u8(width), height: u8(height), chimney: chimney.map(at => u8(at)) }
}

fn signed_roof(edit rng: Rng, near: Int, sign: Psi) -> Plan? {
  var choices = List<(Int, List<Int>)>()
  for height in max(near - 4, lowest_roof)..=highest_roof {
    widths = alleys.signed_widths(height - near, sign)
    if not widths.is_empty() { choices.push((height, widths)) }
  }

  (height, widths) = try rng.choice(choices)
  gap = try rng.choice(widths)
  landing = alleys.farthest_landing(height - near, sign) - gap
  width = max(landing, narrowest_roof) + rng.below(20)
  Plan { gap: u8(gap), width: u8(width), height: u8(height), sign_psi: sign }
}

// The reading for a sign at the end of these roofs. It's found by a run to a doorstep that's there.
fn sign_after(plans: [Plan]) -> Psi? {
  porch = Plan { gap: 0, width: porch_width, height: (try plans.last()).height }
  trip = try clean_run.run_to_doorstep(Town.new(plans + [porch]), 0)
  Psi.of(min((trip.bottle.gauge() - sign_margin) / sign_step * sign_step, highest_sign))
}
