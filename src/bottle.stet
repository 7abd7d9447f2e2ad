// The bottle: how much soda is in it, how much has been sprayed, and the pressure under its cap.

pub const full_sips = 24
pub const sips_per_blast = 3
pub const max_psi = 100

// Pressure changes by less than 1 psi at a time, so it's kept in finer units. Only this module sees
// those, and every decision is made from the gauge's whole number.
pub const gas_per_psi = 100
const max_gas = max_psi * gas_per_psi
const starting_gas = 10 * gas_per_psi

pub type Sips = Int where 0 <= it <= full_sips
pub type Psi = Int where 0 <= it <= max_psi
pub type Gas = Int where 0 <= it <= max_gas

// The speed that a blast adds, in hundredths of a pixel per tick.
pub type Thrust = Int where 0 <= it <= 120

pub type Bottle { pub readonly sips: Sips, pub readonly sprayed: Sips, gas: Gas }
  // Every sip is either in the bottle or sprayed.
  claim @sips + @sprayed == 24
  // The gas comes out of the drink, so an empty bottle has none.
  claim @sips > 0 or @gas == 0

pub fn Bottle.new() -> Bottle {
  claim result.sips == 24 and result.gauge() == 10

  Bottle { sips: full_sips, sprayed: 0, gas: starting_gas }
}

pub fn Bottle.gauge(self) -> Psi {
  // The gauge rounds down.
  claim result * 100 <= @gas < (result + 1) * 100

  @gas / gas_per_psi
}

// The pressure has changed by this many hundredths of a psi, unless it met an end of the gauge.
pub spec fn has_gained(before: Bottle, after: Bottle, gas: Int) -> Bool {
  after.gas == if before.sips == 0 { 0 } else { max(0, min(before.gas + gas, 100 * 100)) }
}

pub fn Bottle.shake(edit self, gas: Size) {
  claim @sips == old @sips
  claim if @sips > 0 { @gas == min(old @gas + gas, max_gas) }

  if @sips > 0 { @gas = min(@gas + gas, max_gas) }
}

pub fn Bottle.settle(edit self, gas: Gas) {
  claim @sips == old @sips
  claim @gas == max(old @gas - gas, 0)

  @gas = max(@gas - gas, 0)
}

pub fn thrust_at(reading: Psi) -> Thrust {
  claim (result == 0) == (reading == 0)

  reading * 6 / 5
}

pub proof fn more_pressure_pushes_harder(low: Psi, high: Psi) {
  claim if low < high { thrust_at(low) < thrust_at(high) }
}

// A blast costs 3 sips and a quarter of the reading. If no more than 3 were left, it costs it all.
pub spec fn paid_for_blast(before: Bottle, after: Bottle) -> Bool {
  if before.sips > 3 {
    after.sips == before.sips - 3 and after.gas == before.gauge() * 75
  } else {
    after.sips == 0 and after.gas == 0
  }
}

// Loosens the cap for a moment, which lets out some soda and a quarter of the pressure.
pub fn Bottle.blast(edit self) -> Thrust {
  claim result == thrust_at((old self).gauge())
  claim if old @sips == 0 { result == 0 }

  // Thrust is never free, and no soda is lost without any.
  claim if result > 0 { paid_for_blast(old self, self) } else { identical(self, old self) }

  reading = @gauge()
  if reading == 0 { return 0 }

  lost = min(sips_per_blast, @sips)
  @sips -= lost
  @sprayed += lost
  @gas = if @sips == 0 { 0 } else { reading * gas_per_psi * 3 / 4 }
  thrust_at(reading)
}

// The gauge is red from here up.
pub const eruption_psi = 50

pub fn is_in_the_red(reading: Psi) -> Bool {
  claim result == (reading >= 50)

  reading >= eruption_psi
}

// What became of the soda in the end. `sprayed` covers the whole trip.
pub type Serving {
  pub readonly delivered: Sips,
  pub readonly sprayed: Sips,
  pub readonly has_erupted: Bool,
}
  claim @delivered + @sprayed == 24

// An eruption takes as many percent of the soda as the gauge reads, rounded up to a whole sip.
pub spec fn is_eruption_loss(bottle: Bottle, lost: Int) -> Bool {
  (lost - 1) * 100 < bottle.sips * bottle.gauge() <= lost * 100
}

pub fn Bottle.open(self) -> Serving {
  claim result.has_erupted == is_in_the_red(@gauge())
  claim if result.has_erupted {
    is_eruption_loss(self, @sips - result.delivered)
  } else {
    result.delivered == @sips
  }

  has_erupted = is_in_the_red(@gauge())
  lost = if has_erupted { (@sips * @gauge()).ceil_div(100) } else { 0 }
  Serving { delivered: @sips - lost, sprayed: @sprayed + lost, has_erupted }
}

// A dropped bottle sprays all that's left in it.
pub fn Bottle.spill(edit self) {
  claim @sips == 0

  (@sips, @sprayed, @gas) = (0, @sprayed + @sips, 0)
}
