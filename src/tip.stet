// What the customer pays the courier.
import ./bottle { Sips }

pub const time_limit_seconds = 60
const base_cents_per_sip = 10
const soaked_minimum_cents = 100

pub type Seconds = Int where 0 <= it <= time_limit_seconds
pub type Cents = Size

// Each second to spare adds a cent to what every sip earns.
pub fn cents_per_sip(seconds_left: Seconds) -> Cents {
  claim result == 10 + seconds_left

  base_cents_per_sip + seconds_left
}

// The part of the tip that pays for what's delivered. A soaked customer may add to it, for the
// show.
pub fn for_the_soda(sips: Sips, seconds_left: Seconds, has_erupted: Bool) -> Cents {
  claim result == sips * (10 + seconds_left) / if has_erupted { 2 } else { 1 }

  // Any soda at all earns something, and an empty bottle earns nothing.
  claim (result == 0) == (sips == 0)

  earned = sips * cents_per_sip(seconds_left)
  if has_erupted { earned / 2 } else { earned }
}

pub proof fn doing_better_never_pays_less(sips: Sips, seconds: Seconds, has_erupted: Bool) {
  claim every more: Sips {
    if more > sips {
      for_the_soda(more, seconds, has_erupted) > for_the_soda(sips, seconds, has_erupted)
    }
  }

  claim every more: Seconds {
    if more > seconds {
      for_the_soda(sips, more, has_erupted) >= for_the_soda(sips, seconds, has_erupted)
    }
  }

  claim for_the_soda(sips, seconds, false) >= for_the_soda(sips, seconds, true)
}

// What a soaked customer adds to make the halved tip up to a dollar. It never goes past what the
// sips that were brought would have earned without erupting, or it would pay to shake the bottle.
pub fn for_the_show(halved: Cents, brought: Sips, seconds_left: Seconds) -> Cents {
  owed = min(soaked_minimum_cents, for_the_soda(brought, seconds_left, has_erupted: false))
  max(owed - halved, 0)
}

pub fn dollars(cents: Cents) -> Text { "${cents / 100}.{(cents % 100).zero_pad(2)}" }

test for_the_soda {
  24, 20, false => 720
  24, 0, false  => 240
  7, 15, true   => 87
  0, 60, false  => 0
}

test dollars {
  0   => "$0.00"
  705 => "$7.05"
}
