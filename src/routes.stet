// The three practice orders, from the easiest to the hardest. The drops before each boost are there
// to build the pressure for it.
import ./bookings { Booking, TimeOfDay }
import ./town { Plan, Town }

pub table Route | address: Str          | customer: Str   | time_of_day: TimeOfDay {
  morning       | "Clothesline Court"   | "Mrs. Okafor"   | :morning
  sunset        | "Water Tower Heights" | "Mr. Lindqvist" | :sunset
  night         | "The Old Observatory" | "Dr. Vega"      | :night
}

pub fn Route.booking(self) -> Booking {
  Booking { customer: @customer, address: @address, time_of_day: @time_of_day }
}

pub fn Route.next(self) -> Route { Route.all[(Int(self) + 1) % Route.all.size] }

pub fn Route.town(self) -> Town {
  match self {
    :morning => Town.new(morning_plans)
    :sunset => Town.new(sunset_plans)
    :night => Town.new(night_plans)
  }
}

const morning_plans = [
  Plan { gap: 0, width: 64, height: 20 },
  Plan { gap: 7, width: 48, height: 22 },
  Plan { gap: 8, width: 56, height: 10 },
  Plan { gap: 7, width: 60, height: 13, chimney: 28 },
  Plan { gap: 7, width: 44, height: 16 },
  Plan { gap: 9, width: 52, height: 9 },
  Plan { gap: 28, width: 66, height: 9, sign_psi: 45 },
  Plan { gap: 8, width: 62, height: 11, chimney: 30 },
  Plan { gap: 6, width: 56, height: 23, sign_psi: 25 },
  Plan { gap: 9, width: 50, height: 15 },
  Plan { gap: 8, width: 70, height: 13 },
]

const sunset_plans = [
  Plan { gap: 0, width: 56, height: 26 },
  Plan { gap: 10, width: 46, height: 12 },
  Plan { gap: 8, width: 56, height: 15, chimney: 26 },
  Plan { gap: 10, width: 40, height: 8 },
  Plan { gap: 6, width: 46, height: 20, sign_psi: 25 },
  Plan { gap: 10, width: 32, height: 21 },
  Plan { gap: 11, width: 44, height: 13 },
  Plan { gap: 29, width: 56, height: 13, sign_psi: 45 },
  Plan { gap: 9, width: 28, height: 16 },
  Plan { gap: 9, width: 28, height: 19 },
  Plan { gap: 9, width: 54, height: 22, chimney: 26 },
  Plan { gap: 11, width: 32, height: 22 },
  Plan { gap: 10, width: 30, height: 23 },
  Plan { gap: 12, width: 44, height: 12 },
  Plan { gap: 40, width: 80, height: 16, sign_psi: 65 },
]

const night_plans = [
  Plan { gap: 0, width: 50, height: 28 },
  Plan { gap: 11, width: 40, height: 10 },
  Plan { gap: 9, width: 22, height: 13 },
  Plan { gap: 9, width: 22, height: 16 },
  Plan { gap: 11, width: 36, height: 8 },
  Plan { gap: 28, width: 40, height: 8, sign_psi: 45 },
  Plan { gap: 8, width: 36, height: 20, sign_psi: 25 },
  Plan { gap: 11, width: 22, height: 21 },
  Plan { gap: 12, width: 58, height: 9, chimney: 30 },
  Plan { gap: 31, width: 44, height: 11, sign_psi: 50 },
  Plan { gap: 10, width: 36, height: 26, sign_psi: 35 },
  Plan { gap: 11, width: 22, height: 28 },
  Plan { gap: 11, width: 56, height: 28, chimney: 26 },
  Plan { gap: 12, width: 30, height: 18 },
  Plan { gap: 10, width: 24, height: 20 },
  Plan { gap: 10, width: 24, height: 22 },
  Plan { gap: 12, width: 40, height: 8 },
  Plan { gap: 46, width: 66, height: 18, sign_psi: 80 },
]
