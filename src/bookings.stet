// Who an order is for, and when.
import random { Rng }

pub type TimeOfDay = morning | sunset | night
pub data Booking { customer: Text, address: Text, time_of_day: TimeOfDay }

// No customer or address comes up twice.
pub fn draw(edit rng: Rng, count: Size) -> List<Booking> {
  (names, places) = (rng.sample(customers, count), rng.sample(addresses, count))
  List.filled_by(count, index => Booking {
    customer: names[index],
    address: places[index],
    time_of_day: TimeOfDay.all[rng.below(TimeOfDay.all.size)],
  })
}

const customers: List<Text> = [
  "Mrs. Abernathy", "Mr. Baptiste", "Capt. Calloway", "Ms. Dhillon", "Prof. Eze", "Mr. Fujimoto",
  "Granny Gorski", "Dr. Haddad", "Ms. Ivanova", "Judge Juarez", "Mr. Kowalczyk", "Madame Laurent",
  "Nurse Mbeki", "Mrs. Nguyen", "Chef Oliveira", "Uncle Pavlos",
]

const addresses: List<Text> = [
  "Antenna Row",
  "Belfry Lofts",
  "Chimney Pot Lane",
  "Dovecote Terrace",
  "Eaves End",
  "Fire Escape Flats",
  "Gargoyle Gardens",
  "Hot Tin Roof",
  "Icehouse Yard",
  "Jackdaw Mansions",
  "Kite String Corner",
  "Lightning Rod House",
  "Moonlight Mews",
  "Skylight Square",
  "The Old Clock Tower",
  "Weathervane Walk",
]

test "any customer and address fit on one line of a card" {
  expect "{each(customers)}, {each(addresses)}.".size <= 42
}
