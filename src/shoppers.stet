// The day's stream of shoppers. Everything that's left to chance is drawn here, before the doors
// open and without a look at the plan, so every plan meets the same people with the same luck.
import random { Rng }
import ./clock { Hour, minute }
import ./forecast { Demand, Forecast }
import ./layout { Station }
import ./shelves { Aisle, aisle_count }

// What can hold up a checkout, and how many seconds of a worker's time it takes to sort out.
pub table Trouble | title: Str      | shortest: Int | longest: Int {
  price_check     | "price check"   | 60            | 200
  coupons         | "coupons"       | 30            | 100
  card_declined   | "card declined" | 40            | 130
  bagging_area    | "bagging area"  | 10            | 25
  age_check       | "ID check"      | 15            | 35
  bad_barcode     | "won't scan"    | 20            | 60
}

const register_troubles: [Trouble; 3] = [:price_check, :coupons, :card_declined]
const kiosk_troubles: [Trouble; 3] = [:bagging_area, :age_check, :bad_barcode]

pub data Delay { trouble: Trouble, seconds: Int }

// The delay that a shopper will meet at each kind of checkout. Nobody knows it until it begins, so
// it can only be read by `at`, and main.stet says who may call that.
pub type Luck { at_register: Delay?, at_kiosk: Delay? }

pub fn Luck.new(at_register: Delay? = none, at_kiosk: Delay? = none) -> Luck {
  Luck { at_register, at_kiosk }
}

pub fn Luck.at(self, station: Station) -> Delay? {
  match station {
    :register(_) => @at_register
    :kiosk(_) => @at_kiosk
  }
}

// What shoppers know about themselves. `patience` is the seconds that they'll wait in all.
pub data Habits { patience: Int, uses_kiosks: Bool }

pub data Shopper { arrival: Int, wants: [Size; aisle_count], habits: Habits, luck: Luck = Luck() }

const first_names: [Str; 23] = [
  "Maya", "Omar", "Iris", "Theo", "Nina", "Hugo", "Ruth", "Ivan", "Zoe", "Raj", "Lena", "Kofi",
  "Mei", "Sam", "Aida", "Luis", "Tess", "Yuki", "Noor", "Finn", "Olga", "Jude", "Wen",
]

// What to call the shopper at this position in the stream, so that she can spot them in another
// run.
pub fn name(id: Size) -> Text {
  "{first_names[id % first_names.size]} {Char(u8(65 + id * 7 % 26))}."
}

// The shoppers in the order that they arrive. Each hour has its own random numbers, so changing one
// hour of the forecast leaves the others' shoppers alone.
pub fn stream(expected: Forecast, day_number: Int) -> List<Shopper> uses nothing {
  claim result.size == expected.customers()
  claim every i in 1..result.size { result[i - 1].arrival <= result[i].arrival }
  claim every shopper in result { 0 <= shopper.arrival < clock.closing_time }

  var all = List<Shopper>()
  for hour in 0..clock.open_hours {
    invariant every shopper in all { 0 <= shopper.arrival < clock.closing_time }

    var rng = random.stream(day_number, hour)
    demand = expected.hours[hour]
    for _ in 0..demand.customers { all.push(draw_shopper(edit rng, hour, demand)) }
  }

  all.sort_by(shopper => shopper.arrival)
  all
}

fn draw_shopper(edit rng: Rng, hour: Hour, demand: Demand) -> Shopper {
  claim hour * clock.hour <= result.arrival < (hour + 1) * clock.hour

  arrival = hour * clock.hour + rng.below(clock.hour)
  items = draw_basket_size(edit rng, demand.basket)
  var wants: [Size; aisle_count] = [0; aisle_count]
  for _ in 0..items { wants[Int(draw_aisle(edit rng))] += 1 }

  // Someone who has filled a cart is slower to give it up.
  patience = rng.between(3 * minute, 12 * minute) + 10 * items
  habits = Habits { patience, uses_kiosks: rng.below(100) < 55 }
  at_register = draw_delay(edit rng, 10, register_troubles)
  at_kiosk = draw_delay(edit rng, 25 + items, kiosk_troubles)
  Shopper { arrival, wants, habits, luck: Luck { at_register, at_kiosk } }
}

// Most baskets are a little under the typical size and a few are up to three times it, so that it's
// their mean.
fn draw_basket_size(edit rng: Rng, typical: Int) -> Int {
  extra = 3 * (typical - 1)
  thousandths = min(rng.below(1001), rng.below(1001))
  1 + (extra * thousandths + 500) / 1000
}

fn draw_aisle(edit rng: Rng) -> Aisle {
  var roll = rng.below(100)
  for aisle in Aisle.all {
    if roll < aisle.share { return aisle }
    roll -= aisle.share
  }

  panic("the aisles' shares add up to 100")
}

fn draw_delay(edit rng: Rng, percent: Int, troubles: [Trouble; 3]) -> Delay? {
  if rng.below(100) >= percent { return none }
  trouble = troubles[rng.below(3)]
  Delay { trouble, seconds: rng.between(trouble.shortest, trouble.longest) }
}
