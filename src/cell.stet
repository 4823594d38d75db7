// The numbers on the forecast screen, each in a cell. All of them are typed in the same way
// (form.stet), and differ only in what this module says: their titles, ranges and decimals.
import ./clock { Hour }
import ./forecast { Field, Forecast }
import ./money { Money, Price, Prices }

// A cell's value is a count of its smallest unit, which for a price is a cent.
pub type Cell = demand(Hour, Field) | price(Price)

data Format { title: Str, lowest: Int, highest: Int, decimals: Size }

fn Cell.format(self) -> Format {
  match self {
    :demand(_, field) => Format {
      title: field.title,
      lowest: field.lowest,
      highest: field.highest,
      decimals: 0,
    }
    :price(price) => Format {
      title: price.title,
      lowest: 0,
      highest: price.highest.units,
      decimals: Money.places,
    }
  }
}

pub fn Cell.text(self, value: Int) -> Text {
  match self {
    :demand(_, _) => "{value}"
    :price(_) => money.text(Money.units(value))
  }
}

// Whether this digit or point can follow what's been typed, without too many decimals or points.
pub fn Cell.has_place_for(self, key: Char, typed: Str) -> Bool {
  decimals = @format().decimals
  (_, some(fraction)) = typed.cut('.') else return key != '.' or decimals > 0
  key != '.' and fraction.size < decimals
}

// The value of what's been typed so far. A cell that's been erased has its lowest.
pub fn Cell.read(self, typed: Str) -> Int {
  if typed.is_empty() { return @format().lowest }
  (whole, fraction) = typed.cut('.')
  digits = "{whole}{(fraction else "").pad_end(@format().decimals, '0')}"
  digits.to_int() else panic("these are digits, with at most one point")
}

// How many of the last characters of the value, as it's shown, are yet to be typed.
pub fn Cell.untyped(self, typed: Str) -> Size {
  decimals = @format().decimals
  (_, some(fraction)) = typed.cut('.') else return if decimals > 0 { 1 + decimals } else { 0 }
  decimals - fraction.size
}

pub type Refusal = too_small | too_large | too_many_decimals

pub fn Cell.warning(self, refusal: Refusal) -> Text {
  Format { title, lowest, highest, decimals } = @format()
  match refusal {
    :too_small | :too_large => "{title} can be from {@text(lowest)} to {@text(highest)}."
    :too_many_decimals if decimals == 0 => "{title} has to be a whole number."
    :too_many_decimals => "{title} can have only one point, and two decimals."
  }
}

// What's in all of the cells.
pub data Numbers { forecast: Forecast = Forecast.weekday(), prices: Prices = Prices {} }

pub fn Numbers.get(self, cell: Cell) -> Int {
  match cell {
    :demand(hour, field) => @forecast.get(hour, field)
    :price(price) => @prices.get(price).units
  }
}

pub fn Numbers.text(self, cell: Cell) -> Text { cell.text(@get(cell)) }

pub fn Numbers.set(edit self, cell: Cell, value: Int) {
  claim if fails { self == old self } else { @get(cell) == value }

  is_in_range = match cell {
    :demand(hour, field) => @forecast.set(hour, field, value)
    :price(price) => @prices.set(price, Money.units(value))
  }

  if is_in_range { return }
  if value < cell.format().lowest { fail Refusal.too_small }
  fail Refusal.too_large
}
