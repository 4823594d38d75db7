// What the manager expects of the day: how many come in each hour, and how much they buy.
import ./clock { Hour, open_hours }

pub const max_customers = 999
pub const max_basket = 99

pub type CustomerCount = Int where 0 <= it <= max_customers
pub type BasketSize = Int where 1 <= it <= max_basket

pub data Demand { customers: CustomerCount, basket: BasketSize }
pub data Forecast { hours: [Demand; open_hours] }

// The two numbers that she enters for each hour.
pub table Field | lowest: Int | highest: Int  | title: Str {
  customers     | 0           | max_customers | "Customers"
  basket        | 1           | max_basket    | "Typical basket"
}

// Small baskets at lunch, and large ones after work.
pub fn Forecast.weekday() -> Forecast {
  Forecast {
    hours: [
      Demand { customers: 40, basket: 8 },
      Demand { customers: 50, basket: 14 },
      Demand { customers: 60, basket: 18 },
      Demand { customers: 90, basket: 14 },
      Demand { customers: 170, basket: 8 },
      Demand { customers: 120, basket: 10 },
      Demand { customers: 65, basket: 16 },
      Demand { customers: 80, basket: 18 },
      Demand { customers: 115, basket: 20 },
      Demand { customers: 160, basket: 22 },
      Demand { customers: 125, basket: 18 },
      Demand { customers: 55, basket: 12 },
    ],
  }
}

pub fn Forecast.get(self, hour: Hour, field: Field) -> Int {
  match field {
    :customers => @hours[hour].customers
    :basket => @hours[hour].basket
  }
}

// Returns false if the value is out of range.
pub fn Forecast.set(edit self, hour: Hour, field: Field, value: Int) -> Bool {
  claim result == (field.lowest <= value <= field.highest)
  claim if result { @get(hour, field) == value } else { self == old self }

  match field {
    :customers => @hours[hour].customers = CustomerCount.of(value) else return false
    :basket => @hours[hour].basket = BasketSize.of(value) else return false
  }

  true
}

pub fn Forecast.customers(self) -> Int { @hours.sum(demand => demand.customers) }

pub fn Demand.items(self) -> Int { @customers * @basket }

// The items in the busiest hour.
pub fn Forecast.most_items(self) -> Int {
  @hours.map(demand => demand.items()).max() else panic("there are hours")
}
