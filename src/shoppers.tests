fn in_hour(all: [Shopper], hour: Int) -> List<Shopper> {
  all.filter(shopper => shopper.arrival / clock.hour == hour)
}

test "each hour brings exactly the customers that were entered, in order" {
  expected = Forecast.weekday()
  all = stream(expected, 1)
  expect all.size == expected.customers()
  expect all.map(shopper => shopper.arrival).is_sorted()
  for hour, demand in expected.hours { expect in_hour(all, hour).size == demand.customers }
}

test "baskets are never empty, and their mean is within 5% of the typical size" {
  typical = each(1, 2, 12, 99)
  all = stream(Forecast { hours: [Demand { customers: 200, basket: typical }; 12] }, 1)
  sizes = all.map(shopper => shopper.wants.sum())
  expect sizes.all(size => 1 <= size <= 3 * typical)
  expect (sizes.sum() - typical * all.size).abs() * 20 <= typical * all.size
}

test "a day's number always gives the same shoppers, and another number gives others" {
  expect stream(Forecast.weekday(), 1) == stream(Forecast.weekday(), 1)
  expect stream(Forecast.weekday(), 1) != stream(Forecast.weekday(), 2)
}

test "changing one hour leaves the other hours' shoppers alone" {
  var busier = Forecast.weekday()
  expect busier.set(3, :customers, 300)
  before = stream(Forecast.weekday(), 1)
  after = stream(busier, 1)
  for hour in 0..clock.open_hours {
    expect (in_hour(before, hour) == in_hour(after, hour)) == (hour != 3)
  }
}
