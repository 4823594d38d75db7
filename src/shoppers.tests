fn in_hour(all: [Shopper], hour: Int) -> List<Shopper> {
  all.filter(shopper => shopper.arrival / clock.hour == hour)
}

test "each hour brings exactly the customers that were entered, in order" {
  expected = Forecast.weekday()
  all = stream(expected, 1)
  expect all.size == expected.customers()
  expect all.map(shopper => shopper.arrival).is_sorted()
  for hour, demand in expected.hours { expect in_hour(all, hour).size == demand.customers }
}

test "baskets are never empty, and their mean is within 5% of the typical size" {
  typical = each(1, 2, 12, 99)
  all = stream(Forecast { hours: [Demand { customers: 200, basket: typical }; 12] }, 1)
  sizes = all.map(shopper => shopper.wants.sum())
  expect sizes.all(size => 1 <= size <= 3 * typical)
  expect (sizes.sum() - typical * all.size).abs() * 20 <= typical * all.size
}

test "a day's number always gives the same shoppers, and another number gives others" {
  expect stream(Forecast.weekday(), 1) == stream(Forecast.weekday(), 1)
  expect stream(Forecast.weekday(), 1) != stream(Forecast.weekday(), 2)
}

test "changing one hour leaves the other hours' shoppers alone" {
  var busier = Forecast.weekday()
  expect busier.set(3, :customers, 300)
  before = stream(Forecast.weekday(), 1)
  after = stream(busier, 1)
  for hour in 0..clock.open_hours {
    expect (in_hour(before, hour) == in_hour(after, hour)) == (hour != 3)
  }
}

const crowded = Forecast { hours: [Demand { customers: 999, basket: 20 }; 12] }

test "patience is 3 to 12 minutes, and 10 seconds for each item" {
  base = stream(crowded, 1).map(shopper => shopper.habits.patience - 10 * shopper.wants.sum())
  expect base.min() == 3 * minute and base.max() == 12 * minute
}

test "55% will use a self-checkout, and each aisle gets its share of the items" {
  all = stream(crowded, 1)
  expect 540 <= 1000 * all.count(shopper => shopper.habits.uses_kiosks) / all.size <= 560
  items = all.sum(shopper => shopper.wants.sum())
  for aisle in Aisle.all {
    wanted = all.sum(shopper => shopper.wants[Int(aisle)])
    expect (1000 * wanted / items - 10 * aisle.share).abs() <= 4
  }
}

test "each kind of checkout has its own troubles, which take as long as their table says" {
  all = stream(crowded, 1)
  for trouble in Trouble.all {
    is_at_register = trouble is :price_check | :coupons | :card_declined
    for station in [Station.register(0), Station.kiosk(0)] {
      lengths = all
        .filter_map(shopper => shopper.luck.at(station))
        .filter(delay => delay.trouble == trouble)
        .map(delay => delay.seconds)
      expect lengths.is_empty() == (is_at_register != (station is :register(_)))
      expect lengths.all(seconds => trouble.shortest <= seconds <= trouble.longest)
    }
  }
}
