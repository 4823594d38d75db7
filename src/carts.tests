// What becomes of the goods in an abandoned cart.
import ./clock { closing_time }
import ./day { Day }
import ./forecast { Demand, Forecast }
import ./layout { Layout }
import ./money { Accounts, Money, Prices }
import ./posts
import ./report { Report }
import ./sample {
  cleo, day_of, dev, eli, item_counts, needing_help, no_kiosks, off_all_day, one_register, pantry,
  play_to_end, play_until, ready_at, report_of, usual_day, where_is, with_patience,
}
import ./shelves { Aisle, aisle_count }
import ./shoppers { Shopper }

// A shopper who has found all that they can at this time, and will wait for this many seconds.
fn with_list(time: Int, wants: [Size; aisle_count], patience: Int) -> Shopper {
  browsing = 20 * wants.count(wanted => wanted > 0) + 15 * wants.sum()
  with_patience(Shopper { ..ready_at(time, 1), arrival: time - browsing, wants }, patience)
}

fn from_pantry(time: Int, items: Size, patience: Int) -> Shopper {
  with_list(time, [0, 0, items, 0, 0, 0], patience)
}

fn gaps(played: Day) -> List<Int> { played.shelves.map(shelf => shelf.capacity - shelf.stock) }

test "a cart holds what was found in each aisle, and not what was wanted" {
  shopper = Shopper { ..ready_at(5000, 210), wants: [3, 200, 0, 2, 0, 5] }
  var today = day_of([shopper], one_register)
  play_to_end(edit today)
  expect today.crowd.departed[0].visit.cart.by_aisle == [3, 180, 0, 2, 0, 5]
    and where_is(today, 190) == "served"
}

test "all but dairy and frozen go back as a shopper leaves, from anywhere and at any hour" {
  time = each(2000, closing_time + 60)
  shopper = with_list(time, [1, 2, 3, 4, 5, 6], 100)
  (all, rows, chosen): (List<Shopper>, List<Str>, Layout) = each(
    ([ready_at(time - 1, 90), shopper], ["1"], no_kiosks),
    ([shopper], [], no_kiosks),
    ([needing_help(shopper, 30)], [], Layout {}),
  )
  var today = day_of(all, rows, chosen), before = copy today
  while today.crowd.departed.is_empty() {
    before = today
    today.advance(1)
  }

  expect today.crowd.departed[0].outcome == :gave_up
  others = if all.size == 2 { 90 } else { 0 }
  expect gaps(before) == [1, 2, 3 + others, 4, 5, 6] and gaps(today) == [0, 0, others, 0, 5, 6]
  closing = report_of(today)
  expect closing.items_left_in_carts == 21 and closing.items_returned() == 10
}

test "a cart gives back what was found, and not what was wanted" {
  all = [ready_at(10_000, 590), from_pantry(10_001, 30, 10)]
  closing = report_of(day_of(all, one_register))
  expect closing.items_returned() == 10 and closing.shelves[Int(Aisle.pantry)].stock == 10
}

test "an empty shelf that gets goods back isn't empty until a later shopper has taken them" {
  all = [ready_at(10_000, 590), from_pantry(10_001, 10, 99), ready_at(12_000, 12)]
  closing = report_of(day_of(all, one_register))
  shelf = closing.shelves[Int(Aisle.pantry)]
  expect closing.items_sold == 600 and closing.items_left_in_carts == 10 and shelf.missed == 2
  expect shelf.first_empty == 10_001 and shelf.seconds_empty == 100 + closing_time - 12_000
}

test "a shelf that was restocked in the meantime takes back only what fits" {
  var today = day_of([from_pantry(2000, 50, 600)], ["s"])
  play_until(edit today, 2600)
  expect pantry(today).stock == 586
  closing = report_of(today)
  expect closing.shelves[Int(Aisle.pantry)].stock == 600
  expect closing.items_left_in_carts == 50 and closing.items_returned() == 14
}

test "a case that's being fetched keeps its room, and arrives on time" {
  var today = day_of([from_pantry(2000, 50, 60)], ["s"])
  play_until(edit today, 2120)
  expect pantry(today).stock == 564 and pantry(today).returned == 14
  today.advance(1)
  expect pantry(today).stock == 600
}

test "two who give up in the same second share the room that's left" {
  all = [from_pantry(2000, 20, 600), from_pantry(2000, 25, 600)]
  closing = report_of(day_of(all, ["s"]))
  expect closing.shelves[Int(Aisle.pantry)].stock == 600 and closing.items_returned() == 45 - 36
}

// Those who were served, abandoned a cart and found nothing.
fn outcomes(run: Report) -> (Int, Int, Int) {
  (run.tally.served, run.all_day.gave_up, run.found_nothing)
}

// The cases to refill, their cost and the result.
fn takings(run: Report) -> (Int, Money, Money) {
  accounts = Accounts.of(run, Prices {})
  (run.cases_to_refill(), accounts.refill, accounts.result)
}

fn first_ran_out(run: Report, aisle: Aisle) -> Text? {
  run.shelves[Int(aisle)].first_empty.map(time => clock.time_of_day(time))
}

test "with Cleo off, 891 items go back" {
  run = report_of(usual_day(spells: off_all_day([cleo])))
  expect outcomes(run) == (985, 120, 25) and item_counts(run) == (14_341, 1262, 1683, 891)
  expect run.items_wanted() == 17_286 and takings(run) == (40, 24.00, 13_438.60)
}

test "with Cleo and Dev off, what goes back keeps produce going until 13:59" {
  run = report_of(usual_day(spells: off_all_day([cleo, dev])))
  expect outcomes(run) == (894, 49, 187) and item_counts(run) == (9468, 372, 7446, 269)
  expect first_ran_out(run, :produce) == "13:59" and takings(run).2 == 8768.40
}

test "with only Ana and Ben, all that goes back is taken again" {
  run = report_of(usual_day(spells: off_all_day([cleo, dev, eli])))
  expect run.tally.served == 306 and item_counts(run) == (2933, 160, 14_193, 93)
  expect run.shelves.all(shelf => shelf.stock == 0) and takings(run).2 == 2447.00
}

test "with nowhere to pay, goods go back again and again, and only dairy and frozen are lost" {
  run = report_of(usual_day(no_kiosks, off_all_day(posts.all_workers)))
  expect outcomes(run) == (0, 1113, 17) and item_counts(run) == (0, 13_088, 4198, 12_088)
  expect run.shelves.map(shelf => shelf.stock) == [720, 180, 600, 500, 0, 0]
  expect first_ran_out(run, :bakery) == "17:45" and run.shelves[Int(Aisle.bakery)].missed == 25
  expect takings(run) == (27, 16.20, -16.20)
}

test "a cart that's abandoned after 20:00 lessens the refill" {
  var expected = Forecast { hours: [Demand { customers: 0, basket: 1 }; clock.open_hours] }
  expected.hours[11] = Demand { customers: 1, basket: 99 }
  run = report_of(usual_day(no_kiosks, off_all_day(posts.all_workers), expected))
  expect clock.time_of_day(run.longest[0].time) == "21:02" and item_counts(run) == (0, 185, 0, 129)
  expect takings(run).0 == 1 and takings(run).1 == 0.60
}

test "on a quiet day everyone is served, and nothing goes back" {
  var expected = Forecast.weekday()
  for edit demand in expected.hours { demand.customers = 30 }
  run = report_of(usual_day(expected: expected))
  expect outcomes(run) == (360, 0, 0) and run.items_sold == 5519 and run.items_returned() == 0
  expect takings(run).2 == 4430.00
}
