// Paying at a register or a self-checkout, and how long that takes.
import ./clock
import ./layout { Layout }
import ./sample {
  day_of, exits, one_register, play_to_end, play_until, ready_at, where_is, with_price_check,
}
import ./shelves { Aisle }

test "a register takes 2.5 seconds an item and 35 to pay, and serves its line in order" {
  var today = day_of([ready_at(1000, 10), ready_at(1001, 2), ready_at(1002, 20)], one_register)
  play_until(edit today, 2000)
  expect exits(today) == [(10, 0, 1060), (2, 60, 1101), (20, 100, 1187)]
  expect today.shelves[Int(Aisle.pantry)].stock == 600 - 32
}

test "a price check holds up the register and its line for just as long as it takes" {
  all = [with_price_check(ready_at(1000, 10), 90), ready_at(1001, 2)]
  var today = day_of(all, one_register)
  play_until(edit today, 2000)
  expect exits(today) == [(10, 0, 1150), (2, 150, 1191)]
}

test "a self-checkout needs no worker, and takes twice as long as a cashier" {
  var shopper = ready_at(1000, 10)
  shopper.habits.uses_kiosks = true
  var today = day_of([shopper, ready_at(1000, 2)], [], Layout {})
  play_until(edit today, 2000)
  expect exits(today) == [(10, 0, 1120)] and where_is(today, 2) == "stranded"
}

test "a cashier finishes with a shopper before a break, and the line goes elsewhere" {
  all = [ready_at(1780, 20), ready_at(1781, 40), ready_at(1782, 3)]
  var today = day_of(all, ["1b", "2"])
  play_until(edit today, 1799)
  expect where_is(today, 3) == "lane 1"
  play_until(edit today, 1830)
  expect where_is(today, 20) == "register 1" and where_is(today, 3) == "lane 2"
  play_until(edit today, 1900)
  expect where_is(today, 20) == "served" and today.workers[0].job == :resting
}

test "a line stays while one cashier relieves another, who waits for the register" {
  var today = day_of([ready_at(1790, 40), ready_at(1791, 3)], ["1b", "b1"])
  play_until(edit today, 1900)
  expect where_is(today, 3) == "lane 1"
  expect today.workers[0].job == :checking(0) and today.workers[1].job == :walking(:register(0), 0)
  play_until(edit today, 1930)
  expect where_is(today, 3) == "register 1" and today.workers[1].job == :checking(0)
}

test "whoever is inside at closing time is still served" {
  fresh_cashier = "b".repeat(23) + "1"
  var today = day_of([ready_at(clock.closing_time + 60, 10)], [fresh_cashier])
  play_to_end(edit today)
  expect today.is_over()
    and today.now == clock.closing_time + 121
    and where_is(today, 10) == "served"
}
