// Shelves running down, and being filled again.
import ./clock
import ./sample { day_of, one_register, pantry, play_to_end, play_until, ready_at, where_is }
import ./shelves { Aisle }
import ./shoppers { Shopper }

test "a restocker shelves a case every two minutes, and never overfills a shelf" {
  var today = day_of([ready_at(2000, 90)], ["1", "s", "s"])
  play_until(edit today, 2120)
  expect pantry(today).stock == 510
  play_until(edit today, 2121)
  expect pantry(today).stock == 546
  play_until(edit today, 3000)
  expect pantry(today).stock == 582
}

test "the emptiest shelf is restocked first" {
  shopper = Shopper { ..ready_at(1000, 30), arrival: 0, wants: [0, 40, 50, 0, 0, 0] }
  var today = day_of([shopper], ["1", "bs"])
  play_until(edit today, 1900)
  expect today.stocker_of(:bakery) == 1
}

test "a large shelf can be the emptiest, though a small one has fewer items" {
  shopper = Shopper { ..ready_at(1000, 30), arrival: 0, wants: [0, 40, 200, 0, 0, 0] }
  var today = day_of([shopper], ["1", "bbbs"])
  play_until(edit today, 5450)
  expect today.shelves[Int(Aisle.bakery)].stock < pantry(today).stock
  expect today.stocker_of(:pantry) == 1
}

test "an empty shelf is restocked before one that's nearly empty" {
  shopper = Shopper { ..ready_at(1000, 30), arrival: 0, wants: [713, 180, 0, 0, 0, 0] }
  var today = day_of([shopper], ["1", "bbbbbbbbs"])
  play_until(edit today, 4 * clock.hour + 60)
  expect today.shelves[..2].map(shelf => shelf.stock) == [7, 0]
  expect today.stocker_of(:bakery) == 1
}

test "a worker who's pulled from restocking leaves their case unshelved" {
  var today = day_of([ready_at(2000, 90)], ["1", "s"])
  play_until(edit today, 2100)
  today.obey(:toggle_register(1))
  play_until(edit today, 3000)
  expect pantry(today).stock == 510 and today.workers[1].job == :checking(1)
}

test "a shelf that's emptied after closing is left empty" {
  var today = day_of([ready_at(clock.closing_time + 10, 600)], ["1", "s"])
  play_to_end(edit today)
  expect today.is_over() and pantry(today).stock == 0
}

test "a shelf's time empty runs from its last item until closing, if nobody restocks it" {
  var today = day_of([ready_at(10_000, 610), ready_at(clock.closing_time + 60, 5)], one_register)
  play_to_end(edit today)
  expect pantry(today).first_empty == 10_000 and pantry(today).missed == 15
  expect pantry(today).seconds_empty == clock.closing_time - 10_000
}

test "a shopper who finds nothing leaves without lining up" {
  var today = day_of([ready_at(10_000, 600), ready_at(10_001, 5)], one_register)
  play_until(edit today, 10_002)
  expect where_is(today, 0) == "found_nothing"
}
