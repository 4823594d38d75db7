// Who answers a self-checkout's call.
import ./clock
import ./day { Day }
import ./forecast { Forecast }
import ./layout { Kiosk }
import ./money { Accounts, Prices }
import ./plan { Plan }
import ./posts { Post, WorkerId }
import ./report { Report }
import ./sample { play_until, wall_time }
import ./shoppers

const dev = 3
const eli = 4
const fay = 5
const kiosk_b = 1
const kiosk_c = 2

// Gives the worker this post for the half hour that begins at this time.
fn Plan.put(edit self, id: WorkerId, time: Int, post: Post) {
  @roster[plan.slot_at(time)].assign(id, post)
}

// Plays on until someone is helping this self-checkout, and returns who that is and the time.
fn next_help(edit today: Day, number: Kiosk) -> (Int, Int) {
  while not today.is_over() {
    helper = today.workers.find_where(one => one.job == :helping(number))
    if helper is some(id) { return (id, today.now) }
    today.advance(1)
  }

  panic("nobody helped")
}

fn eighth_day(eli_afterwards: Post) -> Day {
  var chosen = Plan.usual()
  chosen.put(eli, wall_time(17, 0), :register(2))
  chosen.put(eli, wall_time(17, 30), eli_afterwards)
  var today = Day.new(shoppers.stream(Forecast.weekday(), 8), chosen)
  play_until(edit today, wall_time(17, 29))
  today
}

test "Dev carries on to a call while Eli, who's to restock, finishes with a shopper" {
  var today = eighth_day(:shelves)
  expect next_help(edit today, kiosk_b) == (dev, wall_time(17, 30) + 28)
  expect next_help(edit today, kiosk_c) == (dev, wall_time(17, 30) + 50)
  today.advance(24 * clock.hour)
  expect today.crowd.tally().gone_without_buying == 126
  expect Accounts.of(Report.of(today), Prices {}).result == 15_324.60
}

test "Dev carries on to a call while Eli, who's to attend, finishes with a shopper" {
  var today = eighth_day(:kiosks)
  expect next_help(edit today, kiosk_b) == (dev, wall_time(17, 30) + 28)
}

test "a call doesn't wait for Fay, who's to restock, to finish with a shopper" {
  var chosen = Plan.usual()
  chosen.put(fay, wall_time(12, 30), :register(2))
  for slot in plan.slot_at(wall_time(13, 0))..plan.slot_count {
    chosen.roster[slot].assign(fay, :shelves)
  }

  var today = Day.new(shoppers.stream(Forecast.weekday(), 2), chosen)
  play_until(edit today, wall_time(13, 0))
  expect next_help(edit today, kiosk_b) == (dev, wall_time(13, 1) + 29)
}
