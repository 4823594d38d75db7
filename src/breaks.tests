// A break that the manager orders, and who has which post when it ends.
import random
import ./clock
import ./day { Day, break_length }
import ./money { Accounts, Prices }
import ./plan
import ./posts
import ./random_days { Staffing, obey_unless_refused, plan_from, watch_changes }
import ./report { Report }
import ./sample { day_of, play_to_end, play_until, ready_at, usual_day, wall_time }

test "a break that's ordered lasts 15 minutes, unless the worker is given another post" {
  var today = day_of([], ["1", "2", "3h"])
  play_until(edit today, 1000)
  for id in 0..3 { today.obey(:take_break(id)) }
  today.obey(:send(1, :shelves))
  play_until(edit today, 1899)
  expect today.posts.of[..3] == [:rest, :shelves, :kiosks]
  today.advance(1)
  expect today.posts.of[..3] == [:register(0), :shelves, :kiosks]
}

test "after a break, a cashier takes their register back from whoever covered it" {
  var today = day_of([], ["1", "s"])
  today.obey(:take_break(0))
  today.obey(:toggle_register(0))
  play_until(edit today, break_length - 1)
  expect today.workers[0].job == :resting and today.workers[1].job == :checking(0)
  play_until(edit today, break_length + 30)
  expect today.workers[0].job == :checking(0) and today.workers[1].job.post() == :shelves
}

test "Dev, back from a break, leaves register 1 to Ana, whom the roster has put there since" {
  var today = usual_day()
  play_until(edit today, wall_time(12, 1))
  today.obey(:toggle_register(0))
  expect today.posts.holder(:register(0)) == 3
  play_until(edit today, wall_time(12, 20))
  today.obey(:take_break(3))
  play_until(edit today, wall_time(12, 30))
  while today.now < wall_time(17, 0) {
    expect today.posts.holder(:register(0)) == 0
    if today.now == wall_time(12, 35) - 1 { expect today.posts.of[3] == :rest }
    if today.now == wall_time(12, 35) { expect today.posts.of[3] == :shelves }
    today.advance(1)
  }

  play_to_end(edit today)
  expect today.crowd.tally().served == 996 and today.crowd.tally().gone_without_buying == 134
}

test "Ana, back from a break, takes register 1 from Cleo, who covered it" {
  var today = usual_day()
  play_until(edit today, wall_time(10, 0))
  today.obey(:take_break(0))
  today.obey(:toggle_register(0))
  play_until(edit today, wall_time(10, 15) - 1)
  expect today.posts.of[..3] == [:rest, :register(1), :register(0)]
  today.advance(1)
  expect today.posts.of[..3] == [:register(0), :register(1), :shelves]
}

// Ana is given a break at this time, and Cleo covers. Ana's rostered break is from 12:00 to 12:30.
fn covered_from(time: Int) -> Day {
  var today = usual_day()
  play_until(edit today, time)
  today.obey(:take_break(0))
  today.obey(:toggle_register(0))
  today
}

test "Cleo keeps register 1 when Ana's break runs straight into her rostered one" {
  var today = covered_from(wall_time(11, 45))
  while today.now < wall_time(12, 30) {
    expect today.posts.of[0] == :rest and today.posts.of[2] == :register(0)
    today.advance(1)
  }

  expect today.posts.holder(:register(0)) == 0
  play_to_end(edit today)
  expect today.crowd.tally().gone_without_buying == 127
  expect Accounts.of(Report.of(today), Prices {}).result == 14_631.80
}

test "Ana takes register 1 back if her break ends even a second before her rostered one" {
  var today = covered_from(wall_time(11, 45) - each(1, 60))
  play_until(edit today, wall_time(12, 0) - 1)
  expect today.posts.of[..3] == [:register(0), :register(1), :shelves]
  play_to_end(edit today)
  expect today.crowd.tally().gone_without_buying == 150
}

// Ben is sent to register 1 and at once given a break, which ends at this time. A late shopper
// keeps the day going after closing.
fn ben_due_back_at(time: Int, rows: [Str]) -> Day {
  var today = day_of([ready_at(clock.closing_time + 600, 50)], rows)
  play_until(edit today, time - break_length)
  today.obey(:send(1, :register(0)))
  today.obey(:take_break(1))
  today
}

test "a rostered cashier who's still walking to the register holds it" {
  var today = ben_due_back_at(1810, ["b1", "s"])
  play_until(edit today, 1810)
  expect today.workers[0].job is :walking(:register(0), _)
  expect today.posts.of[..2] == [:register(0), :shelves]
}

test "a worker gets their register back if the rostered cashier doesn't have it" {
  var today = ben_due_back_at(1000, ["1", "s", "s"])
  today.obey(:send(0, :kiosks))
  if each(false, true) { today.obey(:send(2, :register(0))) }
  play_until(edit today, 1000)
  expect today.posts.of[..3] == [:kiosks, :register(0), :shelves]
}

test "a break that ends on the half hour goes by the half hour that begins" {
  var leaving = ben_due_back_at(1800, ["1b", "s"])
  leaving.obey(:send(0, :register(0)))
  play_until(edit leaving, 1800)
  expect leaving.posts.of[..2] == [:rest, :register(0)]

  var coming = ben_due_back_at(1800, ["b1", "s"])
  play_until(edit coming, 1800)
  expect coming.posts.of[..2] == [:register(0), :shelves]
}

test "a break that ends after closing goes by the last half hour" {
  var today = ben_due_back_at(clock.closing_time + 300, ["b".repeat(23) + "1", "s"])
  today.obey(:send(0, :register(0)))
  play_until(edit today, clock.closing_time + 300)
  expect today.posts.of[..2] == [:register(0), :shelves]
}

test "the rostered cashier gets the register when her break ends together with her cover's" {
  var today = day_of([], each(["1", "s"], ["s", "1"]))
  rostered = today.posts
  for _ in 0..2 {
    today.obey(:take_break(today.posts.holder(:register(0)) else panic("it's open")))
    today.obey(:toggle_register(0)) catch :nobody_free {}
  }

  play_until(edit today, break_length)
  expect today.posts.of == rostered.of
}

test "a worker goes back to the self-checkouts beside the rostered attendant" {
  var today = day_of([], ["h", "s"])
  today.obey(:send(1, :kiosks))
  today.obey(:take_break(1))
  play_until(edit today, break_length)
  expect today.posts.of[..2] == [:kiosks, :kiosks]
}

test "a break that ends as its worker is due to leave, or later, doesn't displace their cover" {
  var today = day_of([], ["1o", "s"])
  play_until(edit today, each(900, 1000))
  today.obey(:take_break(0))
  today.obey(:toggle_register(0))
  play_until(edit today, clock.hour)
  expect today.posts.of[..2] == [:off, :register(0)]
}

test "someone who's sent home from a break doesn't come back when it would have ended" {
  var today = day_of([], ["1", "s"])
  today.obey(:take_break(0))
  today.obey(:toggle_register(0))
  today.obey(:send(0, :off))
  play_until(edit today, clock.hour)
  expect today.posts.of[..2] == [:off, :register(0)]
}

test "a worker who's back from a break regains a register whose rostered cashier was sent home" {
  var today = day_of([], ["1", "s"])
  today.obey(:send(0, :off))
  today.obey(:toggle_register(0))
  today.obey(:take_break(1))
  play_until(edit today, break_length)
  expect today.posts.of[..2] == [:off, :register(0)]
}

test "a cashier who's where the roster wants them is only ever moved by an order" {
  set_time_limit(120s)
  var kept = 0
  watch_changes(u8(each(0..4) * 41), each(Staffing.all), (before, after) => {
    if after.orders_given > before.orders_given { return }
    for id, rostered in after.plan.roster[plan.slot_at(after.now)].of {
      if rostered is :register(_) and before.posts.of[id] == rostered {
        expect after.posts.of[id] == rostered
        kept += 1
      }
    }
  })

  expect kept >= 100
}

test "whatever move a break runs into, its worker makes just that move" {
  set_time_limit(120s)
  seed = u8(each(0..12) * 23)
  var rng = random.stream(seed, 300), rested = Day.new([], plan_from(seed, :shifts))
  for slot in 1..plan.slot_count {
    // In one day the worker has a break that's covered. In the other they're only sent to rest.
    rested.advance(slot * plan.slot_length - break_length - rested.now)
    moving = posts.all_workers.filter(id => rested.plan.move_at(slot, id) is not none)
    id = rng.choice(moving) else continue
    left = rested.posts.of[id]
    var sent = copy rested
    rested.obey(:take_break(id)) catch day.Refusal(_) { continue }
    sent.obey(:send(id, :rest))
    if left is :register(number) {
      obey_unless_refused(edit rested, :toggle_register(number))
      obey_unless_refused(edit sent, :toggle_register(number))
    }

    rested.advance(break_length)
    sent.advance(break_length)
    expect rested.posts.of == sent.posts.of and rested.workers == sent.workers
  }
}
