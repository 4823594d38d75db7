// Coming on and going off.
import ./clock { hour }
import ./day { Order }
import ./layout { Layout }
import ./plan
import ./posts
import ./random_days { watch_changes }
import ./sample { day_of, needing_help, play_to_end, play_until, ready_at }
import ./shelves { Aisle }

test "coming on takes a walk of 30 seconds, except at 8:00" {
  var today = day_of([], ["1", "o2"])
  expect today.workers[0].job == :checking(0)
  play_until(edit today, 1800)
  expect today.workers[1].job == :off
  play_until(edit today, 1829)
  expect today.workers[1].job is :walking(:register(1), _)
  play_until(edit today, 1830)
  expect today.workers[1].job == :checking(1)
}

test "a cashier who's due to leave takes no orders, finishes with a shopper, and then is gone" {
  var today = day_of([ready_at(1790, 10), ready_at(1791, 2)], ["1o"])
  play_until(edit today, 1800)
  order = each(Order.send(0, :shelves), Order.take_break(0), Order.send(0, :off))
  expect today.obey(order) fails :worker_is_off
  play_until(edit today, 1851)
  expect today.workers[0].job == :checking(0) and today.crowd.tally().served == 1
  today.advance(1)
  expect today.workers[0].job == :off and today.standing_in(none).size == 1
}

test "an attendant who's due to leave finishes helping one shopper, and answers no other" {
  all = [needing_help(ready_at(1780, 2), 30), needing_help(ready_at(1781, 4), 30)]
  var today = day_of(all, ["ho"], Layout {})
  play_until(edit today, 1810)
  expect today.workers[0].job == :helping(0)
  play_to_end(edit today)
  expect today.crowd.departed.map(gone => gone.outcome) == [:served, :gave_up]
}

test "a restocker who's due to leave drops their case" {
  var today = day_of([ready_at(1700, 40)], ["1", "so"])
  play_until(edit today, 1800)
  expect today.stocker_of(:pantry) == 1
  today.advance(1)
  expect today.workers[1].job == :off
  today.advance(hour)
  expect today.shelves[Int(Aisle.pantry)].stock == 560
}

test "someone who's off isn't pulled to a register, and answers no call" {
  var today = day_of([needing_help(ready_at(1000, 2), 30)], ["1", "2", "s", "s"], Layout {})
  today.obey(:toggle_register(2))
  today.obey(:toggle_register(3))
  today.obey(:rearrange(Layout { express_lanes: 2, express_limit: 1 }))
  for id in 0..2 { today.obey(:send(id, :rest)) }  // This leaves only the self-checkouts.
  expect today.obey(:toggle_register(0)) fails :nobody_free
  play_to_end(edit today)
  expect today.crowd.departed[0].outcome == :gave_up
  expect today.crowd.departed[0].visit.place is :paying(checkout) and checkout.stall?.helped == 0
}

test "whoever is on at 20:00 stays until the last shopper has left" {
  var today = day_of([ready_at(clock.closing_time + 600, 50)], ["o".repeat(23) + "1", "s"])
  play_to_end(edit today)
  expect today.crowd.tally().served == 1
  expect today.workers[..3].map(member => member.job) == [:checking(0), :tidying, :off]
}

test "a cashier who's sent home finishes with a shopper, and their roster displaces nobody" {
  var today = day_of([ready_at(1000, 10)], ["1b2o1", "s"])
  play_until(edit today, 1001)
  today.obey(:send(0, :off))
  today.obey(:send(1, :register(1)))
  play_until(edit today, 1061)
  expect today.workers[0].job == :checking(0) and today.crowd.tally().served == 1
  while not today.is_over() {
    today.advance(1)
    expect today.workers[0].job == :off and today.posts.of[..2] == [:off, :register(1)]
  }
}

test "a worker is off exactly when the roster has them off or they were sent home" {
  set_time_limit(120s)
  var times_left = 0, times_kept = 0
  watch_changes(
    u8(each(0..6) * 41),
    :shifts,
    (before, after) => for id in posts.all_workers {
      rostered = after.plan.roster[plan.slot_at(after.now)].of[id]
      expect (after.posts.of[id] is :off) == (rostered is :off or after.is_sent_home(id))
      if after.now == before.now { continue }

      // In a second that they're due to be off, they're out of the shop, or still with a shopper.
      (was, job) = (before.workers[id].job, after.workers[id].job)
      if before.posts.of[id] is not :off {
        expect job is not :off
      } else if job is :off {
        times_left += Int(was is not :off)
      } else {
        expect was is :helping(_)
          or (was is :checking(number) and before.payer_at(:register(number)) is not none)
        times_kept += 1
      }
    },
  )

  expect times_left >= 5 and times_kept >= 1
}
