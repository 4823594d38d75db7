import ./random_days { watch_changes }
import ./sample {
  day_of, one_register, play_until, ready_at, report_of, with_patience, with_price_check,
}
import ./shelves { Aisle }
import ./shoppers { Shopper }

fn report_for(all: [Shopper]) -> Report { report_of(day_of(all, one_register)) }

test "the longest waits include those who gave up, and leave out those who didn't wait" {
  hasty = with_patience(ready_at(1002, 3), 120)
  closing = report_for([with_price_check(ready_at(1000, 10), 200), ready_at(1001, 2), hasty])
  expect closing.longest.map(gone => (gone.visit.waited, gone.outcome))
    == [(260, :served), (120, :gave_up)]
  expect closing.all_day == Waits { mean: 126, gave_up: 1 } and closing.longest_wait() == 260
  expect closing.by_hour[0] == closing.all_day and closing.by_hour[1].mean is none
  expect closing.tally == Tally { entered: 3, inside: 0, served: 2, gone_without_buying: 1 }
}

test "no more than six waits are listed, and they're the longest" {
  closing = report_for(List.filled(9, ready_at(1000, 2)))
  expect closing.longest.map(gone => gone.visit.waited) == [328, 287, 246, 205, 164, 123]
}

test "an empty shelf is reported with what shoppers missed" {
  closing = report_for([ready_at(10_000, 604), ready_at(10_001, 5)])
  expect closing.shelves[Int(Aisle.pantry)].stock == 0 and closing.items_missed() == 9
  expect closing.found_nothing == 1 and closing.all_day.gave_up == 0
}

test "the mean waits leave out those who found nothing, and go by the hour of leaving" {
  // The second shopper takes the last of the pantry at 10:59, and both are served after 11:00.
  all = [ready_at(10_700, 100), ready_at(10_790, 500), ready_at(11_000, 5), ready_at(15_000, 5)]
  closing = report_for(all)
  expect closing.found_nothing == 2 and closing.longest_wait() == 196
  expect closing.all_day.mean == 98 and closing.by_hour[3].mean == 98
  expect closing.by_hour[2].mean is none and closing.by_hour[4].mean is none
}

test "someone who leaves after closing counts in the last hour" {
  expect report_for([ready_at(clock.closing_time + 10, 4)]).by_hour[11].mean == 0
}

test "a day with nobody in it has no waits" {
  closing = report_for([])
  expect closing.all_day.mean is none and closing.longest.is_empty() and closing.longest_wait() == 0
}

test "walks and breaks are paid, time off isn't, and all of a worker's shifts share one minimum" {
  rows = ["1", "b", "os2bh3s4o", "sooso", "ssssoossssso", "o"]
  expect report_of(day_of([], rows)).paid_minutes == [720, 720, 210, 180, 270, 0]
}

test "finishing with a shopper and staying after 20:00 are paid, rounded up to a minute" {
  // Ana is due to leave at 11:00, and takes a minute over a basket that she begins just before.
  (begun, paid) = each((10_739, 180), (10_740, 181), (10_799, 181))
  all = [ready_at(begun, 10), ready_at(clock.closing_time + 60, 10)]
  closing = report_of(day_of(all, ["111111o", "b".repeat(23) + "2"]))
  expect closing.paid_minutes == [paid, 723, 0, 0, 0, 0]
}

test "someone who's sent home is paid until then, and for three hours even if they've just come" {
  (row, time, paid) = each(("s", 0, 180), ("os", 1800, 180), ("s", 10_800, 180), ("s", 10_801, 181))
  var today = day_of([], [row])
  play_until(edit today, time)
  today.obey(:send(0, :off))
  expect report_of(today).paid_minutes[0] == paid
}

test "each worker is paid for every second that they're seen in the shop" {
  set_time_limit(120s)
  var seconds_seen = [0; crew_size], closing: Report? = none
  watch_changes(u8(each(0..6) * 43), :shifts, (before, after) => {
    for id in posts.all_workers {
      // This goes by where they should be, and by whether they've a shopper to finish with.
      job = before.workers[id].job
      is_busy = job is :helping(_)
        or (job is :checking(number) and before.payer_at(:register(number)) is not none)
      if before.posts.of[id] is not :off or is_busy { seconds_seen[id] += after.now - before.now }
    }

    if after.is_over() { closing = Report.of(after) }
  })

  for id, seconds in seconds_seen {
    minutes = if seconds == 0 { 0 } else { max((seconds + 59) / 60, 180) }
    expect closing?.paid_minutes[id] == minutes
  }
}

test "each item that a shopper came for is sold, left in a cart or missed" {
  hasty = with_patience(ready_at(10_001, 30), 10)
  closing = report_for([ready_at(10_000, 580), hasty, ready_at(10_002, 5)])
  expect (closing.items_sold, closing.items_left_in_carts, closing.items_missed()) == (580, 20, 15)
  expect closing.items_wanted() == 580 + 30 + 5
}

test "the refill counts whole cases, a shelf at a time" {
  (from_produce, cases) = each((35, 0), (36, 1), (71, 1), (72, 2))
  shopper = Shopper { ..ready_at(5000, 200), wants: [from_produce, 35, 35, 0, 0, 0] }
  expect report_for([shopper]).cases_to_refill() == cases
}
