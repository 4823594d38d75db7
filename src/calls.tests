// Who answers a self-checkout's call.
import ./day { Day }
import ./layout { Kiosk, Layout }
import ./money { Accounts, Prices }
import ./posts { Post, WorkerId }
import ./random_days { Staffing, watch_changes }
import ./report { Report }
import ./sample {
  Spell, day_of, dev, eli, exits, fay, needing_help, play_to_end, play_until, ready_at, usual_day,
  wall_time, where_is, with_patience,
}

const kiosk_b = 1
const kiosk_c = 2

test "an attendant helps one self-checkout at a time, and the longest call first" {
  all = [(1000, 2), (1001, 6), (1002, 4)].map(
    ((time, items)) => needing_help(ready_at(time, items), 30)
  )
  var today = day_of(all, ["h"], Layout {})
  play_until(edit today, 2000)
  expect exits(today) == [(2, 0, 1109), (4, 23, 1144), (6, 49, 1179)]
}

test "two attendants never help the same self-checkout" {
  var today = day_of([needing_help(ready_at(1000, 2), 30)], ["h", "h"], Layout {})
  play_until(edit today, 1010)
  expect today.workers[0].job == :helping(0) and today.workers[1].job == :attending
}

test "with no attendant, one restocker comes after a minute, and then goes back" {
  var today = day_of([needing_help(ready_at(1000, 2), 30)], ["s", "s"], Layout {})
  play_until(edit today, 1065)
  expect today.workers[1].job.post() == :shelves
  play_until(edit today, 1100)
  expect today.workers[0].job.post() == :shelves and today.workers[1].job == :helping(0)
  play_until(edit today, 2000)
  expect exits(today) == [(2, 90, 1199)] and today.workers[1].job.post() == :shelves
}

test "a restocker who has come to help stays until every self-checkout is quiet" {
  all = [needing_help(ready_at(1000, 2), 30), needing_help(ready_at(1100, 4), 30)]
  var today = day_of(all, ["s"], Layout {})
  play_until(edit today, 1130)
  expect today.workers[0].job == :helping(1)
}

test "no restocker leaves the aisles while there's an attendant, however busy" {
  all = [needing_help(ready_at(1000, 2), 200), needing_help(ready_at(1001, 4), 30)]
  var today = day_of(all, ["h", "s"], Layout {})
  play_until(edit today, 1200)
  expect day.longest_call_of(today) == (1, 1011) and today.workers[1].job.post() == :shelves
}

test "nobody leaves a register or a break to help, and a shopper whom nobody helps gives up" {
  shopper = with_patience(needing_help(ready_at(1000, 2), 30), 200)
  var today = day_of([ready_at(999, 40), shopper], ["1", "b"], Layout {})
  play_until(edit today, 2000)
  expect where_is(today, 2) == "gave_up" and exits(today) == [(40, 0, 1134), (2, 200, 1206)]
}

// Plays on until someone is helping this self-checkout, and returns who that is and the time.
fn next_help(edit today: Day, number: Kiosk) -> (Int, Int) {
  while not today.is_over() {
    helper = today.workers.find_where(one => one.job == :helping(number))
    if helper is some(id) { return (id, today.now) }
    today.advance(1)
  }

  panic("nobody helped")
}

fn eighth_day(eli_afterwards: Post) -> Day {
  spells = [
    Spell { worker: eli, post: :register(2), from: wall_time(17, 0), until: wall_time(17, 30) },
    Spell { worker: eli, post: eli_afterwards, from: wall_time(17, 30), until: wall_time(18, 0) },
  ]

  var today = usual_day(spells: spells, day_number: 8)
  play_until(edit today, wall_time(17, 29))
  today
}

test "Dev carries on to a call while Eli, who's to restock, finishes with a shopper" {
  var today = eighth_day(:shelves)
  expect next_help(edit today, kiosk_b) == (dev, wall_time(17, 30) + 28)
  expect next_help(edit today, kiosk_c) == (dev, wall_time(17, 30) + 50)
  play_to_end(edit today)
  expect today.crowd.tally().gone_without_buying == 126
  expect Accounts.of(Report.of(today), Prices {}).result == 15_324.60
}

test "Dev carries on to a call while Eli, who's to attend, finishes with a shopper" {
  var today = eighth_day(:kiosks)
  expect next_help(edit today, kiosk_b) == (dev, wall_time(17, 30) + 28)
}

test "a call doesn't wait for Fay, who's to restock, to finish with a shopper" {
  spells = [
    Spell { worker: fay, post: :register(2), from: wall_time(12, 30), until: wall_time(13, 0) },
    Spell { worker: fay, post: :shelves, from: wall_time(13, 0) },
  ]

  var today = usual_day(spells: spells, day_number: 2)
  play_until(edit today, wall_time(13, 0))
  expect next_help(edit today, kiosk_b) == (dev, wall_time(13, 1) + 29)
}

test "a restocker who's on the way carries on when a later one comes back from a break" {
  var today = day_of([needing_help(ready_at(1720, 2), 30)], ["s", "bs"], Layout {})
  expect next_help(edit today, 0) == (0, 1816)
}

test "a restocker turns back in the same second that the new attendant sets off" {
  all = [ready_at(1720, 22), needing_help(ready_at(1730, 2), 30)]
  (rows, cashier) = each((["1h", "s"], 0), (["s", "1h"], 1))
  var today = day_of(all, rows, Layout {})
  play_until(edit today, 1811)
  expect today.workers[cashier].job == :checking(0)
  expect today.workers[1 - cashier].job.post() == :kiosks
  today.advance(1)
  expect today.workers[cashier].job.post() == :kiosks
  expect today.workers[1 - cashier].job.post() == :shelves
}

// The age of each call as the workers found it in the second that has just been played.
fn call_ages(played: Day) -> List<Int> {
  played.crowd.inside.filter_map(customer => {
    :paying(checkout) = customer.visit.place else return none
    stall = try checkout.stall
    if checkout.station is :kiosk(_) and stall.helped <= 1 {
      played.now - 1 - stall.since
    } else {
      none
    }
  })
}

test "no call that's over a minute old is ignored while a restocker is in the aisles" {
  set_time_limit(120s)
  var seconds_checked = 0
  watch_changes(u8(each(0..6) * 23), each(Staffing.all), (before, after) => {
    if after.now == before.now or not call_ages(after).any(age => age >= 60) { return }
    if after.workers.any(one => one.job is :tidying | :stocking(_, _)) {
      expect after.workers.any(one => one.job.post() is :kiosks)
      seconds_checked += 1
    }
  })

  expect seconds_checked >= 30
}

// A plain version of NOTES.md's rule for who leaves the aisles.
fn due_to_answer(before: Day, ages: [Int]) -> WorkerId? {
  var under_way: WorkerId? = none, last: WorkerId? = none
  for id in posts.all_workers {
    job = before.workers[id].job
    if job is :checking(number) and before.payer_at(:register(number)) is not none { continue }
    if before.posts.of[id] is :kiosks { return none }
    if before.posts.of[id] is not :shelves { continue }
    last = id
    if job is :walking(:kiosks, _) | :attending | :helping(_) { under_way = id }
  }

  oldest = try ages.max()
  under_way else (if oldest >= 60 { last } else { none })
}

test "in every second, just the restocker who's due to answer a call does so" {
  set_time_limit(120s)
  var seconds_answering = 0
  watch_changes(u8(each(0..6) * 29), each(Staffing.all), (before, after) => {
    if after.now == before.now { return }
    due = due_to_answer(before, call_ages(after))
    seconds_answering += Int(due is not none)
    for id in posts.all_workers {
      if before.posts.of[id] is :kiosks or before.workers[id].job is :helping(_) { continue }
      expect (after.workers[id].job.post() is :kiosks) == (due == id)
    }
  })

  expect seconds_answering >= 30
}
