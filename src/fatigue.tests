// When workers tire, what that costs, and what makes up for it.
import ./clock
import ./sample { day_of, exits, one_register, pantry, play_until, ready_at, usual_day, wall_time }

test "3½ hours of any work tire a worker, and a minute's break makes up for ten" {
  var today = day_of([], ["1111111b", "s", "h", "2s2h3s4", "b"])
  play_until(edit today, 210 * clock.minute - 1)
  expect not today.workers.any(member => member.is_tired())
  today.advance(1)
  expect today.workers.map(member => member.is_tired()) == [true, true, true, true, false, false]
  while today.workers[0].job is not :resting { today.advance(1) }
  worked = today.workers[0].fatigue
  today.advance(clock.minute)
  expect worked - today.workers[0].fatigue == 10 * clock.minute
}

test "a tired cashier takes a third longer, unless they've had a break" {
  late = 4 * clock.hour
  var unrested = day_of([ready_at(late, 10)], one_register)
  var rested = day_of([ready_at(late, 10)], ["1111b1"])
  play_until(edit unrested, late + 100)
  play_until(edit rested, late + 100)
  expect exits(unrested) == [(10, 0, late + 80)] and exits(rested) == [(10, 0, late + 60)]
}

// The seconds from a shopper making room for a case, at this time, to that case arriving.
fn restocking_time(time: Int, restocker: Str) -> Int {
  var today = day_of([ready_at(time, 40)], [restocker])
  play_until(edit today, time + 1)
  while pantry(today).stock == 560 and not today.is_over() { today.advance(1) }
  today.now - 1 - time
}

test "a tired restocker takes a third longer, unless they've had a break" {
  expect restocking_time(3 * clock.hour, "s") == 120
  expect restocking_time(4 * clock.hour, "s") == 160
  expect restocking_time(4 * clock.hour, "ssssbs") == 120
}

test "the walk to the break room counts as work" {
  var today = usual_day()
  play_until(edit today, wall_time(10, 0))
  expect today.workers[2].fatigue == 7200
  today.obey(:take_break(2))
  today.advance(20)
  expect today.workers[2].job is :walking(:rest, _) and today.workers[2].fatigue == 7220
}

test "a minute off makes up for ten of work" {
  var today = day_of([], ["111111o"])
  play_until(edit today, 3 * clock.hour + clock.minute)
  expect today.workers[0].fatigue == 3 * clock.hour - 10 * clock.minute
}
