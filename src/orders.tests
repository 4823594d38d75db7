// The manager's orders on the floor. Breaks are in breaks.tests, and going home in shifts.tests.
import ./clock
import ./sample { day_of, play_until, ready_at, where_is }

test "opening a register pulls the freshest restocker, and then the attendant" {
  var today = day_of([], ["1", "s", "bs", "h", "b"])
  play_until(edit today, 2000)
  today.obey(:toggle_register(1))
  expect today.posts.of == [:register(0), :shelves, :register(1), :kiosks, :rest, :off]
  today.obey(:toggle_register(2))
  today.obey(:toggle_register(3))
  expect today.posts.of == [:register(0), :register(2), :register(1), :register(3), :rest, :off]
  today.obey(:toggle_register(0))
  expect today.posts.of[0] == :shelves and today.orders_given == 4
}

test "nobody is pulled from a register or a break, or given a second break at once" {
  var today = day_of([], ["1", "b"])
  expect today.obey(:toggle_register(1)) fails :nobody_free
  expect today.obey(:take_break(1)) fails :already_resting
  expect today.orders_given == 0
}

test "an order stands until the roster next moves that worker" {
  var today = day_of([], ["112"])
  today.obey(:send(0, :kiosks))
  play_until(edit today, 3599)
  expect today.posts.of[0] == :kiosks
  play_until(edit today, 3600)
  expect today.posts.of[0] == :register(1)
}

test "the roster makes no move at closing time" {
  var today = day_of([ready_at(clock.closing_time + 60, 10)], ["s".repeat(23) + "1"])
  play_until(edit today, clock.closing_time - 60)
  today.obey(:send(0, :register(1)))
  play_until(edit today, clock.closing_time + 61)
  expect where_is(today, 10) == "register 2"
}
