import random
import ./money { Accounts, Prices }
import ./random_days { meddle, obey_unless_refused, plan_from, stream_from }
import ./report { Report }
import ./sample { day_of, play_to_end, play_until, ready_at, usual_day, wall_time, where_is }

test "opening a register pulls the freshest restocker, and then the attendant" {
  var today = day_of([], ["1", "s", "bs", "h", "b"])
  play_until(edit today, 2000)
  today.obey(:toggle_register(1))
  expect today.posts.of == [:register(0), :shelves, :register(1), :kiosks, :rest, :off]
  today.obey(:toggle_register(2))
  today.obey(:toggle_register(3))
  expect today.posts.of == [:register(0), :register(2), :register(1), :register(3), :rest, :off]
  today.obey(:toggle_register(0))
  expect today.posts.of[0] == :shelves and today.orders_given == 4
}

test "nobody is pulled from a register or a break, or given a second break at once" {
  var today = day_of([], ["1", "b"])
  expect today.obey(:toggle_register(1)) fails :nobody_free
  expect today.obey(:take_break(1)) fails :already_resting
  expect today.orders_given == 0
}

test "after a break, a cashier takes their register back from whoever covered it" {
  var today = day_of([], ["1", "s"])
  today.obey(:take_break(0))
  today.obey(:toggle_register(0))
  play_until(edit today, break_length - 1)
  expect today.workers[0].job == :resting and today.workers[1].job == :checking(0)
  play_until(edit today, break_length + 30)
  expect today.workers[0].job == :checking(0) and today.workers[1].job.post() == :shelves
}

test "Dev, back from a break, leaves register 1 to Ana, whom the roster has put there since" {
  var today = usual_day()
  play_until(edit today, wall_time(12, 1))
  today.obey(:toggle_register(0))
  expect today.posts.holder(:register(0)) == 3
  play_until(edit today, wall_time(12, 20))
  today.obey(:take_break(3))
  play_until(edit today, wall_time(12, 30))
  while today.now < wall_time(17, 0) {
    expect today.posts.holder(:register(0)) == 0
    if today.now == wall_time(12, 35) - 1 { expect today.posts.of[3] == :rest }
    if today.now == wall_time(12, 35) { expect today.posts.of[3] == :shelves }
    today.step()
  }

  play_to_end(edit today)
  expect today.crowd.tally().served == 996 and today.crowd.tally().gone_without_buying == 134
}

test "Ana, back from a break, takes register 1 from Cleo, who covered it" {
  var today = usual_day()
  play_until(edit today, wall_time(10, 0))
  today.obey(:take_break(0))
  today.obey(:toggle_register(0))
  play_until(edit today, wall_time(10, 15) - 1)
  expect today.posts.of[..3] == [:rest, :register(1), :register(0)]
  today.step()
  expect today.posts.of[..3] == [:register(0), :register(1), :shelves]
}

// Ana is given a break at this time, and Cleo covers. Ana's rostered break is from 12:00 to 12:30.
fn covered_from(time: Int) -> Day {
  var today = usual_day()
  play_until(edit today, time)
  today.obey(:take_break(0))
  today.obey(:toggle_register(0))
  today
}

test "Cleo keeps register 1 when Ana's break runs straight into her rostered one" {
  var today = covered_from(wall_time(11, 45))
  while today.now < wall_time(12, 30) {
    expect today.posts.of[0] == :rest and today.posts.of[2] == :register(0)
    today.step()
  }

  expect today.posts.holder(:register(0)) == 0
  play_to_end(edit today)
  expect today.crowd.tally().gone_without_buying == 127
  expect Accounts.of(Report.of(today), Prices {}).result == 14_631.80
}

test "Ana takes register 1 back if her break ends even a second before her rostered one" {
  var today = covered_from(wall_time(11, 45) - each(1, 60))
  play_until(edit today, wall_time(12, 0) - 1)
  expect today.posts.of[..3] == [:register(0), :register(1), :shelves]
  play_to_end(edit today)
  expect today.crowd.tally().gone_without_buying == 150
}

// Ben is sent to register 1 and at once given a break, which ends at this time. A late shopper
// keeps the day going after closing.
fn ben_due_back_at(time: Int, rows: [Str]) -> Day {
  var today = day_of([ready_at(clock.closing_time + 600, 50)], rows)
  play_until(edit today, time - break_length)
  today.obey(:send(1, :register(0)))
  today.obey(:take_break(1))
  today
}

test "a rostered cashier who's still walking to the register holds it" {
  var today = ben_due_back_at(1810, ["b1", "s"])
  play_until(edit today, 1810)
  expect today.workers[0].job is :walking(:register(0), _)
  expect today.posts.of[..2] == [:register(0), :shelves]
}

test "a worker gets their register back if the rostered cashier doesn't have it" {
  var today = ben_due_back_at(1000, ["1", "s", "s"])
  today.obey(:send(0, :kiosks))
  if each(false, true) { today.obey(:send(2, :register(0))) }
  play_until(edit today, 1000)
  expect today.posts.of[..3] == [:kiosks, :register(0), :shelves]
}

test "a break that ends on the half hour goes by the half hour that begins" {
  var leaving = ben_due_back_at(1800, ["1b", "s"])
  leaving.obey(:send(0, :register(0)))
  play_until(edit leaving, 1800)
  expect leaving.posts.of[..2] == [:rest, :register(0)]

  var coming = ben_due_back_at(1800, ["b1", "s"])
  play_until(edit coming, 1800)
  expect coming.posts.of[..2] == [:register(0), :shelves]
}

test "a break that ends after closing goes by the last half hour" {
  var today = ben_due_back_at(clock.closing_time + 300, ["b".repeat(23) + "1", "s"])
  today.obey(:send(0, :register(0)))
  play_until(edit today, clock.closing_time + 300)
  expect today.posts.of[..2] == [:register(0), :shelves]
}

test "the rostered cashier gets the register when her break ends together with her cover's" {
  var today = day_of([], each(["1", "s"], ["s", "1"]))
  rostered = today.posts
  for _ in 0..2 {
    today.obey(:take_break(today.posts.holder(:register(0)) else panic("it's open")))
    today.obey(:toggle_register(0)) catch :nobody_free {}
  }

  play_until(edit today, break_length)
  expect today.posts.of == rostered.of
}

test "a worker goes back to the self-checkouts beside the rostered attendant" {
  var today = day_of([], ["h", "s"])
  today.obey(:send(1, :kiosks))
  today.obey(:take_break(1))
  play_until(edit today, break_length)
  expect today.posts.of[..2] == [:kiosks, :kiosks]
}

test "a break that's ordered lasts 15 minutes, unless the worker is given another post" {
  var today = day_of([], ["1", "2", "3h"])
  play_until(edit today, 1000)
  for id in 0..3 { today.obey(:take_break(id)) }
  today.obey(:send(1, :shelves))
  play_until(edit today, 1899)
  expect today.posts.of[..3] == [:rest, :shelves, :kiosks]
  today.step()
  expect today.posts.of[..3] == [:register(0), :shelves, :kiosks]
}

test "the roster makes no move at closing time" {
  var today = day_of([ready_at(clock.closing_time + 60, 10)], ["s".repeat(23) + "1"])
  play_until(edit today, clock.closing_time - 60)
  today.obey(:send(0, :register(1)))
  play_until(edit today, clock.closing_time + 61)
  expect where_is(today, 10) == "register 2"
}

test "an order stands until the roster next moves that worker" {
  var today = day_of([], ["112"])
  today.obey(:send(0, :kiosks))
  play_until(edit today, 3599)
  expect today.posts.of[0] == :kiosks
  play_until(edit today, 3600)
  expect today.posts.of[0] == :register(1)
}

pub fn longest_call_of(played: Day) -> (Kiosk, Int)? { played.longest_call() }

// The ids of the shoppers whose checkouts are stalled.
fn Day.stalled(self) -> List<Int> {
  @crowd.inside
    .filter(customer => customer.visit.place is :paying(checkout) and checkout.stall is not none)
    .map(customer => customer.id)
}

// Gives both days the same order now and then, and plays a second of each.
fn step_together(edit real: Day, edit twin: Day, edit rng: random.Rng) {
  if meddle(edit real, edit rng, one_in: 300) is some(order) {
    obey_unless_refused(edit twin, order)
  }

  real.step()
  twin.step()
}

fn expect_alike(real: Day, twin: Day) {
  expect real.crowd.inside == twin.crowd.inside
  expect real.workers == twin.workers and real.shelves == twin.shelves
}

fn lengthened(delay: Delay?) -> Delay? {
  delay.map(known => Delay { ..known, seconds: known.seconds + clock.hour })
}

// In the twin, every stall would last an hour longer. It starts afresh from the real day whenever a
// stall ends there, so that every stall of the day is compared from its first second to its last.
test "how long a stall will last changes nothing until it ends" {
  set_time_limit(120s)
  seed = u8(each(0..6) * 23)
  var real = Day.new(stream_from(seed), plan_from(seed)), rng = random.stream(seed, 200)
  var unlucky = stream_from(seed)
  for edit shopper in unlucky {
    luck = shopper.luck
    shopper.luck = Luck(lengthened(luck.at(:register(0))), lengthened(luck.at(:kiosk(0))))
  }

  var twin = Day { ..real, stream: Frozen.of(unlucky) }, stalls_ended = 0
  while real.are_doors_open() {
    were_stalled = real.stalled()
    step_together(edit real, edit twin, edit rng)
    if were_stalled.any(id => twin.stalled().has(id) and not real.stalled().has(id)) {
      twin = Day { ..real, stream: twin.stream }
      stalls_ended += 1
    }

    expect_alike(real, twin)
  }

  expect stalls_ended >= 20
}

// The same day from here on, but with no more delays and nobody else to come.
fn Day.with_nothing_to_come(self) -> Day {
  var known = copy @stream[..@crowd.entered]
  stalled = @stalled()
  for id in 0..known.size {
    if not stalled.has(id) { known[id].luck = Luck() }
  }

  Day { ..self, stream: Frozen.of(known) }
}

test "no stall and no arrival changes anything before it comes" {
  set_time_limit(120s)
  seed = u8(each(0..4) * 31)
  var real = Day.new(stream_from(seed), plan_from(seed)), rng = random.stream(seed, 200)
  var twin = real.with_nothing_to_come(), stalls_begun = 0
  while real.are_doors_open() {
    were_stalled = real.stalled()
    step_together(edit real, edit twin, edit rng)
    has_stalled = real.stalled().any(id => not were_stalled.has(id))
    if has_stalled { stalls_begun += 1 }
    if has_stalled or real.crowd.entered > twin.crowd.entered { twin = real.with_nothing_to_come() }
    expect_alike(real, twin)
  }

  expect stalls_begun >= 20
}

// A plain version of `sights`, which takes one line at a time.
fn Day.plain_sights(self, viewer: Visit) -> List<Sight> {
  var stations = Map<Line, List<Station>>()
  for number in 0..4 {
    if not @posts.of.has(:register(number)) { continue }
    is_own_lane = not @layout.is_merged or number + @layout.express_lanes >= 4
    line: Line = if is_own_lane { :lane(number) } else { :merged }
    stations.get_or_insert(line, []).push(:register(number))
  }

  for number in 0..@layout.kiosks { stations.get_or_insert(:kiosks, []).push(:kiosk(number)) }
  stations.map((line, reached) => {
    var sight = Sight { line, checkouts: reached.size }
    if line is :lane(number) and number + @layout.express_lanes >= 4 {
      sight.item_limit = @layout.express_limit
    }

    for visit in @crowd.inside.map(customer => customer.visit) {
      if visit.place is :queued(joined, ticket) and joined == line {
        is_ahead = if viewer.place is :queued(own, turn) {
          own != line or ticket < turn
        } else {
          true
        }

        if is_ahead { sight.baskets.push(visit.items) }
      } else if visit.place is :paying(checkout) and reached.has(checkout.station) {
        sight.baskets.push(max(visit.items - checkout.effort / 10, 0))
        sight.stalled_for += @now - (checkout.stall?.since else @now)
      }
    }

    sight
  })
}

test "a shopper sees the baskets ahead in each open line, and how long it has stood still" {
  set_time_limit(120s)
  seed = u8(each(0..6) * 37)
  var today = Day.new(stream_from(seed), plan_from(seed)), rng = random.stream(seed, 200)
  while not today.is_over() {
    today.advance(rng.between(1, 60))
    _ = meddle(edit today, edit rng, one_in: 5)
    for customer in today.crowd.inside {
      expect today.sights(customer.visit.place) == today.plain_sights(customer.visit)
    }
  }
}
