import random
import ./money { Accounts, Prices }
import ./random_days { meddle, obey_unless_refused, plan_from, stream_from }
import ./report { Report }
import ./sample {
  day_of, exits, needing_help, one_register, pantry, play_to_end, play_until, ready_at, usual_day,
  wall_time, where_is, with_patience,
}

test "a shopper who finds nothing leaves without lining up" {
  var today = day_of([ready_at(10_000, 600), ready_at(10_001, 5)], one_register)
  play_until(edit today, 10_002)
  expect where_is(today, 0) == "found_nothing"
}

test "a cart holds what was found in each aisle, and not what was wanted" {
  shopper = Shopper { ..ready_at(5000, 210), wants: [3, 200, 0, 2, 0, 5] }
  var today = day_of([shopper], one_register)
  play_to_end(edit today)
  expect today.crowd.departed[0].visit.cart == [3, 180, 0, 2, 0, 5]
    and where_is(today, 190) == "served"
}

test "an attendant helps one self-checkout at a time, and the longest call first" {
  all = [(1000, 2), (1001, 6), (1002, 4)].map(
    ((time, items)) => needing_help(ready_at(time, items), 30)
  )
  var today = day_of(all, ["h"], Layout {})
  play_until(edit today, 2000)
  expect exits(today) == [(2, 0, 1109), (4, 23, 1144), (6, 49, 1179)]
}

test "two attendants never help the same self-checkout" {
  var today = day_of([needing_help(ready_at(1000, 2), 30)], ["h", "h"], Layout {})
  play_until(edit today, 1010)
  expect today.workers[0].job == :helping(0) and today.workers[1].job == :attending
}

test "with no attendant, one restocker comes after a minute, and then goes back" {
  var today = day_of([needing_help(ready_at(1000, 2), 30)], ["s", "s"], Layout {})
  play_until(edit today, 1065)
  expect today.workers[1].job.post() == :shelves
  play_until(edit today, 1100)
  expect today.workers[0].job.post() == :shelves and today.workers[1].job == :helping(0)
  play_until(edit today, 2000)
  expect exits(today) == [(2, 90, 1199)] and today.workers[1].job.post() == :shelves
}

test "a restocker who has come to help stays until every self-checkout is quiet" {
  all = [needing_help(ready_at(1000, 2), 30), needing_help(ready_at(1100, 4), 30)]
  var today = day_of(all, ["s"], Layout {})
  play_until(edit today, 1130)
  expect today.workers[0].job == :helping(1)
}

test "no restocker leaves the aisles while there's an attendant, however busy" {
  all = [needing_help(ready_at(1000, 2), 200), needing_help(ready_at(1001, 4), 30)]
  var today = day_of(all, ["h", "s"], Layout {})
  play_until(edit today, 1200)
  expect today.longest_call() == (1, 1011) and today.workers[1].job.post() == :shelves
}

test "nobody leaves a register or a break to help, and a shopper whom nobody helps gives up" {
  shopper = with_patience(needing_help(ready_at(1000, 2), 30), 200)
  var today = day_of([ready_at(999, 40), shopper], ["1", "b"], Layout {})
  play_until(edit today, 2000)
  expect where_is(today, 2) == "gave_up" and exits(today) == [(40, 0, 1134), (2, 200, 1206)]
}

test "a restocker shelves a case every two minutes, and never overfills a shelf" {
  var today = day_of([ready_at(2000, 90)], ["1", "s", "s"])
  play_until(edit today, 2120)
  expect pantry(today).stock == 510
  play_until(edit today, 2121)
  expect pantry(today).stock == 546
  play_until(edit today, 3000)
  expect pantry(today).stock == 582
}

test "the emptiest shelf is restocked first" {
  shopper = Shopper { ..ready_at(1000, 30), arrival: 0, wants: [0, 40, 50, 0, 0, 0] }
  var today = day_of([shopper], ["1", "bs"])
  play_until(edit today, 1900)
  expect today.stocker_of(:bakery) == 1
}

test "a large shelf can be the emptiest, though a small one has fewer items" {
  shopper = Shopper { ..ready_at(1000, 30), arrival: 0, wants: [0, 40, 200, 0, 0, 0] }
  var today = day_of([shopper], ["1", "bbbs"])
  play_until(edit today, 5450)
  expect today.shelves[Int(Aisle.bakery)].stock < pantry(today).stock
  expect today.stocker_of(:pantry) == 1
}

test "an empty shelf is restocked before one that's nearly empty" {
  shopper = Shopper { ..ready_at(1000, 30), arrival: 0, wants: [713, 180, 0, 0, 0, 0] }
  var today = day_of([shopper], ["1", "bbbbbbbbs"])
  play_until(edit today, 4 * clock.hour + 60)
  expect today.shelves[..2].map(shelf => shelf.stock) == [7, 0]
  expect today.stocker_of(:bakery) == 1
}

test "a shelf's time empty runs from its last item until closing, if nobody restocks it" {
  var today = day_of([ready_at(10_000, 610), ready_at(clock.closing_time + 60, 5)], one_register)
  play_to_end(edit today)
  expect pantry(today).first_empty == 10_000 and pantry(today).missed == 15
  expect pantry(today).seconds_empty == clock.closing_time - 10_000
}

test "a tired cashier takes a third longer, unless they've had a break" {
  late = 4 * clock.hour
  var unrested = day_of([ready_at(late, 10)], one_register)
  var rested = day_of([ready_at(late, 10)], ["1111b1"])
  play_until(edit unrested, late + 100)
  play_until(edit rested, late + 100)
  expect exits(unrested) == [(10, 0, late + 80)] and exits(rested) == [(10, 0, late + 60)]
}

// The seconds from a shopper making room for a case, at this time, to that case arriving.
fn restocking_time(time: Int, restocker: Str) -> Int {
  var today = day_of([ready_at(time, 40)], [restocker])
  play_until(edit today, time + 1)
  while pantry(today).stock == 560 and not today.is_over() { today.step() }
  today.now - 1 - time
}

test "a tired restocker takes a third longer, unless they've had a break" {
  expect restocking_time(3 * clock.hour, "s") == 120
  expect restocking_time(4 * clock.hour, "s") == 160
  expect restocking_time(4 * clock.hour, "ssssbs") == 120
}

test "3½ hours of any work tire a worker, and a minute's break makes up for ten" {
  var today = day_of([], ["1111111b", "s", "h", "2s2h3s4", "b"])
  play_until(edit today, 210 * clock.minute - 1)
  expect not today.workers.any(member => member.is_tired())
  today.step()
  expect today.workers.map(member => member.is_tired()) == [true, true, true, true, false, false]
  while today.workers[0].job is not :resting { today.step() }
  worked = today.workers[0].fatigue
  today.advance(clock.minute)
  expect worked - today.workers[0].fatigue == 10 * clock.minute
}

test "the walk to the break room counts as work" {
  var today = usual_day()
  play_until(edit today, wall_time(10, 0))
  expect today.workers[2].fatigue == 7200
  today.obey(:take_break(2))
  today.advance(20)
  expect today.workers[2].job is :walking(:rest, _) and today.workers[2].fatigue == 7220
}

test "opening a register pulls the freshest restocker, and then the attendant" {
  var today = day_of([], ["1", "s", "bs", "h", "b"])
  play_until(edit today, 2000)
  today.obey(:toggle_register(1))
  expect today.posts.of == [:register(0), :shelves, :register(1), :kiosks, :rest, :off]
  today.obey(:toggle_register(2))
  today.obey(:toggle_register(3))
  expect today.posts.of == [:register(0), :register(2), :register(1), :register(3), :rest, :off]
  today.obey(:toggle_register(0))
  expect today.posts.of[0] == :shelves and today.orders_given == 4
}

test "nobody is pulled from a register or a break, or given a second break at once" {
  var today = day_of([], ["1", "b"])
  expect today.obey(:toggle_register(1)) fails :nobody_free
  expect today.obey(:take_break(1)) fails :already_resting
  expect today.orders_given == 0
}

test "a worker who's pulled from restocking leaves their case unshelved" {
  var today = day_of([ready_at(2000, 90)], ["1", "s"])
  play_until(edit today, 2100)
  today.obey(:toggle_register(1))
  play_until(edit today, 3000)
  expect pantry(today).stock == 510 and today.workers[1].job == :checking(1)
}

test "after a break, a cashier takes their register back from whoever covered it" {
  var today = day_of([], ["1", "s"])
  today.obey(:take_break(0))
  today.obey(:toggle_register(0))
  play_until(edit today, break_length - 1)
  expect today.workers[0].job == :resting and today.workers[1].job == :checking(0)
  play_until(edit today, break_length + 30)
  expect today.workers[0].job == :checking(0) and today.workers[1].job.post() == :shelves
}

test "Dev, back from a break, leaves register 1 to Ana, whom the roster has put there since" {
  var today = usual_day()
  play_until(edit today, wall_time(12, 1))
  today.obey(:toggle_register(0))
  expect today.posts.holder(:register(0)) == 3
  play_until(edit today, wall_time(12, 20))
  today.obey(:take_break(3))
  play_until(edit today, wall_time(12, 30))
  while today.now < wall_time(17, 0) {
    expect today.posts.holder(:register(0)) == 0
    if today.now == wall_time(12, 35) - 1 { expect today.posts.of[3] == :rest }
    if today.now == wall_time(12, 35) { expect today.posts.of[3] == :shelves }
    today.step()
  }

  play_to_end(edit today)
  expect today.crowd.tally().served == 996 and today.crowd.tally().gone_without_buying == 134
}

test "Ana, back from a break, takes register 1 from Cleo, who covered it" {
  var today = usual_day()
  play_until(edit today, wall_time(10, 0))
  today.obey(:take_break(0))
  today.obey(:toggle_register(0))
  play_until(edit today, wall_time(10, 15) - 1)
  expect today.posts.of[..3] == [:rest, :register(1), :register(0)]
  today.step()
  expect today.posts.of[..3] == [:register(0), :register(1), :shelves]
}

// Ana is given a break at this time, and Cleo covers. Ana's rostered break is from 12:00 to 12:30.
fn covered_from(time: Int) -> Day {
  var today = usual_day()
  play_until(edit today, time)
  today.obey(:take_break(0))
  today.obey(:toggle_register(0))
  today
}

test "Cleo keeps register 1 when Ana's break runs straight into her rostered one" {
  var today = covered_from(wall_time(11, 45))
  while today.now < wall_time(12, 30) {
    expect today.posts.of[0] == :rest and today.posts.of[2] == :register(0)
    today.step()
  }

  expect today.posts.holder(:register(0)) == 0
  play_to_end(edit today)
  expect today.crowd.tally().gone_without_buying == 127
  expect Accounts.of(Report.of(today), Prices {}).result == 14_631.80
}

test "Ana takes register 1 back if her break ends even a second before her rostered one" {
  var today = covered_from(wall_time(11, 45) - each(1, 60))
  play_until(edit today, wall_time(12, 0) - 1)
  expect today.posts.of[..3] == [:register(0), :register(1), :shelves]
  play_to_end(edit today)
  expect today.crowd.tally().gone_without_buying == 150
}

// Ben is sent to register 1 and at once given a break, which ends at this time. A late shopper
// keeps the day going after closing.
fn ben_due_back_at(time: Int, rows: [Str]) -> Day {
  var today = day_of([ready_at(clock.closing_time + 600, 50)], rows)
  play_until(edit today, time - break_length)
  today.obey(:send(1, :register(0)))
  today.obey(:take_break(1))
  today
}

test "a rostered cashier who's still walking to the register holds it" {
  var today = ben_due_back_at(1810, ["b1", "s"])
  play_until(edit today, 1810)
  expect today.workers[0].job is :walking(:register(0), _)
  expect today.posts.of[..2] == [:register(0), :shelves]
}

test "a worker gets their register back if the rostered cashier doesn't have it" {
  var today = ben_due_back_at(1000, ["1", "s", "s"])
  today.obey(:send(0, :kiosks))
  if each(false, true) { today.obey(:send(2, :register(0))) }
  play_until(edit today, 1000)
  expect today.posts.of[..3] == [:kiosks, :register(0), :shelves]
}

test "a break that ends on the half hour goes by the half hour that begins" {
  var leaving = ben_due_back_at(1800, ["1b", "s"])
  leaving.obey(:send(0, :register(0)))
  play_until(edit leaving, 1800)
  expect leaving.posts.of[..2] == [:rest, :register(0)]

  var coming = ben_due_back_at(1800, ["b1", "s"])
  play_until(edit coming, 1800)
  expect coming.posts.of[..2] == [:register(0), :shelves]
}

test "a break that ends after closing goes by the last half hour" {
  var today = ben_due_back_at(clock.closing_time + 300, ["b".repeat(23) + "1", "s"])
  today.obey(:send(0, :register(0)))
  play_until(edit today, clock.closing_time + 300)
  expect today.posts.of[..2] == [:register(0), :shelves]
}

test "the rostered cashier gets the register when her break ends together with her cover's" {
  var today = day_of([], each(["1", "s"], ["s", "1"]))
  rostered = today.posts
  for _ in 0..2 {
    today.obey(:take_break(today.posts.holder(:register(0)) else panic("it's open")))
    today.obey(:toggle_register(0)) catch :nobody_free {}
  }

  play_until(edit today, break_length)
  expect today.posts.of == rostered.of
}

test "a worker goes back to the self-checkouts beside the rostered attendant" {
  var today = day_of([], ["h", "s"])
  today.obey(:send(1, :kiosks))
  today.obey(:take_break(1))
  play_until(edit today, break_length)
  expect today.posts.of[..2] == [:kiosks, :kiosks]
}

test "a break that's ordered lasts 15 minutes, unless the worker is given another post" {
  var today = day_of([], ["1", "2", "3h"])
  play_until(edit today, 1000)
  for id in 0..3 { today.obey(:take_break(id)) }
  today.obey(:send(1, :shelves))
  play_until(edit today, 1899)
  expect today.posts.of[..3] == [:rest, :shelves, :kiosks]
  today.step()
  expect today.posts.of[..3] == [:register(0), :shelves, :kiosks]
}

test "the roster makes no move at closing time" {
  var today = day_of([ready_at(clock.closing_time + 60, 10)], ["s".repeat(23) + "1"])
  play_until(edit today, clock.closing_time - 60)
  today.obey(:send(0, :register(1)))
  play_until(edit today, clock.closing_time + 61)
  expect where_is(today, 10) == "register 2"
}

test "an order stands until the roster next moves that worker" {
  var today = day_of([], ["112"])
  today.obey(:send(0, :kiosks))
  play_until(edit today, 3599)
  expect today.posts.of[0] == :kiosks
  play_until(edit today, 3600)
  expect today.posts.of[0] == :register(1)
}

test "a shelf that's emptied after closing is left empty" {
  var today = day_of([ready_at(clock.closing_time + 10, 600)], ["1", "s"])
  play_to_end(edit today)
  expect today.is_over() and pantry(today).stock == 0
}

// The ids of the shoppers whose checkouts are stalled.
fn Day.stalled(self) -> List<Int> {
  @crowd.inside
    .filter(customer => customer.visit.place is :paying(checkout) and checkout.stall is not none)
    .map(customer => customer.id)
}

// Gives both days the same order now and then, and plays a second of each.
fn step_together(edit real: Day, edit twin: Day, edit rng: random.Rng) {
  if meddle(edit real, edit rng, one_in: 300) is some(order) {
    obey_unless_refused(edit twin, order)
  }

  real.step()
  twin.step()
}

fn expect_alike(real: Day, twin: Day) {
  expect real.crowd.inside == twin.crowd.inside
  expect real.workers == twin.workers and real.shelves == twin.shelves
}

fn lengthened(delay: Delay?) -> Delay? {
  delay.map(known => Delay { ..known, seconds: known.seconds + clock.hour })
}

// In the twin, every stall would last an hour longer. It starts afresh from the real day whenever a
// stall ends there, so that every stall of the day is compared from its first second to its last.
test "how long a stall will last changes nothing until it ends" {
  set_time_limit(120s)
  seed = u8(each(0..6) * 23)
  var real = Day.new(stream_from(seed), plan_from(seed)), rng = random.stream(seed, 200)
  var unlucky = stream_from(seed)
  for edit shopper in unlucky {
    luck = shopper.luck
    shopper.luck = Luck(lengthened(luck.at(:register(0))), lengthened(luck.at(:kiosk(0))))
  }

  var twin = Day { ..real, stream: Frozen.of(unlucky) }, stalls_ended = 0
  while real.are_doors_open() {
    were_stalled = real.stalled()
    step_together(edit real, edit twin, edit rng)
    if were_stalled.any(id => twin.stalled().has(id) and not real.stalled().has(id)) {
      twin = Day { ..real, stream: twin.stream }
      stalls_ended += 1
    }

    expect_alike(real, twin)
  }

  expect stalls_ended >= 20
}

// The same day from here on, but with no more delays and nobody else to come.
fn Day.with_nothing_to_come(self) -> Day {
  var known = copy @stream[..@crowd.entered]
  stalled = @stalled()
  for id in 0..known.size {
    if not stalled.has(id) { known[id].luck = Luck() }
  }

  Day { ..self, stream: Frozen.of(known) }
}

test "no stall and no arrival changes anything before it comes" {
  set_time_limit(120s)
  seed = u8(each(0..4) * 31)
  var real = Day.new(stream_from(seed), plan_from(seed)), rng = random.stream(seed, 200)
  var twin = real.with_nothing_to_come(), stalls_begun = 0
  while real.are_doors_open() {
    were_stalled = real.stalled()
    step_together(edit real, edit twin, edit rng)
    has_stalled = real.stalled().any(id => not were_stalled.has(id))
    if has_stalled { stalls_begun += 1 }
    if has_stalled or real.crowd.entered > twin.crowd.entered { twin = real.with_nothing_to_come() }
    expect_alike(real, twin)
  }

  expect stalls_begun >= 20
}

// A plain version of `sights`, which takes one line at a time.
fn Day.plain_sights(self, viewer: Visit) -> List<Sight> {
  var stations = Map<Line, List<Station>>()
  for number in 0..4 {
    if not @posts.of.has(:register(number)) { continue }
    is_own_lane = not @layout.is_merged or number + @layout.express_lanes >= 4
    line: Line = if is_own_lane { :lane(number) } else { :merged }
    stations.get_or_insert(line, []).push(:register(number))
  }

  for number in 0..@layout.kiosks { stations.get_or_insert(:kiosks, []).push(:kiosk(number)) }
  stations.map((line, reached) => {
    var sight = Sight { line, checkouts: reached.size }
    if line is :lane(number) and number + @layout.express_lanes >= 4 {
      sight.item_limit = @layout.express_limit
    }

    for visit in @crowd.inside.map(customer => customer.visit) {
      if visit.place is :queued(joined, ticket) and joined == line {
        is_ahead = if viewer.place is :queued(own, turn) {
          own != line or ticket < turn
        } else {
          true
        }

        if is_ahead { sight.baskets.push(visit.items) }
      } else if visit.place is :paying(checkout) and reached.has(checkout.station) {
        sight.baskets.push(max(visit.items - checkout.effort / 10, 0))
        sight.stalled_for += @now - (checkout.stall?.since else @now)
      }
    }

    sight
  })
}

test "a shopper sees the baskets ahead in each open line, and how long it has stood still" {
  set_time_limit(120s)
  seed = u8(each(0..6) * 37)
  var today = Day.new(stream_from(seed), plan_from(seed)), rng = random.stream(seed, 200)
  while not today.is_over() {
    today.advance(rng.between(1, 60))
    _ = meddle(edit today, edit rng, one_in: 5)
    for customer in today.crowd.inside {
      expect today.sights(customer.visit.place) == today.plain_sights(customer.visit)
    }
  }
}
