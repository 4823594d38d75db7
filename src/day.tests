import random
import ./random_days { meddle, obey_unless_refused, plan_from, stream_from }

pub fn longest_call_of(played: Day) -> (Kiosk, Int)? { played.longest_call() }

// The ids of the shoppers whose checkouts are stalled.
fn Day.stalled(self) -> List<Int> {
  @crowd.inside
    .filter(customer => customer.visit.place is :paying(checkout) and checkout.stall is not none)
    .map(customer => customer.id)
}

// Gives both days the same order now and then, and plays a second of each.
fn step_together(edit real: Day, edit twin: Day, edit rng: random.Rng) {
  if meddle(edit real, edit rng, one_in: 300) is some(order) {
    obey_unless_refused(edit twin, order)
  }

  real.step()
  twin.step()
}

fn expect_alike(real: Day, twin: Day) {
  expect real.crowd.inside == twin.crowd.inside
  expect real.workers == twin.workers and real.shelves == twin.shelves
}

fn lengthened(delay: Delay?) -> Delay? {
  delay.map(known => Delay { ..known, seconds: known.seconds + clock.hour })
}

// In the twin, every stall would last an hour longer. It starts afresh from the real day whenever a
// stall ends there, so that every stall of the day is compared from its first second to its last.
test "how long a stall will last changes nothing until it ends" {
  set_time_limit(120s)
  seed = u8(each(0..6) * 23)
  var real = Day.new(stream_from(seed), plan_from(seed)), rng = random.stream(seed, 200)
  var unlucky = stream_from(seed)
  for edit shopper in unlucky {
    luck = shopper.luck
    shopper.luck = Luck(lengthened(luck.at(:register(0))), lengthened(luck.at(:kiosk(0))))
  }

  var twin = Day { ..real, stream: Frozen.of(unlucky) }, stalls_ended = 0
  while real.are_doors_open() {
    were_stalled = real.stalled()
    step_together(edit real, edit twin, edit rng)
    if were_stalled.any(id => twin.stalled().has(id) and not real.stalled().has(id)) {
      twin = Day { ..real, stream: twin.stream }
      stalls_ended += 1
    }

    expect_alike(real, twin)
  }

  expect stalls_ended >= 20
}

// The same day from here on, but with no more delays and nobody else to come.
fn Day.with_nothing_to_come(self) -> Day {
  var known = copy @stream[..@crowd.entered]
  stalled = @stalled()
  for id in 0..known.size {
    if not stalled.has(id) { known[id].luck = Luck() }
  }

  Day { ..self, stream: Frozen.of(known) }
}

test "no stall and no arrival changes anything before it comes" {
  set_time_limit(120s)
  seed = u8(each(0..4) * 31)
  var real = Day.new(stream_from(seed), plan_from(seed)), rng = random.stream(seed, 200)
  var twin = real.with_nothing_to_come(), stalls_begun = 0
  while real.are_doors_open() {
    were_stalled = real.stalled()
    step_together(edit real, edit twin, edit rng)
    has_stalled = real.stalled().any(id => not were_stalled.has(id))
    if has_stalled { stalls_begun += 1 }
    if has_stalled or real.crowd.entered > twin.crowd.entered { twin = real.with_nothing_to_come() }
    expect_alike(real, twin)
  }

  expect stalls_begun >= 20
}

// A plain version of `sights`, which takes one line at a time.
fn Day.plain_sights(self, viewer: Visit) -> List<Sight> {
  var stations = Map<Line, List<Station>>()
  for number in 0..4 {
    if not @posts.of.has(:register(number)) { continue }
    is_own_lane = not @layout.is_merged or number + @layout.express_lanes >= 4
    line: Line = if is_own_lane { :lane(number) } else { :merged }
    stations.get_or_insert(line, []).push(:register(number))
  }

  for number in 0..@layout.kiosks { stations.get_or_insert(:kiosks, []).push(:kiosk(number)) }
  stations.map((line, reached) => {
    var sight = Sight { line, checkouts: reached.size }
    if line is :lane(number) and number + @layout.express_lanes >= 4 {
      sight.item_limit = @layout.express_limit
    }

    for visit in @crowd.inside.map(customer => customer.visit) {
      if visit.place is :queued(joined, ticket) and joined == line {
        is_ahead = if viewer.place is :queued(own, turn) {
          own != line or ticket < turn
        } else {
          true
        }

        if is_ahead { sight.baskets.push(visit.items) }
      } else if visit.place is :paying(checkout) and reached.has(checkout.station) {
        sight.baskets.push(max(visit.items - checkout.effort / 10, 0))
        sight.stalled_for += @now - (checkout.stall?.since else @now)
      }
    }

    sight
  })
}

test "a shopper sees the baskets ahead in each open line, and how long it has stood still" {
  set_time_limit(120s)
  seed = u8(each(0..6) * 37)
  var today = Day.new(stream_from(seed), plan_from(seed)), rng = random.stream(seed, 200)
  while not today.is_over() {
    today.advance(rng.between(1, 60))
    _ = meddle(edit today, edit rng, one_in: 5)
    for customer in today.crowd.inside {
      expect today.sights(customer.visit.place) == today.plain_sights(customer.visit)
    }
  }
}
