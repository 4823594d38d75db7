// Shoppers go by what they can see. Days are played beside twins that differ only in what's to
// come.
import random
import ./choice { Sight }
import ./clock
import ./crowd { Visit }
import ./day { Day }
import ./layout { Line, Station }
import ./random_days { meddle, obey_unless_refused, plan_from, stream_from }
import ./shoppers { Delay, Luck, Shopper }

// The ids of the shoppers whose checkouts are stalled.
fn stalled(played: Day) -> List<Int> {
  played.crowd.inside
    .filter(customer => customer.visit.place is :paying(checkout) and checkout.stall is not none)
    .map(customer => customer.id)
}

// Gives both days the same order now and then, and plays a second of each.
fn step_together(edit real: Day, edit twin: Day, edit rng: random.Rng) {
  if meddle(edit real, edit rng, one_in: 300) is some(order) {
    obey_unless_refused(edit twin, order)
  }

  real.advance(1)
  twin.advance(1)
}

fn expect_alike(real: Day, twin: Day) {
  expect real.crowd.inside == twin.crowd.inside
  expect real.workers == twin.workers and real.shelves == twin.shelves
}

fn lengthened(delay: Delay?) -> Delay? {
  delay.map(known => Delay { ..known, seconds: known.seconds + clock.hour })
}

// In the twin, every stall would last an hour longer. It starts afresh from the real day whenever a
// stall ends there, so that every stall of the day is compared from its first second to its last.
test "how long a stall will last changes nothing until it ends" {
  set_time_limit(120s)
  seed = u8(each(0..6) * 23)
  var real = Day.new(stream_from(seed), plan_from(seed)), rng = random.stream(seed, 200)
  var unlucky = stream_from(seed)
  for edit shopper in unlucky {
    luck = shopper.luck
    shopper.luck = Luck(lengthened(luck.at(:register(0))), lengthened(luck.at(:kiosk(0))))
  }

  unlucky_stream = Frozen.of(unlucky)
  var twin = day.with_stream(real, unlucky_stream), stalls_ended = 0
  while real.are_doors_open() {
    were_stalled = stalled(real)
    step_together(edit real, edit twin, edit rng)
    if were_stalled.any(id => stalled(twin).has(id) and not stalled(real).has(id)) {
      twin = day.with_stream(real, unlucky_stream)
      stalls_ended += 1
    }

    expect_alike(real, twin)
  }

  expect stalls_ended >= 20
}

// The same day from here on, but with no more delays and nobody else to come. `all` is its
// shoppers.
fn with_nothing_to_come(real: Day, all: [Shopper]) -> Day {
  var known = copy all[..real.crowd.entered]
  held_up = stalled(real)
  for id in 0..known.size {
    if not held_up.has(id) { known[id].luck = Luck() }
  }

  day.with_stream(real, Frozen.of(known))
}

test "no stall and no arrival changes anything before it comes" {
  set_time_limit(120s)
  seed = u8(each(0..4) * 31)
  all = stream_from(seed)
  var real = Day.new(all, plan_from(seed)), rng = random.stream(seed, 200)
  var twin = with_nothing_to_come(real, all), stalls_begun = 0
  while real.are_doors_open() {
    were_stalled = stalled(real)
    step_together(edit real, edit twin, edit rng)
    has_stalled = stalled(real).any(id => not were_stalled.has(id))
    if has_stalled { stalls_begun += 1 }
    if has_stalled or real.crowd.entered > twin.crowd.entered {
      twin = with_nothing_to_come(real, all)
    }

    expect_alike(real, twin)
  }

  expect stalls_begun >= 20
}

test "until a delay begins, the day is the same as one in which it never comes" {
  set_time_limit(120s)
  seed = u8(each(0..12))
  all = stream_from(seed)

  // From the middle of the day on, the shoppers in the other stream have no delays at all.
  spared = all.size / 2
  var lucky = copy all
  for edit shopper in lucky[spared..] { shopper.luck = Luck() }
  var real = Day.new(all, plan_from(seed)), other = Day.new(lucky, plan_from(seed))
  while not stalled(real).any(id => id >= spared) {
    expect real.crowd.inside == other.crowd.inside and not real.is_over()
    real.advance(1)
    other.advance(1)
  }
}

// A plain version of `Day.sights`, which takes one line at a time.
fn plain_sights(played: Day, viewer: Visit) -> List<Sight> {
  var stations = Map<Line, List<Station>>()
  for number in 0..4 {
    if not played.posts.of.has(:register(number)) { continue }
    is_own_lane = not played.layout.is_merged or number + played.layout.express_lanes >= 4
    line: Line = if is_own_lane { :lane(number) } else { :merged }
    stations.get_or_insert(line, []).push(:register(number))
  }

  for number in 0..played.layout.kiosks { stations.get_or_insert(:kiosks, []).push(:kiosk(number)) }
  stations.map((line, reached) => {
    var sight = Sight { line, checkouts: reached.size }
    if line is :lane(number) and number + played.layout.express_lanes >= 4 {
      sight.item_limit = played.layout.express_limit
    }

    for visit in played.crowd.inside.map(customer => customer.visit) {
      if visit.place is :queued(joined, ticket) and joined == line {
        is_ahead = if viewer.place is :queued(own, turn) {
          own != line or ticket < turn
        } else {
          true
        }

        if is_ahead { sight.baskets.push(visit.cart.items) }
      } else if visit.place is :paying(checkout) and reached.has(checkout.station) {
        sight.baskets.push(max(visit.cart.items - checkout.effort / 10, 0))
        sight.stalled_for += played.now - (checkout.stall?.since else played.now)
      }
    }

    sight
  })
}

test "a shopper sees the baskets ahead in each open line, and how long it has stood still" {
  set_time_limit(120s)
  seed = u8(each(0..6) * 37)
  var today = Day.new(stream_from(seed), plan_from(seed)), rng = random.stream(seed, 200)
  while not today.is_over() {
    today.advance(rng.between(1, 60))
    _ = meddle(edit today, edit rng, one_in: 5)
    for customer in today.crowd.inside {
      expect day.sights_of(today, customer.visit) == plain_sights(today, customer.visit)
    }
  }
}
