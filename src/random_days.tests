// Generated shoppers, plans and orders, for the tests that play whole days.
import random
import ./day { Day, Order }
import ./forecast { Demand, Forecast }
import ./layout { Layout }
import ./plan { Plan }
import ./posts { Post, WorkerId }
import ./shoppers { Shopper }

// A day with rushes and lulls, and baskets of many sizes.
pub fn stream_from(seed: u8) -> List<Shopper> {
  var rng = random.new(seed), expected = Forecast.weekday()
  for edit demand in expected.hours {
    demand = Demand { customers: rng.below(200), basket: rng.between(1, 25) }
  }

  shoppers.stream(expected, seed)
}

// With `full_days`, Fay is off and the other five never are. recorded_days.tests has how days of
// both kinds end, so they must go on drawing the same random numbers.
pub type Staffing = full_days | shifts

fn any_worker(edit rng: random.Rng, staffing: Staffing) -> WorkerId {
  rng.below(if staffing is :shifts { 6 } else { 5 })
}

fn any_post(edit rng: random.Rng) -> Post {
  in_shop = plan.all_posts.filter(post => post is not :off)
  in_shop[rng.below(in_shop.size)]
}

fn any_layout(edit rng: random.Rng) -> Layout {
  Layout {
    is_merged: rng.below(2) == 0,
    express_lanes: rng.below(3),
    express_limit: rng.between(1, 30),
    kiosks: rng.below(4),
  }
}

pub fn plan_from(seed: u8, staffing: Staffing = :full_days) -> Plan {
  var rng = random.stream(seed, 100), made = Plan.usual()
  made.layout = any_layout(edit rng)
  for _ in 0..seed {
    made.roster[rng.below(plan.slot_count)].assign(
      any_worker(edit rng, staffing),
      any_post(edit rng),
    )
  }

  if staffing is :shifts {
    for _ in 0..20 {
      made.roster[rng.below(plan.slot_count)].assign(rng.below(6), :off)
    }
  }

  made
}

fn any_order(edit rng: random.Rng, staffing: Staffing) -> Order {
  // This is rare, or the shop would be empty by ten.
  if staffing is :shifts and rng.below(200) == 0 { return :send(rng.below(6), :off) }
  match rng.below(4) {
    0 => :toggle_register(rng.below(4))
    1 => :send(any_worker(edit rng, staffing), any_post(edit rng))
    2 => :take_break(any_worker(edit rng, staffing))
    else => :rearrange(any_layout(edit rng))
  }
}

pub fn obey_unless_refused(edit today: Day, order: Order) {
  today.obey(order) catch day.Refusal(_) {}
}

// Gives a random order at about one call in `one_in`. It returns that order, even if it was
// refused.
pub fn meddle(
  edit today: Day,
  edit rng: random.Rng,
  one_in: Int,
  staffing: Staffing = :full_days,
) -> Order? {
  if rng.below(one_in) != 0 { return none }
  order = any_order(edit rng, staffing)
  obey_unless_refused(edit today, order)
  order
}

// Plays a day with many orders, and calls `check` with the day before and after each order and each
// second.
pub fn watch_changes(seed: u8, staffing: Staffing, check: fn(Day, Day)) {
  watch_shoppers(stream_from(seed), seed, staffing, check)
}

// The same, for shoppers of the caller's own.
pub fn watch_shoppers(take all: List<Shopper>, seed: u8, staffing: Staffing, check: fn(Day, Day)) {
  var rng = random.stream(seed, 200), today = Day.new(all, plan_from(seed, staffing))
  while not today.is_over() {
    before = copy today
    if meddle(edit today, edit rng, one_in: 60, staffing: staffing) is none { today.advance(1) }
    check(before, today)
  }
}
