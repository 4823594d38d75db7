// Generated shoppers, plans and orders, for the tests that play whole days.
import random
import ./day { Day, Order }
import ./forecast { Demand, Forecast }
import ./layout { Layout }
import ./plan { Plan }
import ./posts { Post }
import ./shoppers { Shopper }

// A day with rushes and lulls, and baskets of many sizes.
pub fn stream_from(seed: u8) -> List<Shopper> {
  var rng = random.new(seed), expected = Forecast.weekday()
  for edit demand in expected.hours {
    demand = Demand { customers: rng.below(200), basket: rng.between(1, 25) }
  }

  shoppers.stream(expected, seed)
}

fn any_post(edit rng: random.Rng) -> Post {
  in_shop = plan.all_posts.filter(post => post is not :off)
  in_shop[rng.below(in_shop.size)]
}

fn any_layout(edit rng: random.Rng) -> Layout {
  Layout {
    is_merged: rng.below(2) == 0,
    express_lanes: rng.below(3),
    express_limit: rng.between(1, 30),
    kiosks: rng.below(4),
  }
}

pub fn plan_from(seed: u8) -> Plan {
  var rng = random.stream(seed, 100), made = Plan.usual()
  made.layout = any_layout(edit rng)
  for _ in 0..seed {
    made.roster[rng.below(plan.slot_count)].assign(rng.below(5), any_post(edit rng))
  }

  made
}

pub fn any_order(edit rng: random.Rng) -> Order {
  match rng.below(4) {
    0 => :toggle_register(rng.below(4))
    1 => :send(rng.below(5), any_post(edit rng))
    2 => :take_break(rng.below(5))
    else => :rearrange(any_layout(edit rng))
  }
}

// Plays a day with many orders, and calls `check` with the day before and after each order and each
// second.
pub fn watch_changes(seed: u8, check: fn(Day, Day)) {
  var rng = random.stream(seed, 200), today = Day.new(stream_from(seed), plan_from(seed))
  while not today.is_over() {
    before = copy today
    if rng.below(60) == 0 {
      today.obey(any_order(edit rng)) catch day.Refusal(_) {}
    } else {
      today.advance(1)
    }

    check(before, today)
  }
}
