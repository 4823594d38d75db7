// What a day came to.
import ./clock
import ./crowd { Departure, Tally }
import ./day { Day }
import ./plan { Plan }
import ./posts { WorkerId, crew_size }
import ./shelves { Shelf, aisle_count }

const waits_listed = 6

// Anyone who was in at all is paid for three hours.
const least_paid_minutes = 180

// The waits and the losses of some shoppers. One who found nothing never waited, so they're left
// out of the mean, which is none if nobody else is left.
pub data Waits { mean: Int?, gave_up: Int }

pub data Report {
  plan: Plan,
  orders_given: Int,
  tally: Tally,
  found_nothing: Int,
  switches: Int,
  all_day: Waits,
  // By the hour in which shoppers left. The last hour includes those who left after closing.
  by_hour: List<Waits>,
  longest: List<Departure>,
  shelves: [Shelf; aisle_count],
  items_sold: Int,
  items_left_in_carts: Int,
  paid_minutes: [Size; crew_size],
}

pub fn Report.of(played: Day) -> Report {
  require played.is_over()

  spec left = played.crowd.departed
  claim result.tally.entered == played.crowd.entered and result.tally.inside == 0
  claim result.tally.served == left.count(gone => gone.outcome is :served)

  // The two reasons for going without buying add up to the figure above them.
  claim result.all_day.gave_up + result.found_nothing == result.tally.gone_without_buying

  claim sums_up(result.all_day, left)
  claim result.by_hour.size == clock.open_hours
  claim every hour, waits in result.by_hour {
    sums_up(waits, left.filter(gone => hour_of(gone) == hour))
  }

  claim result.switches == left.sum(gone => gone.visit.switches)
  claim result.shelves == played.shelves
  claim lists_longest(result.longest, left)

  // Nobody is on the list of longest waits twice.
  claim every id: Int { result.longest.count(gone => gone.id == id) <= 1 }

  // What each shopper had in hand was either sold or left in a cart.
  claim result.items_sold
    == left.filter(gone => gone.outcome is :served).sum(gone => gone.visit.cart.items)
  claim result.items_sold + result.items_left_in_carts == left.sum(gone => gone.visit.cart.items)

  // With those that were missed, that's just what they came for.
  claim result.items_sold + result.items_left_in_carts + result.shelves.sum(shelf => shelf.missed)
    == played.items_come_for()

  claim every id in 0..crew_size { result.paid_minutes[id] == paid_minutes(played, id) }

  // Nobody has spent a second in the shop that isn't paid.
  claim every id in 0..crew_size {
    60 * result.paid_minutes[id] >= played.workers[id].seconds_in_shop
  }

  departed = played.crowd.departed
  var paid: [Size; crew_size] = [0; crew_size]
  for id in 0..crew_size { paid[id] = paid_minutes(played, id) }
  Report {
    plan: played.plan,
    orders_given: played.orders_given,
    tally: played.crowd.tally(),
    found_nothing: departed.count(gone => gone.outcome is :found_nothing),
    switches: departed.sum(gone => gone.visit.switches),
    all_day: waits_of(departed),
    by_hour: List.filled_by(
      clock.open_hours,
      hour => waits_of(departed.filter(gone => hour_of(gone) == hour)),
    ),
    longest: longest_waits(departed),
    shelves: played.shelves,
    items_sold: departed.sum(gone => if gone.outcome is :served {
      gone.visit.cart.items
    } else {
      0
    }),
    items_left_in_carts: departed.sum(gone => if gone.outcome is :served {
      0
    } else {
      gone.visit.cart.items
    }),
    paid_minutes: paid,
  }
}

// Someone who's sent home in their first moment has still turned up.
fn paid_minutes(played: Day, id: WorkerId) -> Size {
  spec seconds = played.workers[id].seconds_in_shop
  claim if seconds == 0 and not played.is_sent_home(id) {
    result == 0
  } else if seconds <= 3 * 3600 {
    result == 3 * 60
  } else {
    60 * (result - 1) < seconds <= 60 * result
  }

  minutes = played.workers[id].seconds_in_shop.ceil_div(clock.minute)
  if minutes > 0 or played.is_sent_home(id) { max(minutes, least_paid_minutes) } else { 0 }
}

fn hour_of(gone: Departure) -> Int {
  claim if 0 <= gone.time < clock.closing_time {
    result * clock.hour <= gone.time < (result + 1) * clock.hour
  }

  claim if gone.time >= clock.closing_time { result == clock.open_hours - 1 }

  min(gone.time / clock.hour, clock.open_hours - 1)
}

// The mean is of those who were served or gave up, rounded down to a second.
spec fn sums_up(waits: Waits, departed: [Departure]) -> Bool {
  waiters = departed.filter(gone => gone.outcome is :served | :gave_up)
  total = waiters.sum(gone => gone.visit.waited)
  waits.gave_up == departed.count(gone => gone.outcome is :gave_up) and match waits.mean {
    some(mean) => mean * waiters.size <= total < (mean + 1) * waiters.size
    none => waiters.is_empty()
  }
}

fn waits_of(departed: [Departure]) -> Waits {
  claim sums_up(result, departed)

  with_baskets = departed.filter(gone => gone.outcome is not :found_nothing)
  total = with_baskets.sum(gone => gone.visit.waited)
  Waits {
    mean: if with_baskets.is_empty() { none } else { total / with_baskets.size },
    gave_up: departed.count(gone => gone.outcome is :gave_up),
  }
}

// The longest waits, longest first, whether they ended at a checkout or with an abandoned cart.
spec fn lists_longest(listed: [Departure], departed: [Departure]) -> Bool {
  listed.size == min(waits_listed, departed.count(gone => gone.visit.waited > 0))
    and (every entry in listed { departed.has(entry) and entry.visit.waited > 0 })
    and (every i in 1..listed.size { listed[i - 1].visit.waited >= listed[i].visit.waited })
    // Nobody who's left off the list waited longer than someone who's on it.
    and every gone in departed {
      listed.has(gone) or every entry in listed { gone.visit.waited <= entry.visit.waited }
    }
}

fn longest_waits(departed: [Departure]) -> List<Departure> {
  claim lists_longest(result, departed)
  claim every id: Int {
    result.count(gone => gone.id == id) <= departed.count(gone => gone.id == id)
  }

  var ranked = departed.filter(gone => gone.visit.waited > 0)
  ranked.sort_by(gone => -gone.visit.waited)
  ranked.truncate(waits_listed)
  ranked
}

pub fn Report.longest_wait(self) -> Int {
  if @longest.is_empty() { 0 } else { @longest[0].visit.waited }
}

pub fn Report.items_missed(self) -> Int { @shelves.sum(shelf => shelf.missed) }

// These are among the items left in carts. One that's abandoned again is counted again.
pub fn Report.items_returned(self) -> Int { @shelves.sum(shelf => shelf.returned) }

pub fn Report.items_wanted(self) -> Int { @items_sold + @items_left_in_carts + @items_missed() }

pub fn Report.cases_to_refill(self) -> Int { @shelves.sum(shelf => shelf.cases_that_fit()) }
