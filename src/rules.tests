// Watches whole days from outside, and checks many of the rules in NOTES.md together. A check of
// one rule is in that rule's own file, even if it plays random days.
import random
import ./clock { closing_time }
import ./crowd { Checkout }
import ./day { Day }
import ./layout { Station }
import ./plan
import ./posts
import ./random_days { Staffing, meddle, plan_from, stream_from }
import ./report { Report }
import ./sample { play_to_end, usual_day }
import ./shelves { Aisle }
import ./shoppers { Shopper }
import ./worker { Job }

fn checkouts(played: Day) -> List<(Int, Checkout)> {
  played.crowd.inside.filter_map(customer => if customer.visit.place is :paying(checkout) {
    (customer.id, checkout)
  } else {
    none
  })
}

// How many workers were at this station during the second between these two days.
fn staff_at(station: Station, before: Day, after: Day) -> Int {
  job: Job = match station {
    :register(number) => :checking(number)
    :kiosk(number) => :helping(number)
  }

  posts.all_workers.count(id => before.workers[id].job == job or after.workers[id].job == job)
}

// Stock only appears with a restocker's case or from a cart that has just been abandoned, and only
// leaves in someone's cart. This plays the second again, and puts goods back an item at a time.
fn check_stock(before: Day, after: Day) {
  var stock = before.shelves.map(shelf => shelf.stock)
  var returned = before.shelves.map(shelf => shelf.returned)
  leavers = after.crowd.departed[before.crowd.departed.size..]
  for customer in before.crowd.inside {
    gone = leavers.first_where(other => other.id == customer.id)
    stayed = after.crowd.inside.first_where(other => other.id == customer.id)
    visit = gone?.visit else stayed?.visit else panic("nobody vanishes")
    expect visit.cart.items == visit.cart.by_aisle.sum()
    for at, taken in visit.cart.by_aisle { stock[at] -= taken - customer.visit.cart.by_aisle[at] }
    if gone?.outcome != :gave_up { continue }
    for aisle in [Aisle.produce, Aisle.bakery, Aisle.pantry, Aisle.drinks] {
      coming = before.workers.count(one => one.job is :stocking(taken, _) and taken == aisle)
      for _ in 0..visit.cart.by_aisle[Int(aisle)] {
        if stock[Int(aisle)] + coming * shelves.case_size >= aisle.capacity { break }
        stock[Int(aisle)] += 1
        returned[Int(aisle)] += 1
      }
    }
  }

  for id in posts.all_workers {
    if before.workers[id].job is :stocking(aisle, _) and after.workers[id].job is :tidying {
      stock[Int(aisle)] += shelves.case_size
    }
  }

  expect after.shelves.map(shelf => shelf.stock) == stock
  expect after.shelves.map(shelf => shelf.returned) == returned
}

fn check_second(before: Day, after: Day) {
  paying = checkouts(after)
  for (id, checkout) in paying {
    expect paying.count(other => other.1.station == checkout.station) == 1
    earlier = checkouts(before).first_where(other => other.0 == id)?.1
    items = after.crowd.inside.first_where(customer => customer.id == id)?.visit.cart.items else 0
    match checkout.station {
      :register(number) => {
        expect staff_at(checkout.station, before, after) >= 1
        expect after.workers.count(each_one => each_one.job == :checking(number)) == 1
        if earlier is none and number >= 4 - before.layout.express_lanes {
          expect items <= before.layout.express_limit
        }
      }
      :kiosk(number) => {
        if earlier is none { expect number < before.layout.kiosks }

        // A stall gets a second of help exactly when one worker is there to give it.
        if earlier?.stall is some(stall) {
          helped = checkout.stall?.helped else stall.helped + 1
          expect helped - stall.helped == staff_at(checkout.station, before, after)
        }
      }
    }
  }

  // A shopper's wait grows by each second that they spend waiting, and by no other.
  for customer in after.crowd.inside {
    was = before.crowd.inside.first_where(other => other.id == customer.id)?.visit else continue
    is_waiting = match was.place {
      :browsing(_, _) => false
      :stranded(_) | :queued(_, _) => true
      :paying(checkout) => checkout.station is :kiosk(_) and checkout.stall?.helped == 0
    }

    expect customer.visit.waited == was.waited + Int(is_waiting)
  }

  check_stock(before, after)
}

fn check_ending(played: Day, all: [Shopper]) {
  expect played.is_over()
  expect played.crowd.departed.map(gone => gone.id).sorted() == List.filled_by(all.size, id => id)
  for gone in played.crowd.departed {
    shopper = all[gone.id]
    expect gone.visit.waited <= min(gone.time - shopper.arrival, shopper.habits.patience)
    expect gone.visit.cart.items <= shopper.wants.sum()
      and gone.visit.cart.items == gone.visit.cart.by_aisle.sum()
    expect (gone.outcome is :found_nothing) == (gone.visit.cart.items == 0)
    if gone.outcome is :served {
      expect gone.visit.place is :paying(checkout) and checkout.is_paid(gone.visit.cart.items)
    }

    if gone.outcome is :gave_up { expect gone.visit.waited == shopper.habits.patience }
  }

  found = played.crowd.departed.sum(gone => gone.visit.cart.items)
  expect found + played.shelves.sum(shelf => shelf.missed)
    == all.sum(shopper => shopper.wants.sum())
  for aisle, shelf in played.shelves {
    expect played.crowd.departed.sum(gone => gone.visit.cart.by_aisle[aisle]) + shelf.missed
      == all.sum(shopper => shopper.wants[aisle])
  }

  expect Report.of(played).items_wanted() == all.sum(shopper => shopper.wants.sum())
}

test "the rules hold in every second of a day with a meddling manager" {
  set_time_limit(120s)
  seed = u8(each(0..6) * 50)
  all = stream_from(seed)
  staffing = each(Staffing.all)
  var rng = random.stream(seed, 200), today = Day.new(all, plan_from(seed, staffing))
  while not today.is_over() and today.now < 2 * closing_time {
    _ = meddle(edit today, edit rng, one_in: 150, staffing: staffing)
    before = copy today
    today.advance(1)
    check_second(before, today)
  }

  check_ending(today, all)
}

test "the rules hold in every second of the inherited plan, whose shelves can't take it all back" {
  set_time_limit(120s)
  var today = usual_day()
  while not today.is_over() {
    before = copy today
    today.advance(1)
    check_second(before, today)
  }

  abandoned = today.crowd.departed.filter(gone => gone.outcome is :gave_up)
  expect abandoned.sum(gone => gone.visit.cart.by_aisle[..4].sum()) == 1193
  expect Report.of(today).items_returned() == 1184
}

test "any plan meets all the shoppers, is followed, and gives the same day at any speed" {
  set_time_limit(120s)
  seed = u8(each(0..16) * 17)
  all = stream_from(seed)
  chosen = plan_from(seed, each(Staffing.all))
  var stepped = Day.new(all, chosen), skipped = Day.new(all, chosen)
  while not stepped.is_over() and stepped.now < 2 * closing_time {
    stepped.advance(7)
    expect stepped.posts.of == stepped.plan.roster[plan.slot_at(stepped.now)].of
    expect stepped.crowd.entered == all.partition_point(shopper => shopper.arrival < stepped.now)
  }

  play_to_end(edit skipped)
  expect skipped.crowd.departed == stepped.crowd.departed
  check_ending(skipped, all)
}
