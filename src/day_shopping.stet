// What the shoppers do each second. `at` is always a position in `crowd.inside`.
part of day

const seconds_per_aisle = 20
const seconds_per_pick = 15

// Shoppers scan and pay at half a cashier's pace.
const kiosk_pace = 2

// How often someone in a line looks at the others.
const glance_interval = 15

// The items on the lists of all who have entered.
pub spec fn Day.items_come_for(self) -> Int {
  @stream.first_items(@crowd.entered).sum(shopper => wanted_from(shopper, 0))
}

// An item has been missed, or is with someone who has left, or is still some shopper's to settle.
spec fn Day.items_counted(self) -> Int {
  @shelves.sum(shelf => shelf.missed)
    + @crowd.departed.sum(gone => gone.visit.cart.items)
    + @crowd.inside.sum(customer => items_to_settle(customer, @stream))
}

// What's in their basket, and what they have yet to look for.
spec fn items_to_settle(customer: Customer, stream: [Shopper]) -> Int {
  :browsing(aisle, _) = customer.visit.place else return customer.visit.cart.items
  shopper = stream.get(customer.id) else return customer.visit.cart.items
  customer.visit.cart.items + wanted_from(shopper, Int(aisle))
}

// What they want from the aisle at this position, and from all the later ones.
spec fn wanted_from(shopper: Shopper, first: Int) -> Int {
  Aisle.all.sum(aisle => if Int(aisle) >= first { shopper.wants[Int(aisle)] } else { 0 })
}

// What those who gave up had in their carts from this aisle.
spec fn Day.abandoned_from(self, aisle: Aisle) -> Int {
  @crowd.departed.sum(gone => if gone.outcome is :gave_up {
    gone.visit.cart.by_aisle[Int(aisle)]
  } else {
    0
  })
}

fn Day.admit_arrivals(edit self) {
  claim @is_no_further_back_than(old self)

  while @stream.get(@crowd.entered) is some(shopper) and shopper.arrival <= @now {
    decreases @stream.size - @crowd.entered

    place = next_stop(shopper, 0, @now) else panic("every shopper wants something")
    @crowd.enter(Visit { place, habits: shopper.habits })
  }
}

// The next aisle on the shopper's list, starting from the one at this position.
fn next_stop(shopper: Shopper, first: Int, now: Int) -> crowd.Place? {
  claim match result {
    some(place) => place is :browsing(aisle, _)
      and Int(aisle) >= first
      and wanted_from(shopper, Int(aisle)) == wanted_from(shopper, first)
    none => wanted_from(shopper, first) == 0
  }

  aisle = try Aisle.all.first_where(later => Int(later) >= first and shopper.wants[Int(later)] > 0)
  :browsing(aisle, now + seconds_per_aisle + seconds_per_pick * shopper.wants[Int(aisle)])
}

fn Day.move_shoppers(edit self) {
  claim @is_no_further_back_than(old self)
  claim if (old @crowd).inside.first() is some(first) and not @is_held_up(first.visit) {
    @has_moved_on_from(old self)
  }

  var at = 0
  while at < @crowd.inside.size {
    invariant @is_no_further_back_than(old self)
    invariant if at > 0
        and (old @crowd).inside.first() is some(first)
        and not @is_held_up(first.visit) {
      @has_moved_on_from(old self)
    }

    decreases @crowd.inside.size - at

    if @move_shopper(at) is some(outcome) { @see_out(at, outcome) } else { at += 1 }
  }
}

// Whoever gives up leaves their cart behind, and what isn't chilled goes back on sale.
fn Day.see_out(edit self, at: Size, outcome: crowd.Outcome) {
  proved require at < @crowd.inside.size
    and @crowd.inside[at].visit.place is not :browsing(_, _)
    and needed_job(@crowd.inside[at].visit) is none

  // It takes no worker and no time.
  claim identical(self, Day { ..old self, crowd: @crowd, shelves: @shelves })

  // The shopper is then gone, so their cart can't be put back again, and all of it is on record.
  spec id = (old @crowd).inside[at].id
  spec was = (old @crowd).inside[at].visit
  claim @crowd.departed
    == old @crowd.departed + [crowd.Departure { id, visit: was, outcome, time: @now }]

  // Each shelf gets what the cart had from it, as far as that fits beside any case that's coming.
  claim every aisle: Aisle {
    if outcome is :gave_up and aisle is :produce | :bakery | :pantry | :drinks {
      has_got_back(
        @shelves[Int(aisle)],
        (old @shelves)[Int(aisle)],
        was.cart.by_aisle[Int(aisle)],
        @workers.count(one => one.job is :stocking(taken, _) and taken == aisle),
      )
    } else {
      @shelves[Int(aisle)] == (old @shelves)[Int(aisle)]
    }
  }

  goods = @crowd.inside[at].visit.cart.by_aisle
  @crowd.leave(at, outcome, @now)

  // These steps make the proof quicker.
  prove every number: Kiosk { @crowd.helped_at(number) == (old @crowd).helped_at(number) }
  prove @crowd.inside.sum(customer => items_to_settle(customer, @stream))
    == (old @crowd).inside.sum(customer => items_to_settle(customer, @stream)) - was.cart.items

  if outcome is not :gave_up { return }
  for aisle in Aisle.all {
    if aisle.is_chilled { continue }
    is_case_coming = @stocker_of(aisle) is not none
    @shelves[Int(aisle)].put_back(goods[Int(aisle)], is_case_coming)
  }
}

spec fn has_got_back(shelf: Shelf, before: Shelf, items: Int, cases_coming: Int) -> Bool {
  shelf.stock == min(before.stock + items, before.capacity - cases_coming * shelves.case_size)
    and shelf.returned - before.returned == shelf.stock - before.stock
    and shelf.first_empty == before.first_empty
}

// In a line, with no line to join, or at a self-checkout that's calling for help.
spec fn is_waiting(visit: Visit) -> Bool {
  :paying(checkout) = visit.place else return visit.place.is_waiting_to_pay()
  checkout.station is :kiosk(_) and checkout.stall is some(stall) and stall.helped == 0
}

// Returns why the shopper leaves, if they do.
fn Day.move_shopper(edit self, at: Size) -> crowd.Outcome? {
  proved require at < @crowd.inside.size

  // Every second of waiting is counted, and no other, until the shopper's patience runs out.
  spec was = (old @crowd).inside[at].visit
  claim (result == :gave_up) == (is_waiting(was) and was.waited >= was.habits.patience)
  claim @crowd.inside[at].visit.waited == was.waited + Int(is_waiting(was) and result is none)

  claim if result is not none { @crowd.inside[at].visit.place is not :browsing(_, _) }
  claim if result is not none { needed_job(@crowd.inside[at].visit) is none }
  claim if result == :found_nothing { @crowd.inside[at].visit.cart.items == 0 }
  claim if result == :served {
    @crowd.inside[at].visit.place is :paying(checkout) and checkout.is_paid(was.cart.items)
  }

  claim @crowd.is_same_but_for(at, old @crowd)
  claim if @is_held_up((old @crowd).inside[at].visit) {
    @crowd == old @crowd
  } else {
    result is not none or @has_moved_only(at, old self)
  }

  match @crowd.inside[at].visit.place {
    :browsing(aisle, until) => if @now >= until { @finish_aisle(at, aisle) } else { none }
    :stranded(_) => @wait(at)  // It's up to `change_floor`, where any line opens.
    :queued(line, _) => {
      if (@crowd.inside[at].visit.waited + 1) % glance_interval == 0 {
        @consider_switching(at, line)
      }

      @wait(at)
    }
    :paying(checkout) if checkout.calling_since() is not none => @wait(at)
    :paying(Checkout { station: :kiosk(_), stall: none, .. }) => @scan(at, kiosk_pace)
    :paying(_) => none  // It's up to a worker.
  }
}

fn Day.finish_aisle(edit self, at: Size, aisle: Aisle) -> crowd.Outcome? {
  proved require at < @crowd.inside.size
    and @crowd.inside[at].visit.place is :browsing(here, _)
    and here == aisle

  claim @has_moved_only(at, old self)

  // They get what they want from this shelf or what's left, whichever is less.
  spec was = (old @crowd).inside[at]
  spec found = min((old @stream)[was.id].wants[Int(aisle)], (old @shelves)[Int(aisle)].stock)
  claim @crowd.inside[at].visit.cart.items == was.visit.cart.items + found
  claim every other: Aisle {
    @crowd.inside[at].visit.cart.by_aisle[Int(other)]
      == was.visit.cart.by_aisle[Int(other)] + if other == aisle { found } else { 0 }
  }

  claim @shelves[Int(aisle)].stock == (old @shelves)[Int(aisle)].stock - found

  shopper = @stream[@crowd.inside[at].id]
  var visit = copy @crowd.inside[at].visit
  picked = @shelves[Int(aisle)].pick(shopper.wants[Int(aisle)], @now)
  visit.cart.add(aisle, picked)
  visit.place = next_stop(shopper, Int(aisle) + 1, @now) else :stranded(@next_ticket)
  @crowd.update(at, visit)
  if visit.place is :browsing(_, _) { return none }
  if visit.cart.items == 0 { return :found_nothing }
  @next_ticket += 1
  @join_best_line(at)
  none
}

fn Day.wait(edit self, at: Size) -> crowd.Outcome? {
  visit = @crowd.inside[at].visit
  if visit.waited >= visit.habits.patience { return :gave_up }
  @crowd.update(at, Visit { ..visit, waited: visit.waited + 1 })
  none
}
