// Why every day ends. Nothing here runs.
//
// Each second brings closing time nearer, or sees somebody leave, or moves on the shopper who has
// been inside for longest. None of those can go on for ever, and nothing undoes them.
part of day

// This is compared part by part, and no part is ever negative.
pub spec fn Day.left_to_do(self) -> (Int, Int, Int, Int, Int) {
  (to_leave, (stages, effort, seconds)) = @left_for_shoppers()
  (max(clock.closing_time - @now, 0), to_leave, stages, effort, seconds)
}

// How many are still to leave, and what's left for the first of those inside.
spec fn Day.left_for_shoppers(self) -> (Int, (Int, Int, Int)) {
  not_yet_entered = (aisle_count + 2, 0, 0)
  (
    @stream.size - @crowd.departed.size,
    if @crowd.inside.is_empty() { not_yet_entered } else { @left_for(@crowd.inside[0]) },
  )
}

// The stages of their visit that are still ahead, the effort to pay, and the seconds that they can
// spend without lessening either.
spec fn Day.left_for(self, customer: Customer) -> (Int, Int, Int) {
  visit = customer.visit
  patience = max(visit.habits.patience - visit.waited, 0)
  match visit.place {
    :browsing(aisle, until) => (aisle_count + 1 - Int(aisle), 0, max(until - @now, 0))
    :stranded(_) | :queued(_, _) => (1, 0, patience)
    :paying(checkout) =>
      (0, checkout.effort_left(visit.cart.items), patience + @help_left(customer.id, checkout))
  }
}

spec fn Day.help_left(self, id: Size, checkout: Checkout) -> Int {
  stall = checkout.stall else return 0
  shopper = @stream.get(id) else return 1
  delay = shopper.luck.at(checkout.station) else return 1
  max(delay.seconds - stall.helped, 1)
}

// The job of the worker who moves this shopper on, if they can't move on by themselves.
spec fn needed_job(visit: Visit) -> Job? {
  :paying(checkout) = visit.place else return none
  match checkout.station {
    :register(number) => :checking(number)
    :kiosk(number) => if checkout.stall is some(stall) and stall.helped > 0 {
      :helping(number)
    } else {
      none
    }
  }
}

// Only a worker or the clock can move this shopper on.
spec fn Day.is_held_up(self, visit: Visit) -> Bool {
  needed_job(visit) is not none or (visit.place is :browsing(_, until) and @now < until)
}

spec fn Day.has_moved_on_from(self, before: Day) -> Bool {
  @left_for_shoppers() < before.left_for_shoppers()
}

// The day has moved on, or else nobody has left and the first shopper is just as they were.
spec fn Day.is_no_further_back_than(self, before: Day) -> Bool {
  @has_moved_on_from(before)
    or (@crowd.departed.size == before.crowd.departed.size
      and @crowd.inside.first() == before.crowd.inside.first())
}

// The shopper at this position is nearer to leaving, and nobody else has changed.
spec fn Day.has_moved_only(self, at: Size, before: Day) -> Bool {
  @crowd.is_same_but_for(at, before.crowd)
    and @left_for(@crowd.inside[at]) < before.left_for(before.crowd.inside[at])
}

// Some worker whose turn is still to come in this second has the job that this shopper needs.
spec fn Day.has_worker_for(self, visit: Visit, next_turn: Int) -> Bool {
  job = needed_job(visit) else return true
  any id in 0..crew_size { id >= next_turn and @workers[id].job == job }
}

proof fn needed_worker_is_there(today: Day) {
  claim if today.crowd.inside.first() is some(first) { today.has_worker_for(first.visit, 0) }

  if today.crowd.inside.first() is some(first) and needed_job(first.visit) is some(job) {
    prove if job is :checking(number) { today.crowd.payers_at(:register(number)) > 0 }
    prove if job is :helping(number) { today.crowd.helped_at(number) > 0 }
    prove today.workers.count(one => one.job == job) > 0
  }
}
