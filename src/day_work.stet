// What the workers do each second.
part of day

// How long a self-checkout calls before someone in the aisles notices.
const heard_in_aisles = 60

// A fresh worker takes two minutes to fetch and shelve a case.
const effort_per_case = 480

fn Day.work(edit self, id: WorkerId, is_called: Bool) {
  proved require if is_called { @posts.of[id] is :shelves }

  // In one turn, a worker runs a register, helps a self-checkout or restocks, and never two of
  // them.
  claim Day.run_register.calls.size + Day.help.calls.size + Day.stock.calls.size <= 1
  claim Day.scan.calls.size + Day.sorted_out.calls.size + Shelf.add_case.calls.size <= 1
  claim every other in 0..crew_size { other == id or @workers[other] == (old @workers)[other] }
  claim @workers[id].seconds_in_shop == (old @workers)[id].seconds_in_shop

  // Only someone who was restocking changes a shelf, and only someone at a checkout moves a shopper
  // on.
  claim @shelves == old @shelves or (old @workers)[id].job is :stocking(_, _)
  claim @crowd == old @crowd or (old @workers)[id].job is :checking(_) | :attending | :helping(_)

  // Whoever is due to leave goes at once, unless they're with a shopper, and nobody else does.
  claim (@workers[id].job is :off)
    == ((old @posts).of[id] is :off and not (old self).is_with_shopper((old @workers)[id].job))

  // Whoever is called or posted to the self-checkouts sets off, unless they're still finishing.
  claim if (is_called or (old @posts).of[id] is :kiosks) and not (old self).is_finishing(id) {
    @workers[id].job.post() is :kiosks
  }

  // Someone who's off does nothing.
  claim if @workers[id].job is :off { @shelves == old @shelves and @crowd == old @crowd }

  // A worker scans and restocks at their own pace, however tired they are.
  claim before Day.scan(_, _, pace) { pace == (old @workers)[id].pace() }
  claim if (old @workers)[id].job is :stocking(_, done)
      and @workers[id].job is :stocking(_, effort) {
    effort == done + (old @workers)[id].pace()
  }

  // For day_ending.stet: the first shopper is moved on, if it's this worker that they need.
  claim @is_no_further_back_than(old self)
  claim if (old @crowd).inside.first() is some(first)
      and needed_job(first.visit) == (old @workers)[id].job {
    @has_moved_on_from(old self)
  }

  goal = if is_called { Post.kiosks } else { @posts.of[id] }
  if @workers[id].job.post() != goal and not @is_with_shopper(@workers[id].job) {
    @workers[id].job = if goal is :off { :off } else { :walking(goal, worker.walk_seconds) }
    if goal == @posts.of[id] { @orders[id].note_setting_off() }
  }

  match @workers[id].job {
    :walking(to, seconds_left) => @workers[id].job = @walk(to, seconds_left)
    :checking(number) => @run_register(number, @workers[id].pace())
    :attending => if @longest_call() is some((number, _)) { @help(id, number) }
    :helping(number) => @help(id, number)
    :tidying => if @neediest_aisle() is some(aisle) { @workers[id].job = :stocking(aisle, 0) }
    :stocking(aisle, effort) => @stock(id, aisle, effort + @workers[id].pace())
    :resting | :off => {}
  }
}

// The emptiest aisle that has room for a case, and that nobody is fetching one for. No case is
// begun after closing, or the report wouldn't show the shelves as the day left them.
fn Day.neediest_aisle(self) -> Aisle? {
  claim (result is not none) == (@are_doors_open() and Aisle.all.any(aisle => @needs_case(aisle)))
  claim if result is some(chosen) { @needs_case(chosen) }

  // No other shelf that needs a case has a smaller share of its stock left.
  claim every other: Aisle {
    if result is some(chosen) and @needs_case(other) {
      @shelves[Int(chosen)].stock * @shelves[Int(other)].capacity
        <= @shelves[Int(other)].stock * @shelves[Int(chosen)].capacity
    }
  }

  // Nobody walks past an empty shelf to fill one that isn't.
  claim every other: Aisle {
    if result is some(chosen) and @needs_case(other) and @shelves[Int(other)].stock == 0 {
      @shelves[Int(chosen)].stock == 0
    }
  }

  if not @are_doors_open() { return none }
  var neediest: Aisle? = none
  for aisle in Aisle.all {
    if not @needs_case(aisle) { continue }
    if neediest is some(best) and not @shelves[Int(aisle)].is_emptier_than(@shelves[Int(best)]) {
      continue
    }

    neediest = aisle
  }

  neediest
}

fn Day.needs_case(self, aisle: Aisle) -> Bool {
  @shelves[Int(aisle)].has_room_for_case() and @stocker_of(aisle) is none
}

pub fn Day.stocker_of(self, aisle: Aisle) -> WorkerId? {
  try @workers.find_where(other => other.job is :stocking(taken, _) and taken == aisle)
}

// A case only reaches the shelf when it's finished, so pulling someone away wastes the trip.
fn Day.stock(edit self, id: WorkerId, aisle: Aisle, effort: Int) {
  proved require @workers[id].job is :stocking(taken, _) and taken == aisle

  if effort < effort_per_case {
    @workers[id].job = :stocking(aisle, effort)
  } else {
    @shelves[Int(aisle)].add_case()
    @workers[id].job = :tidying
  }
}

// The self-checkout that has been calling for longest, and since when.
fn Day.longest_call(self) -> (Kiosk, Int)? {
  claim if result is some((number, _)) { @crowd.is_calling(number) }
  claim if @crowd.has_call_from(@now - 60) { result is some((_, since)) and since <= @now - 60 }

  var longest: (Kiosk, Int)? = none
  for customer in @crowd.inside {
    :paying(checkout) = customer.visit.place else continue
    :kiosk(number) = checkout.station else continue
    since = checkout.calling_since() else continue
    if (longest?.1 else @now + 1) > since { longest = (number, since) }
  }

  longest
}

// With nobody posted at the self-checkouts, a restocker who's there or on the way carries on until
// all of them are quiet. Failing that, one sets off for a call that they hear.
fn Day.called_from_aisles(self) -> WorkerId? {
  claim if result is some(id) { @posts.of[id] is :shelves and not @is_finishing(id) }

  // If a restocker could go, a call that's a minute old is left to someone who can go at once.
  claim if @crowd.has_call_from(@now - 60)
      and any id in 0..crew_size { @posts.of[id] is :shelves and not @is_finishing(id) } {
    result is not none
      or any id in 0..crew_size { @posts.of[id] is :kiosks and not @is_finishing(id) }
  }

  (_, since) = try @longest_call()
  if posts.all_workers.any(id => @is_free_for(id, :kiosks)) { return none }
  restockers = posts.all_workers.filter(id => @is_free_for(id, :shelves))
  if restockers.last_where(id => @workers[id].job.post() is :kiosks) is some(id) { return id }
  if @now - since >= heard_in_aisles { restockers.last() } else { none }
}

// Somebody is paying at the register where this worker stands.
spec fn Day.is_finishing(self, id: WorkerId) -> Bool {
  @workers[id].job is :checking(number) and @crowd.payers_at(:register(number)) > 0
}

// This worker has this post, and isn't still finishing with a shopper at a register.
fn Day.is_free_for(self, id: WorkerId, post: Post) -> Bool {
  job = @workers[id].job
  @posts.of[id] == post and not (job is :checking(_) and @is_with_shopper(job))
}

fn Day.help(edit self, id: WorkerId, number: Kiosk) {
  proved require @workers[id].job == :helping(number)
    or (@workers[id].job is :attending and @crowd.is_calling(number))

  claim @is_no_further_back_than(old self)
  claim if (old @crowd).inside.first() is some(first)
      and needed_job(first.visit) == :helping(number) {
    @has_moved_on_from(old self)
  }

  at = @payer_at(:kiosk(number)) else panic("nobody leaves while they're being helped")

  // These steps make the proof quicker.
  prove @crowd.helped_at(number) == Int(@workers[id].job == :helping(number))
  prove @checkout_of(at).stall is some(stall)
    and (stall.helped > 0) == (@workers[id].job == :helping(number))

  checkout = @sorted_out(at)
  set_checkout(edit @crowd, at, checkout)

  // And so do these.
  prove @crowd.helped_at(number) == Int(checkout.stall is not none)
  prove every other: Kiosk {
    other == number or @crowd.helped_at(other) == (old @crowd).helped_at(other)
  }

  @workers[id].job = if checkout.stall is none { :attending } else { :helping(number) }
}

// Nobody walks away from a shopper whom they've begun to serve.
fn Day.is_with_shopper(self, job: Job) -> Bool {
  job is :helping(_) or (job is :checking(number) and @payer_at(:register(number)) is not none)
}

// A cashier who comes to relieve another waits until the register is free.
fn Day.walk(self, to: Post, seconds_left: Int) -> Job {
  if seconds_left > 1 { return :walking(to, seconds_left - 1) }
  is_taken = to is :register(number) and @workers.any(other => other.job == :checking(number))
  if is_taken { :walking(to, 0) } else { Job.at(to) }
}

fn Day.run_register(edit self, number: Register, pace: Pace) {
  proved require @workers.any(one => one.job == :checking(number))

  claim @is_no_further_back_than(old self)
  claim if (old @crowd).inside.first() is some(first)
      and needed_job(first.visit) == :checking(number) {
    @has_moved_on_from(old self)
  }

  at = @payer_at(:register(number)) else return @call_next(:register(number))
  if @checkout_of(at).stall is not none { return set_checkout(edit @crowd, at, @sorted_out(at)) }
  if @scan(at, pace) is some(outcome) { @crowd.leave(at, outcome, @now) }
}

pub fn Day.checkout_of(self, at: Size) -> Checkout {
  proved require at < @crowd.inside.size and @crowd.inside[at].visit.place is :paying(_)

  :paying(checkout) = @crowd.inside[at].visit.place else panic("this shopper isn't paying")
  checkout
}

fn set_checkout(edit people: Crowd, at: Size, checkout: Checkout) {
  people.update(at, Visit { ..people.inside[at].visit, place: :paying(checkout) })
}

// Puts a second's effort into a checkout, and returns `:served` if that finishes it.
fn Day.scan(edit self, at: Size, pace: Pace) -> crowd.Outcome? {
  proved require at < @crowd.inside.size
    and @crowd.inside[at].visit.place is :paying(checkout)
    and checkout.stall is none

  // A delay leaves no trace until half of the basket is scanned, and then just its kind and the
  // time.
  spec was = (old @crowd).inside[at].visit
  claim identical(self, Day { ..old self, crowd: @crowd })
  claim @crowd.inside[at].visit == Visit { ..was, place: @crowd.inside[at].visit.place }
  claim if was.place is :paying(begun) {
    @crowd.inside[at].visit.place is :paying(next)
      and next == Checkout { ..begun, effort: next.effort, stall: next.stall }
      and next.effort == begun.effort + pace
      and result == (if next.is_paid(was.cart.items) { some(crowd.Outcome.served) } else { none })
      and if next.is_half_done(was.cart.items)
          and not begun.is_half_done(was.cart.items)
          and (old self).delay_of(at) is some(delay) {
            next.stall == Stall { trouble: delay.trouble, since: @now }
          } else {
            next.stall is none
          }
  }

  claim @crowd.is_same_but_for(at, old @crowd)
  claim result is not none or @has_moved_only(at, old self)

  items = @crowd.inside[at].visit.cart.items
  before = @checkout_of(at)
  var after = Checkout { ..before, effort: before.effort + pace }
  if after.is_half_done(items) and not before.is_half_done(items) and @delay_of(at) is some(delay) {
    after.stall = Stall { trouble: delay.trouble, since: @now }
  }

  set_checkout(edit @crowd, at, after)
  if after.is_paid(items) { :served } else { none }
}

fn Day.delay_of(self, at: Size) -> Delay? {
  proved require at < @crowd.inside.size and @crowd.inside[at].visit.place is :paying(_)

  @stream[@crowd.inside[at].id].luck.at(@checkout_of(at).station)
}

// A stalled checkout, after another second of a worker's time.
fn Day.sorted_out(self, at: Size) -> Checkout {
  proved require at < @crowd.inside.size
    and @crowd.inside[at].visit.place is :paying(stalled)
    and stalled.stall is not none

  // A delay's length decides nothing but whether this is the stall's last second.
  spec begun = @checkout_of(at)
  claim result == Checkout { ..begun, stall: result.stall }
  claim if begun.stall is some(going) and @delay_of(at) is some(due) {
    match result.stall {
      some(next) => next.helped == going.helped + 1 < due.seconds
        and next == Stall { ..going, helped: next.helped }
      none => going.helped + 1 >= due.seconds
    }
  }

  checkout = @checkout_of(at)
  stall = checkout.stall else panic("this checkout isn't stalled")
  delay = @delay_of(at) else panic("a stall comes from a delay")
  helped = stall.helped + 1
  remaining: Stall? = if helped < delay.seconds { Stall { ..stall, helped } } else { none }
  Checkout { ..checkout, stall: remaining }
}
