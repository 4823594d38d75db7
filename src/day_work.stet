// What the workers do each second.
part of day

fn Day.work(edit self, id: WorkerId) {
  goal = @posts.of[id]
  if @workers[id].job.post() != goal and not @is_with_shopper(@workers[id].job) {
    @workers[id].job = :walking(goal, worker.walk_seconds)
  }

  match @workers[id].job {
    :walking(to, seconds_left) => @workers[id].job = @walk(to, seconds_left)
    :checking(number) => @run_register(number, worker.full_pace)
    :attending | :tidying | :resting => {}
  }
}

// Nobody walks away from a shopper whom they've begun to serve.
fn Day.is_with_shopper(self, job: Job) -> Bool {
  job is :checking(number) and @payer_at(:register(number)) is not none
}

// A cashier who comes to relieve another waits until the register is free.
fn Day.walk(self, to: Post, seconds_left: Int) -> Job {
  if seconds_left > 1 { return :walking(to, seconds_left - 1) }
  is_taken = to is :register(number) and @workers.any(other => other.job == :checking(number))
  if is_taken { :walking(to, 0) } else { Job.at(to) }
}

fn Day.run_register(edit self, number: Register, pace: Int) {
  at = @payer_at(:register(number)) else return @call_next(:register(number))
  if @checkout_of(at).stall is not none { return @sort_out(at) }
  if @scan(at, pace) is some(outcome) { @crowd.leave(at, outcome, @now) }
}

fn Day.checkout_of(self, at: Size) -> Checkout {
  :paying(checkout) = @crowd.inside[at].visit.place else panic("this shopper isn't paying")
  checkout
}

fn Day.set_checkout(edit self, at: Size, checkout: Checkout) {
  @crowd.update(at, Visit { ..@crowd.inside[at].visit, place: :paying(checkout) })
}

// Puts a second's effort into a checkout, and returns `:served` if that finishes it.
fn Day.scan(edit self, at: Size, pace: Int) -> crowd.Outcome? {
  items = @crowd.inside[at].visit.items
  before = @checkout_of(at)
  var after = Checkout { ..before, effort: before.effort + pace }
  if after.is_half_done(items) and not before.is_half_done(items) and @delay_of(at) is some(delay) {
    after.stall = Stall { trouble: delay.trouble, since: @now }
  }

  @set_checkout(at, after)
  if after.is_paid(items) { :served } else { none }
}

// This is the only place that looks at a shopper's luck.
fn Day.delay_of(self, at: Size) -> Delay? {
  luck = @stream[@crowd.inside[at].id].luck
  match @checkout_of(at).station {
    :register(_) => luck.at_register
    :kiosk(_) => luck.at_kiosk
  }
}

// Spends a second of a worker's time on a stalled checkout.
fn Day.sort_out(edit self, at: Size) {
  checkout = @checkout_of(at)
  stall = checkout.stall else panic("this checkout isn't stalled")
  delay = @delay_of(at) else panic("a stall comes from a delay")
  helped = stall.helped + 1
  remaining: Stall? = if helped < delay.seconds { Stall { ..stall, helped } } else { none }
  @set_checkout(at, Checkout { ..checkout, stall: remaining })
}
