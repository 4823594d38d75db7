// What the workers do each second.
part of day

fn Day.work(edit self, id: WorkerId) {
  goal = @posts.of[id]
  if @workers[id].job.post() != goal and not @is_with_shopper(@workers[id].job) {
    @workers[id].job = :walking(goal, worker.walk_seconds)
  }

  match @workers[id].job {
    :walking(to, seconds_left) => @workers[id].job = @walk(to, seconds_left)
    :checking(number) => @run_register(number, worker.full_pace)
    :attending | :tidying | :resting => {}
  }
}

// Nobody walks away from a shopper whom they've begun to serve.
fn Day.is_with_shopper(self, job: Job) -> Bool {
  job is :checking(number) and @payer_at(:register(number)) is not none
}

// A cashier who comes to relieve another waits until the register is free.
fn Day.walk(self, to: Post, seconds_left: Int) -> Job {
  if seconds_left > 1 { return :walking(to, seconds_left - 1) }
  is_taken = to is :register(number) and @workers.any(other => other.job == :checking(number))
  if is_taken { :walking(to, 0) } else { Job.at(to) }
}

fn Day.run_register(edit self, number: Register, pace: Int) {
  at = @payer_at(:register(number)) else return @call_next(:register(number))
  if @scan(at, pace) is some(outcome) { @crowd.leave(at, outcome, @now) }
}

fn Day.checkout_of(self, at: Size) -> Checkout {
  :paying(checkout) = @crowd.inside[at].visit.place else panic("this shopper isn't paying")
  checkout
}

fn Day.set_checkout(edit self, at: Size, checkout: Checkout) {
  @crowd.update(at, Visit { ..@crowd.inside[at].visit, place: :paying(checkout) })
}

// Puts a second's effort into a checkout, and returns `:served` if that finishes it.
fn Day.scan(edit self, at: Size, pace: Int) -> crowd.Outcome? {
  var checkout = @checkout_of(at)
  checkout.effort += pace
  @set_checkout(at, checkout)
  if checkout.is_paid(@crowd.inside[at].visit.items) { :served } else { none }
}
