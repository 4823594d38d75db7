// What the manager can do while the day runs. An order stands until she gives another, or the
// roster next moves that worker. But one who's sent off is gone for the rest of the day.
part of day

pub type Order =
  | toggle_register(Register)
  | send(WorkerId, Post)
  | take_break(WorkerId)
  | rearrange(Layout)

pub type Refusal = nobody_free | already_resting | worker_is_off

pub const break_length = 15 * clock.minute

// A break that the manager has ordered, and the post to go back to.
data Break { ends: Int, post: Post }

// What a worker has been told, beside their post. Only this file changes it.
data WorkerOrders {
  ordered_break: Break? = none,
  is_sent_home: Bool = false,
  // They've been given a new post, and haven't left for it. Their job can't tell, since a restocker
  // who answers a call is away from their post too.
  is_yet_to_set_off: Bool = false,
}

// Someone who was sent home is off, and someone who's off has no break to come back from.
spec fn stays_out(post: Post, told: WorkerOrders) -> Bool {
  if post is :off { told.ordered_break is none } else { not told.is_sent_home }
}

fn WorkerOrders.note_setting_off(edit self) { @is_yet_to_set_off = false }

pub fn Day.is_sent_home(self, id: WorkerId) -> Bool { @orders[id].is_sent_home }

pub fn Day.obey(edit self, order: Order) uses nothing {
  // An order takes no time, and gets no work done.
  claim @now == old @now and @workers == old @workers and @shelves == old @shelves

  // Nor can any number of orders keep the day from ending.
  claim @left_to_do() == (old self).left_to_do()

  claim if succeeds and order is :send(id, :off) { @orders[id].is_sent_home }

  // No order brings in someone who's off, or who's due to leave.
  claim every id in 0..crew_size {
    if (old @posts).of[id] is :off { @posts.of[id] is :off }
  }

  if order is :send(id, _) | :take_break(id) and @posts.of[id] is :off {
    fail Refusal.worker_is_off
  }

  match order {
    :toggle_register(number) => if @posts.holder(:register(number)) is some(cashier) {
      @send(cashier, :shelves)
    } else {
      @send(@spare_worker() else fail Refusal.nobody_free, :register(number))
    }
    :send(id, :off) => {
      @send(id, :off)
      @orders[id].is_sent_home = true  // Unlike time off in the roster, this lasts all day.
    }
    :send(id, post) => @send(id, post)
    :take_break(id) => {
      post = @posts.of[id]
      if post is :rest { fail Refusal.already_resting }
      @send(id, :rest)
      @orders[id].ordered_break = Break { ends: @now + break_length, post }
    }
    :rearrange(changed) => @change_floor(@posts, changed)
  }

  @orders_given += 1
}

fn Day.send(edit self, id: WorkerId, post: Post) {
  proved require @posts.of[id] is not :off

  claim @posts.of[id] == post and @crowd.is_lined_up_from(old @crowd)
  claim every other in 0..crew_size {
    if (old @posts).of[other] is :off { @posts.of[other] is :off }
  }

  claim @orders[id].ordered_break is none

  var new_posts = copy @posts
  @assign(edit new_posts, id, post)
  @change_floor(new_posts, @layout)
}

// The posts and the layout change only here. Those who have no line, or whose line has closed or no
// longer takes their basket, then choose again.
fn Day.change_floor(edit self, new_posts: Posts, new_layout: Layout) {
  proved require every id in 0..crew_size { stays_out(new_posts.of[id], @orders[id]) }

  claim @posts == new_posts and @layout == new_layout
  claim @crowd.is_lined_up_from(old @crowd)

  choosing = @clear_lines_for(new_posts, new_layout)
  for id, post in new_posts.of {
    if post != @posts.of[id] {
      @orders[id].is_yet_to_set_off = @workers[id].job.post() != post
    }
  }

  @posts = new_posts
  @layout = new_layout
  @choose_again(choosing)
}

// The post that this worker has been given, until they set off for it.
pub fn Day.next_post(self, id: WorkerId) -> Post? {
  if @orders[id].is_yet_to_set_off { @posts.of[id] } else { none }
}

// The freshest restocker, or failing that, the freshest attendant.
fn Day.spare_worker(self) -> WorkerId? {
  for post in [Post.shelves, Post.kiosks] {
    candidates = posts.all_workers.filter(id => @posts.of[id] == post)
    if candidates.min_by(id => @workers[id].fatigue) is some(id) { return id }
  }

  none
}

// A new post ends any break that was ordered.
fn Day.assign(edit self, edit new_posts: Posts, id: WorkerId, post: Post) {
  new_posts.assign(id, post)
  @orders[id].ordered_break = none
}

// Whether this post is a register that's held by the worker whom the roster now names for it, even
// if they're still walking there.
fn Day.has_rostered_cashier(self, given: Posts, post: Post) -> Bool {
  cashier = given.holder(post) else return false
  post is :register(_) and @plan.roster[plan.slot_at(@now)].of[cashier] == post
}

fn Day.post_after_break(self, given: Posts, left: Post) -> Post {
  if @has_rostered_cashier(given, left) { :shelves } else { left }
}

// The post that the roster moves this worker to at this very second, if it moves them.
fn Day.roster_move(self, id: WorkerId) -> Post? {
  if not @are_doors_open() or @now % plan.slot_length != 0 or @orders[id].is_sent_home {
    return none
  }

  @plan.move_at(plan.slot_at(@now), id)
}

// This worker has the register that the roster names them for, or left it for a break that's over.
spec fn Day.is_due_at_register(self, id: WorkerId) -> Bool {
  rostered = @plan.roster[plan.slot_at(@now)].of[id]
  rostered is :register(_) and match @orders[id].ordered_break {
    none => @posts.of[id] == rostered
    some(taken) => @posts.of[id] is :rest and taken.ends <= @now and taken.post == rostered
  }
}

// This register has a cashier, and no move of their own is due.
spec fn Day.is_left_open(self, number: Register) -> Bool {
  is_half_hour = @now < clock.closing_time and @now % plan.slot_length == 0
  any id in 0..crew_size {
    @posts.of[id] == :register(number)
      and @orders[id].ordered_break is none
      and not (is_half_hour and @plan.move_at(plan.slot_at(@now), id) is not none)
  }
}

// Makes the moves that have come due, at the end of a break or by the roster.
fn Day.follow_schedule(edit self) {
  claim @left_to_do() == (old self).left_to_do()

  // Whoever has the register that the roster names them for keeps it, or gets it back if their own
  // break has just ended, no matter who else comes back.
  spec rostered = (old @plan).roster[plan.slot_at(old @now)]
  claim every id in 0..crew_size {
    if (old self).is_due_at_register(id) { @posts.of[id] == rostered.of[id] }
  }

  // No register closes unless the roster moves its cashier, whoever comes back from a break.
  claim every number: Register {
    if (old self).is_left_open(number) { @posts.is_open(number) }
  }

  var new_posts = copy @posts
  for id in 0..crew_size {
    invariant every other in 0..crew_size {
      if (old self).is_due_at_register(other)
          and ((old @orders)[other].ordered_break is none
            or (other < id and @roster_move(other) is none)) {
        new_posts.of[other] == rostered.of[other]
      }
    }

    invariant every number: Register {
      if (old self).is_left_open(number) {
        any other in 0..crew_size {
          new_posts.of[other] == :register(number)
            and @orders[other].ordered_break is none
            and @roster_move(other) is none
        }
      }
    }

    // Someone whom the roster is about to move mustn't displace their cover on the way.
    if @orders[id].ordered_break is some(taken)
        and taken.ends <= @now
        and @roster_move(id) is none {
      @assign(edit new_posts, id, @post_after_break(new_posts, taken.post))
    }
  }

  for id in 0..crew_size {
    invariant every other in 0..crew_size {
      if (old self).is_due_at_register(other) and (other < id or @roster_move(other) is none) {
        new_posts.of[other] == rostered.of[other]
      }
    }

    invariant every number: Register {
      if (old self).is_left_open(number) {
        any other in 0..crew_size {
          new_posts.of[other] == :register(number) and (other < id or @roster_move(other) is none)
        }
      }
    }

    if @roster_move(id) is some(post) { @assign(edit new_posts, id, post) }
  }

  if new_posts.of != @posts.of { @change_floor(new_posts, @layout) }
}
