// One day in the shop, played a second at a time. Nothing here is left to chance: a day follows
// from its shoppers, its plan and the manager's orders.
part day_shopping, day_lines, day_work, day_orders, day_ending

import ./choice { Chooser, Sight }
import ./clock
import ./crowd { Checkout, Crowd, Customer, Stall, Visit }
import ./layout { Kiosk, Layout, Line, Register, Station }
import ./plan { Plan }
import ./posts { Post, Posts, WorkerId, crew_size }
import ./shelves { Aisle, Shelf, aisle_count }
import ./shoppers { Delay, Luck, Shopper }
import ./worker { Job, Pace, Worker }

pub type Day {
  // Only an arrival, a shopping list or a delay that has come due may be read from here.
  stream: Frozen<List<Shopper>>,
  pub readonly plan: Plan,
  pub readonly now: Size = 0,
  pub readonly layout: Layout,
  pub readonly posts: Posts,
  pub readonly workers: [Worker; crew_size],
  pub readonly shelves: [Shelf; aisle_count],
  pub readonly crowd: Crowd = Crowd.new(),
  pub readonly orders_given: Size = 0,
  orders: [WorkerOrders; crew_size] = [WorkerOrders {}; crew_size],
  next_ticket: Int = 0,
}
  // Nothing that happens in a day changes its shoppers or its plan.
  claim every method { identical(@stream, old @stream) and @plan == old @plan }
  claim @crowd.entered <= @stream.size

  // Whoever is sent home stays off for the rest of the day, and no break's end brings anyone in.
  claim every method {
    every id in 0..crew_size {
      if (old @orders)[id].is_sent_home { @orders[id].is_sent_home }
    }
  }
  claim every id in 0..crew_size { stays_out(@posts.of[id], @orders[id]) }

  // Going off takes no walk.
  claim every one in @workers { one.job is not :walking(:off, _) }

  // Every item that a shopper came for is counted exactly once.
  claim @items_counted() == @items_come_for()

  // No shelf ever gets back more than was abandoned of its own goods.
  claim every aisle: Aisle { @shelves[Int(aisle)].returned <= @abandoned_from(aisle) }

  // A checkout has one shopper at a time.
  claim every station: Station { @crowd.payers_at(station) <= 1 }

  // Two workers never stand at one register, and nobody pays at a register that has no cashier.
  claim every number: Register {
    @crowd.payers_at(:register(number)) <= @workers.count(one => one.job == :checking(number)) <= 1
  }

  // A shopper who's being helped at a self-checkout has exactly one helper, and no other has any.
  claim every number: Kiosk {
    @crowd.helped_at(number) == @workers.count(one => one.job == :helping(number))
  }

  // A case is only fetched for a shelf that has room for it, and only one at a time.
  claim every aisle: Aisle {
    @workers.count(one => one.job is :stocking(taken, _) and taken == aisle)
      <= if @shelves[Int(aisle)].has_room_for_case() { 1 } else { 0 }
  }

  // Nobody stands in a line that's closed, or in an express lane with too many items.
  claim every customer in @crowd.inside { may_stand(customer.visit, @posts, @layout) }

// The shoppers must be in the order that they arrive.
pub fn Day.new(take stream: List<Shopper>, chosen: Plan) -> Day uses nothing {
  claim result.stream == old stream and result.plan == chosen

  first_posts = chosen.roster[0]
  var workers = [Worker { job: :resting }; crew_size]
  for id, post in first_posts.of { workers[id].job = Job.at(post) }
  var full_shelves = [Shelf.full(:produce); aisle_count]
  for aisle in Aisle.all { full_shelves[Int(aisle)] = Shelf.full(aisle) }

  Day {
    stream: Frozen.of(stream),
    plan: chosen,
    layout: chosen.layout,
    posts: first_posts,
    workers,
    shelves: full_shelves,
  }
}

pub fn Day.are_doors_open(self) -> Bool { @now < clock.closing_time }

// Those who are inside at closing time still finish their shopping.
pub fn Day.is_over(self) -> Bool { not @are_doors_open() and @crowd.inside.is_empty() }

// Plays this many seconds, or as many as the day has left.
pub fn Day.advance(edit self, seconds: Int) uses nothing {
  claim @now - old @now == Day.step.calls.size

  // Playing on brings the end nearer, at any speed (day_ending.stet).
  claim terminates
  claim @left_to_do() <= (old self).left_to_do()
  claim if seconds > 0 and not (old self).is_over() { @left_to_do() < (old self).left_to_do() }

  for _ in 0..seconds {
    if @is_over() { return }
    @step()
  }
}

fn Day.step(edit self) {
  // Each worker gets one turn in each second.
  claim @now == old @now + 1
  claim every id in 0..crew_size { Day.work(id: id).calls.size == 1 }

  // The second is counted for everyone who spent it in the shop, and for nobody else.
  claim every id in 0..crew_size {
    @workers[id].seconds_in_shop
      == (old @workers)[id].seconds_in_shop + Int(@workers[id].job is not :off)
  }

  claim terminates
  claim (old self).is_over() or @left_to_do() < (old self).left_to_do()

  @admit_arrivals()
  @move_shoppers()
  @fill_kiosks()

  // This is settled before anyone's turn, or a restocker could turn back for a cashier who has just
  // finished with a shopper, and won't set off until the next second.
  called = @called_from_aisles()
  proof needed_worker_is_there(self)
  for id in 0..crew_size {
    invariant @is_no_further_back_than(old self)
    invariant if not @has_moved_on_from(old self) and (old @crowd).inside.first() is some(first) {
      @is_held_up(first.visit) and @has_worker_for(first.visit, id)
    }

    @work(id, is_called: called == id)
  }

  for edit each_worker in @workers { each_worker.pass_second() }
  if @are_doors_open() {
    for edit shelf in @shelves { shelf.note_if_empty() }
  }

  @now += 1
  @follow_schedule()
}
