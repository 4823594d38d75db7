// Everyone who has entered the shop. Only this module can add or remove a shopper, and it's proved
// never to lose one or count one twice.
import ./cart { Cart }
import ./layout { Kiosk, Line, Station }
import ./shelves { Aisle }
import ./shoppers { Habits, Trouble }

// A checkout that has stopped. `helped` is the seconds that a worker has spent on it so far. How
// many it needs is part of the shopper's luck, which is kept out of the crowd.
pub data Stall { trouble: Trouble, since: Int, helped: Size = 0 }

pub data Checkout { station: Station, effort: Int = 0, stall: Stall? = none }

// A fresh cashier takes 2.5 seconds over an item, and 35 over the payment.
const effort_per_item = 10
const effort_to_pay = 140

// A self-checkout calls until a worker begins to help.
pub fn Checkout.calling_since(self) -> Int? {
  if @station is :kiosk(_) and @stall is some(stall) and stall.helped == 0 {
    stall.since
  } else {
    none
  }
}

pub fn Checkout.unscanned(self, items: Size) -> Size { max(items - @effort / effort_per_item, 0) }

// A delay begins when half of the basket has been scanned.
pub fn Checkout.is_half_done(self, items: Size) -> Bool { 2 * @effort >= items * effort_per_item }

pub fn Checkout.is_paid(self, items: Size) -> Bool {
  @effort >= items * effort_per_item + effort_to_pay
}

pub spec fn Checkout.effort_left(self, items: Size) -> Int {
  max(items * effort_per_item + effort_to_pay - @effort, 0)
}

pub type Place =
  | browsing(aisle: Aisle, until: Int)
  | stranded(ticket: Int)            // ready to pay, with no open line that they can use
  | queued(line: Line, ticket: Int)  // the lowest ticket is at the front
  | paying(Checkout)

pub spec fn Place.is_waiting_to_pay(self) -> Bool { self is :stranded(_) | :queued(_, _) }

pub data Visit {
  place: Place,
  habits: Habits,
  cart: Cart = Cart(),
  // The seconds spent stranded, in a line, or at a self-checkout that's calling for help.
  waited: Size = 0,
  switches: Size = 0,
}

// `id` is the shopper's position in the day's stream.
pub data Customer { id: Size, visit: Visit }

pub type Outcome = served | gave_up | found_nothing

// `visit` is as it was when they left.
pub data Departure { id: Size, visit: Visit, outcome: Outcome, time: Int }

pub type Crowd {
  pub readonly entered: Size = 0,
  pub readonly inside: List<Customer> = [],
  pub readonly departed: List<Departure> = [],
}
  // Everyone who entered is counted exactly once, and nobody else is counted.
  claim every id: Int {
    @inside.count(customer => customer.id == id) + @departed.count(gone => gone.id == id)
      == if 0 <= id < @entered { 1 } else { 0 }
  }
  claim @inside.size + @departed.size == @entered

pub spec fn Crowd.payers_at(self, station: Station) -> Int {
  @inside.count(
    customer => customer.visit.place is :paying(checkout) and checkout.station == station
  )
}

// Those at this self-checkout whom a worker has begun to help.
pub spec fn Crowd.helped_at(self, number: Kiosk) -> Int {
  @inside.count(
    customer => customer.visit.place is :paying(checkout)
      and checkout.station == :kiosk(number)
      and checkout.stall is some(stall)
      and stall.helped > 0
  )
}

pub spec fn Crowd.is_calling(self, number: Kiosk) -> Bool {
  @helped_at(number) == 0 and any customer in @inside {
    customer.visit.place is :paying(checkout)
      and checkout.station == :kiosk(number)
      and checkout.stall is not none
  }
}

// Some self-checkout has had no help since it stalled, at this time or earlier.
pub spec fn Crowd.has_call_from(self, time: Int) -> Bool {
  any customer in @inside {
    customer.visit.place is :paying(checkout)
      and checkout.station is :kiosk(_)
      and checkout.stall is some(stall)
      and stall.helped == 0
      and stall.since <= time
  }
}

// Nothing has changed but the visit at this position in `inside`.
pub spec fn Crowd.is_same_but_for(self, at: Size, before: Crowd) -> Bool {
  @entered == before.entered
    and @departed == before.departed
    and at < @inside.size == before.inside.size
    and @inside[at].id == before.inside[at].id
    and every other in 0..@inside.size { other == at or @inside[other] == before.inside[other] }
}

// Nothing has changed but where those who are waiting to pay stand, and how often they've switched.
pub spec fn Crowd.is_lined_up_from(self, before: Crowd) -> Bool {
  @entered == before.entered
    and @departed == before.departed
    and @inside.size == before.inside.size
    and every at in 0..@inside.size { is_same_but_for_line(@inside[at], before.inside[at]) }
}

spec fn is_same_but_for_line(now: Customer, before: Customer) -> Bool {
  if not before.visit.place.is_waiting_to_pay() { return now == before }
  now.id == before.id
    and now.visit.place.is_waiting_to_pay()
    and now.visit == Visit { ..before.visit, place: now.visit.place, switches: now.visit.switches }
}

pub fn Crowd.new() -> Crowd { Crowd {} }

pub fn Crowd.enter(edit self, visit: Visit) {
  claim @inside == old @inside + [Customer { id: old @entered, visit }]
  claim @departed == old @departed

  @inside.push(Customer { id: @entered, visit })
  @entered += 1
}

// `at` is a position in `inside`.
pub fn Crowd.update(edit self, at: Size, visit: Visit) {
  require at < @inside.size

  claim @is_same_but_for(at, old self) and @inside[at].visit == visit

  @inside[at].visit = visit
}

pub fn Crowd.leave(edit self, at: Size, outcome: Outcome, time: Int) {
  require at < @inside.size

  spec leaver = (old @inside)[at]
  claim @entered == old @entered
  claim @departed
    == old @departed + [Departure { id: leaver.id, visit: leaver.visit, outcome, time }]
  claim every station: Station { @payers_at(station) <= (old self).payers_at(station) }

  customer = @inside.remove(at)
  @departed.push(Departure { id: customer.id, visit: customer.visit, outcome, time })
}

pub data Tally { entered: Size, inside: Size, served: Size, gone_without_buying: Size }

pub fn Crowd.tally(self) -> Tally {
  claim result.entered == @entered and result.inside == @inside.size
  claim result.served == @departed.count(gone => gone.outcome is :served)
  claim result.inside + result.served + result.gone_without_buying == result.entered

  Tally {
    entered: @entered,
    inside: @inside.size,
    served: @departed.count(gone => gone.outcome is :served),
    gone_without_buying: @departed.count(gone => gone.outcome is not :served),
  }
}

test "a shopper is inside until they leave, and then is served or gone without buying" {
  var crowd = Crowd.new()
  visit = Visit { place: :stranded(0), habits: Habits { patience: 60, uses_kiosks: false } }
  for _ in 0..4 { crowd.enter(visit) }
  var laden = copy visit
  laden.cart.add(:pantry, 7)
  crowd.update(2, laden)
  crowd.leave(1, :gave_up, 10)
  crowd.leave(1, :served, 20)
  crowd.leave(0, :found_nothing, 30)
  expect crowd.tally() == Tally { entered: 4, inside: 1, served: 1, gone_without_buying: 2 }
  expect crowd.departed.map(gone => (gone.id, gone.visit.cart.items)) == [(1, 0), (2, 7), (0, 0)]
  expect crowd.inside[0].id == 3
}
