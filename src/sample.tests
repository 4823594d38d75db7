// Made-up shoppers and days for tests, and ways to play those days and look at them.
import ./clock
import ./crowd { Checkout }
import ./day { Day }
import ./forecast { Forecast }
import ./layout { Layout }
import ./plan { Plan }
import ./posts { Post, WorkerId }
import ./report { Report }
import ./shelves { Aisle, Shelf }
import ./shoppers { Delay, Habits, Luck, Shopper }

pub const no_kiosks = Layout { kiosks: 0 }

// A patient shopper who has filled a basket from the pantry at this time, 10 minutes or more after
// opening, and who won't use a self-checkout.
pub fn ready_at(time: Int, items: Size) -> Shopper {
  Shopper {
    arrival: time - 20 - 15 * items,
    wants: [0, 0, items, 0, 0, 0],
    habits: Habits { patience: clock.hour, uses_kiosks: false },
  }
}

pub fn with_patience(shopper: Shopper, seconds: Int) -> Shopper {
  Shopper { ..shopper, habits: Habits { ..shopper.habits, patience: seconds } }
}

pub fn with_price_check(shopper: Shopper, seconds: Int) -> Shopper {
  Shopper { ..shopper, luck: Luck(at_register: Delay { trouble: :price_check, seconds }) }
}

// A shopper who'll use a self-checkout, and will need this many seconds of help there.
pub fn needing_help(shopper: Shopper, seconds: Int) -> Shopper {
  Shopper {
    ..shopper,
    habits: Habits { ..shopper.habits, uses_kiosks: true },
    luck: Luck(at_kiosk: Delay { trouble: :bagging_area, seconds }),
  }
}

// The shoppers' ids follow the order in which they arrive. A worker who has no row is off.
pub fn day_of(all: [Shopper], rows: [Str], chosen: Layout = no_kiosks) -> Day {
  var all_rows: [Str; posts.crew_size] = ["o"; posts.crew_size]
  for id, row in rows { all_rows[id] = row }
  Day.new(all.sorted_by(shopper => shopper.arrival), Plan.of_rows(all_rows, chosen))
}

pub const cleo = 2
pub const dev = 3
pub const eli = 4
pub const fay = 5

// A change to a roster, which puts a worker at a post between these times.
pub data Spell { worker: WorkerId, post: Post, from: Int = 0, until: Int = clock.closing_time }

// The weekday forecast's first day with the inherited plan, but for whatever is given.
pub fn usual_day(
  chosen: Layout = Layout {},
  spells: [Spell] = [],
  expected: Forecast = Forecast.weekday(),
  day_number: Int = 1,
) -> Day {
  var changed = Plan { ..Plan.usual(), layout: chosen }
  for spell in spells {
    for slot in spell.from / plan.slot_length..spell.until / plan.slot_length {
      changed.roster[slot].assign(spell.worker, spell.post)
    }
  }

  Day.new(shoppers.stream(expected, day_number), changed)
}

pub fn off_all_day(absent: [WorkerId]) -> List<Spell> {
  absent.map(id => Spell { worker: id, post: :off })
}

// The time at which the clock on the wall shows this.
pub fn wall_time(hour: Int, minute: Int) -> Int {
  (hour - clock.opening_hour) * clock.hour + minute * clock.minute
}

pub fn play_until(edit played: Day, time: Int) { played.advance(time - played.now) }

pub fn play_to_end(edit played: Day) {
  play_until(edit played, wall_time(24, 0))
  expect played.is_over()
}

pub fn report_of(take today: Day) -> Report {
  play_to_end(edit today)
  Report.of(today)
}

// Where the shopper with a basket of this size is, in a word or two.
pub fn where_is(played: Day, items: Int) -> Text {
  if played.crowd.departed.first_where(gone => gone.visit.cart.items == items) is some(gone) {
    return gone.outcome.name
  }

  customer =
    played.crowd.inside.first_where(inside => inside.visit.cart.items == items) else return "absent"
  match customer.visit.place {
    :browsing(_, _) => "browsing"
    :stranded(_) => "stranded"
    :queued(:lane(number), _) => "lane {number + 1}"
    :queued(:merged, _) => "merged line"
    :queued(:kiosks, _) => "kiosk line"
    :paying(Checkout { station: :register(number), .. }) => "register {number + 1}"
    :paying(Checkout { station: :kiosk(number), .. }) => "kiosk {number + 1}"
  }
}

// The items, the wait and the time of leaving of each who has left.
pub fn exits(played: Day) -> List<(Int, Int, Int)> {
  played.crowd.departed.map(gone => (gone.visit.cart.items, gone.visit.waited, gone.time))
}

pub fn pantry(played: Day) -> Shelf { played.shelves[Int(Aisle.pantry)] }

// The items that were sold, left in carts, missed and put back.
pub fn item_counts(run: Report) -> (Int, Int, Int, Int) {
  (run.items_sold, run.items_left_in_carts, run.items_missed(), run.items_returned())
}

pub const one_register: [Str; 1] = ["1"]
pub const two_registers: [Str; 2] = ["1", "2"]
