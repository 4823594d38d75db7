// The state of the interface, and what the manager can do to it. This module knows nothing about
// keys or drawing.
import ./clock { Hour }
import ./day { Day, Order }
import ./forecast { Field, Forecast }
import ./money { Money, Price, Prices }
import ./plan { Plan, Slot }
import ./posts { Post, WorkerId }
import ./price_entry { PriceEntry }
import ./report { Report }
import ./shoppers

pub type Screen = forecast | plan | floor | report

// What can be in front of a screen.
pub type Overlay = help | money_help | ask_to_quit | ask_to_stop | ask_to_start_table

// The floor moves on this often.
pub const tick = 100ms

// How many times faster than life the day can run.
const speeds = [10, 30, 60, 120, 300, 900]

// A day that's being watched.
pub data Floor { day: Day, speed: Int = 60, is_paused: Bool = false, selected: WorkerId = 0 }

pub fn Floor.seconds_per_tick(self) -> Int { (tick * @speed).seconds() }

pub fn Floor.move_selection(edit self, rows: Int) {
  @selected = (@selected + rows).floor_mod(posts.crew_size)
}

pub fn Floor.change_speed(edit self, steps: Int) {
  current = speeds.find(@speed) else panic("the speed is one of the speeds")
  if speeds.get(current + steps) is some(next) { @speed = next }
}

// What the next digit does to the number under the cursor.
pub type NextDigit = replaces | extends

// How far that number has got. `before` is the forecast from before it was typed or erased.
pub type Typing = not_begun | begun(before: Forecast, next: NextDigit) | refused(warning: Text)

pub data ForecastCursor { hour: Hour = 0, field: Field = :customers, typing: Typing = :not_begun }

pub data RosterCursor { worker: WorkerId = 0, slot: Slot = 0 }

pub data App {
  screen: Screen = :forecast,
  overlay: Overlay? = none,
  forecast: Forecast = Forecast.weekday(),
  forecast_cursor: ForecastCursor = ForecastCursor {},
  prices: Prices = Prices {},
  // The forecast's cursor is on this price, and not in the hours.
  price_cursor: PriceEntry? = none,
  // Which stream of shoppers the forecast gives.
  day_number: Int = 1,
  plan: Plan = Plan.usual(),
  roster_cursor: RosterCursor = RosterCursor {},
  floor: Floor? = none,
  // The finished runs, which all met the shoppers of one forecast and day number.
  runs: List<Report> = [],
  runs_shoppers: (Forecast, Int)? = none,
  shown_run: Size = 0,
  shows_money: Bool = false,
  // Says why the last key was refused, or what else it changed.
  notice: Text = "",
}

pub fn App.move_in_forecast(edit self, hours: Int, field: Field) {
  hour = (@forecast_cursor.hour + hours).floor_mod(clock.open_hours)
  @forecast_cursor = ForecastCursor { hour, field }
  @price_cursor = none
}

pub fn App.move_to_price(edit self, price: Price) { @price_cursor = PriceEntry(price) }

// The wage is above the margin, and the hours go round on either side of them.
pub fn App.move_from_price(edit self, price: Price, rows: Int) {
  if Price.all.get(Int(price) + rows) is some(next) { return @move_to_price(next) }
  @forecast_cursor.hour = if rows > 0 { 0 } else { clock.open_hours - 1 }
  @price_cursor = none
}

pub fn App.type_in_price(edit self, key: Char) {
  edit entry = @price_cursor else panic("the cursor is on a price")
  entry.type_key(edit @prices, key) catch refusal { @notice = refusal_text(entry.price, refusal) }
}

pub fn App.erase_in_price(edit self) {
  edit entry = @price_cursor else panic("the cursor is on a price")
  entry.erase(edit @prices)
}

pub fn App.adjust_price(edit self, price: Price, change: Money) {
  if not @prices.set(price, @prices.get(price) + change) {
    @notice = refusal_text(price, :out_of_range)
  }
}

fn refusal_text(price: Price, refusal: price_entry.Refusal) -> Text {
  match refusal {
    :out_of_range => "{price.title} can be from 0.00 to {price.highest}."
    :too_many_decimals => "{price.title} can have only one point, and two decimals."
  }
}

fn App.entry(self) -> Int { @forecast.get(@forecast_cursor.hour, @forecast_cursor.field) }

fn App.set_entry(edit self, value: Int) -> Bool {
  field = @forecast_cursor.field
  if @forecast.set(@forecast_cursor.hour, field, value) { return true }
  @notice = "{field.title} can be from {field.lowest} to {field.highest}."
  false
}

// What comes back if the number under the cursor is refused. No key of that number changes it.
fn App.forecast_before(self) -> Forecast {
  if @forecast_cursor.typing is :begun(before, _) { before } else { @forecast }
}

pub fn App.type_digit(edit self, digit: Int) {
  claim @forecast_before() == (old self).forecast_before()
  claim @notice == old @notice or @forecast == (old self).forecast_before()

  value = match @forecast_cursor.typing {
    :not_begun | :begun(_, :replaces) => digit
    :begun(_, :extends) => @entry() * 10 + digit
    :refused(_) => return @repeat_refusal()
  }

  before = @forecast_before()
  if @set_entry(value) {
    @forecast_cursor.typing = :begun(before, :extends)
  } else {
    // A basket's leading 0 is too small by itself, but 05 is still 5.
    is_too_large = value > @forecast_cursor.field.highest
    @forecast_cursor.typing = if is_too_large { :refused(@notice) } else { :not_begun }
    @forecast = before
  }
}

// The digits after a point are refused with it, or 8.5 would become 85.
pub fn App.refuse_fraction(edit self) {
  claim @forecast_before() == @forecast == (old self).forecast_before()

  if @forecast_cursor.typing is :refused(_) { return @repeat_refusal() }
  @notice = "{@forecast_cursor.field.title} has to be a whole number."
  @forecast = @forecast_before()
  @forecast_cursor.typing = :refused(@notice)
}

// Erasing the only digit leaves the lowest value, which the next digit replaces.
pub fn App.erase_digit(edit self) {
  claim @forecast_before() == (old self).forecast_before()

  if @forecast_cursor.typing is :refused(_) { return @end_number() }
  rest = @entry() / 10
  @forecast_cursor.typing = :begun(@forecast_before(), if rest > 0 { :extends } else { :replaces })
  _ = @set_entry(if rest > 0 { rest } else { @forecast_cursor.field.lowest })
}

// Says again why the number under the cursor was refused, if it was.
pub fn App.repeat_refusal(edit self) {
  if @forecast_cursor.typing is :refused(warning) { @notice = warning }
  if @price_cursor is some(entry) and entry.refusal() is some(refusal) {
    @notice = refusal_text(entry.price, refusal)
  }
}

pub fn App.end_number(edit self) {
  @forecast_cursor.typing = :not_begun
  if @price_cursor?.price is some(price) { @move_to_price(price) }
}

pub fn App.adjust_entry(edit self, change: Int) { _ = @set_entry(@entry() + change) }

pub fn App.go_back_a_day(edit self) {
  if @day_number > 1 { @day_number -= 1 } else { @notice = "There's no day before day 1." }
}

pub fn App.move_in_roster(edit self, workers: Int, slots: Int) {
  @roster_cursor = RosterCursor {
    worker: (@roster_cursor.worker + workers).floor_mod(posts.crew_size),
    slot: (@roster_cursor.slot + slots).floor_mod(plan.slot_count),
  }
}

// The cursor moves on, so that holding a key down fills a stretch of the day.
pub fn App.write_post(edit self, post: Post) {
  RosterCursor { worker, slot } = @roster_cursor
  edit rostered = @plan.roster[slot]
  if post is :register(number) and rostered.holder(post) is some(other) and other != worker {
    @notice = "{posts.names[other]} had register {number + 1} then, and will restock instead."
  }

  rostered.assign(worker, post)
  if slot + 1 < plan.slot_count { @roster_cursor.slot += 1 }
}

pub fn App.run_day(edit self) {
  // The shoppers depend on the forecast and the day's number, and never on the plan.
  claim before Day.new(all, chosen) {
    all == shoppers.stream(old @forecast, old @day_number) and chosen == old @plan
  }

  @floor = Floor { day: Day.new(shoppers.stream(@forecast, @day_number), @plan) }
  @screen = :floor
}

pub fn App.play(edit self, seconds: Int) {
  edit watched = @floor else panic("no day is running")
  watched.day.advance(seconds)
  if watched.day.is_over() { @close_day(Report.of(watched.day)) }
}

pub fn App.skip_to_close(edit self) {
  // Every day ends, whatever its shoppers, its plan and the orders that were given.
  claim terminates

  while @screen is :floor {
    spec left = @left_to_do()

    decreases (Int(@screen is :floor), left.0, left.1, left.2, left.3, left.4)

    @play(clock.hour)
  }
}

spec fn App.left_to_do(self) -> (Int, Int, Int, Int, Int) {
  if @floor is some(watched) { watched.day.left_to_do() } else { (0, 0, 0, 0, 0) }
}

pub fn App.stop_day(edit self) {
  @floor = none
  @screen = :plan
}

pub fn App.next_run_starts_table(self) -> Bool { @runs_shoppers != some((@forecast, @day_number)) }

pub fn App.rerun_day(edit self) {
  if @next_run_starts_table() { @overlay = :ask_to_start_table } else { @run_day() }
}

fn App.close_day(edit self, take closing: Report) {
  if @next_run_starts_table() { @runs.clear() }
  @runs_shoppers = (@forecast, @day_number)
  @shown_run = @runs.size
  @shows_money = false
  @runs.push(closing)
  @floor = none
  @screen = :report
}

pub fn App.give(edit self, order: Order) {
  edit watched = @floor else panic("no day is running")
  watched.day.obey(order) catch refusal {
    @notice = match refusal {
      :nobody_free => "Nobody is free: everyone is at a register, on a break or off."
      :already_resting => "{posts.names[watched.selected]} is already on a break."
      :worker_is_off => "{posts.names[watched.selected]} is off, and takes no orders."
    }
  }
}

pub fn App.show_report(edit self) {
  if @runs.is_empty() {
    @notice = "There's no report until a day has been run."
  } else {
    @screen = :report
  }
}

pub fn App.shown_run_title(self) -> Text {
  (_, day_number) = @runs_shoppers else panic("there's a report only after a run")
  "run {@shown_run + 1} on day {day_number}"
}

pub fn App.move_in_runs(edit self, rows: Int) {
  @shown_run = (@shown_run + rows).floor_mod(@runs.size)
}

pub fn App.use_shown_plan(edit self) {
  @plan = @runs[@shown_run].plan
  @screen = :plan
  orders = @runs[@shown_run].orders_given
  if orders > 0 {
    given = orders.with_noun("order on the floor, which isn't", "orders on the floor, which aren't")
    @notice = "Run {@shown_run + 1} had {given} part of the plan."
  }
}
