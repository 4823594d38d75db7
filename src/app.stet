// The state of the interface, and what the manager can do to it. This module knows nothing about
// keys or drawing.
import ./cell
import ./clock
import ./day { Day, Order }
import ./forecast { Forecast }
import ./form { Form }
import ./money { Prices }
import ./plan { Plan, Slot }
import ./posts { Post, WorkerId }
import ./report { Report }
import ./runs { Runs, Turnout }
import ./shoppers

pub type Screen = forecast | plan | floor | report

// What can be in front of a screen.
pub type Overlay = help | money_help | ask_to_quit | ask_to_stop | ask_to_start_table

// The floor moves on this often.
pub const tick = 100ms

// How many times faster than life the day can run.
const speeds = [10, 30, 60, 120, 300, 900]

// A day that's being watched.
pub data Floor { day: Day, speed: Int = 60, is_paused: Bool = false, selected: WorkerId = 0 }

pub fn Floor.seconds_per_tick(self) -> Int { (tick * @speed).seconds() }

pub fn Floor.move_selection(edit self, rows: Int) {
  @selected = (@selected + rows).floor_mod(posts.crew_size)
}

pub fn Floor.change_speed(edit self, steps: Int) {
  current = speeds.find(@speed) else panic("the speed is one of the speeds")
  if speeds.get(current + steps) is some(next) { @speed = next }
}

pub data RosterCursor { worker: WorkerId = 0, slot: Slot = 0 }

pub data App {
  screen: Screen = :forecast,
  overlay: Overlay? = none,
  // The forecast and the prices.
  form: Form = Form(),
  // Which stream of shoppers the forecast gives.
  day_number: Int = 1,
  plan: Plan = Plan.usual(),
  roster_cursor: RosterCursor = RosterCursor {},
  floor: Floor? = none,
  // This is none until a day has been run to its end.
  runs: Runs? = none,
  shows_money: Bool = false,
  // Says why the last key was refused, or what else it changed.
  notice: Text = "",
}

pub fn App.forecast(self) -> Forecast { @form.numbers.forecast }

pub fn App.prices(self) -> Prices { @form.numbers.prices }

// The key is a digit or a point.
pub fn App.type_in_form(edit self, key: Char) {
  // If it brings a warning, the number has changed nothing.
  claim @notice == old @notice or @form.numbers == (old @form).numbers_before()

  @form.type_key(key) catch refusal { @warn_of(refusal) }
}

pub fn App.adjust_in_form(edit self, units: Int) {
  @form.adjust(units) catch refusal { @warn_of(refusal) }
}

// Says why the number under the cursor was refused.
pub fn App.warn_of(edit self, refusal: cell.Refusal) { @notice = @form.cell().warning(refusal) }

pub fn App.go_back_a_day(edit self) {
  if @day_number > 1 { @day_number -= 1 } else { @notice = "There's no day before day 1." }
}

pub fn App.move_in_roster(edit self, workers: Int, slots: Int) {
  @roster_cursor = RosterCursor {
    worker: (@roster_cursor.worker + workers).floor_mod(posts.crew_size),
    slot: (@roster_cursor.slot + slots).floor_mod(plan.slot_count),
  }
}

// The cursor moves on, so that holding a key down fills a stretch of the day.
pub fn App.write_post(edit self, post: Post) {
  RosterCursor { worker, slot } = @roster_cursor
  edit rostered = @plan.roster[slot]
  if post is :register(number) and rostered.holder(post) is some(other) and other != worker {
    @notice = "{posts.names[other]} had register {number + 1} then, and will restock instead."
  }

  rostered.assign(worker, post)
  if slot + 1 < plan.slot_count { @roster_cursor.slot += 1 }
}

pub fn App.run_day(edit self) {
  // The shoppers depend on the forecast and the day's number, and never on the plan.
  claim before Day.new(all, chosen) {
    all == shoppers.stream((old self).forecast(), old @day_number) and chosen == old @plan
  }

  @floor = Floor { day: Day.new(shoppers.stream(@forecast(), @day_number), @plan) }
  @screen = :floor
}

pub fn App.play(edit self, seconds: Int) {
  edit watched = @floor else panic("no day is running")
  watched.day.advance(seconds)
  if watched.day.is_over() { @close_day(Report.of(watched.day)) }
}

pub fn App.skip_to_close(edit self) {
  // Every day ends, whatever its shoppers, its plan and the orders that were given.
  claim terminates

  while @screen is :floor {
    spec left = @left_to_do()

    decreases (Int(@screen is :floor), left.0, left.1, left.2, left.3, left.4)

    @play(clock.hour)
  }
}

spec fn App.left_to_do(self) -> (Int, Int, Int, Int, Int) {
  if @floor is some(watched) { watched.day.left_to_do() } else { (0, 0, 0, 0, 0) }
}

pub fn App.stop_day(edit self) {
  @floor = none
  @screen = :plan
}

fn App.turnout(self) -> Turnout { Turnout { forecast: @forecast(), day_number: @day_number } }

pub fn App.next_run_starts_table(self) -> Bool { @runs?.turnout != @turnout() }

pub fn App.rerun_day(edit self) {
  if @next_run_starts_table() { @overlay = :ask_to_start_table } else { @run_day() }
}

fn App.close_day(edit self, take closing: Report) {
  if @next_run_starts_table() {
    @runs = Runs(@turnout(), closing)
  } else {
    @reported_runs().add(closing)
  }

  @shows_money = false
  @floor = none
  @screen = :report
}

pub fn App.give(edit self, order: Order) {
  edit watched = @floor else panic("no day is running")
  watched.day.obey(order) catch refusal {
    @notice = match refusal {
      :nobody_free => "Nobody is free: everyone is at a register, on a break or off."
      :already_resting => "{posts.names[watched.selected]} is already on a break."
      :worker_is_off => "{posts.names[watched.selected]} is off, and takes no orders."
    }
  }
}

pub fn App.show_report(edit self) {
  if @runs is none {
    @notice = "There's no report until a day has been run."
  } else {
    @screen = :report
  }
}

pub fn App.reported_runs(self) -> edit Runs {
  @runs else panic("there's a report only after a run")
}

pub fn App.use_shown_plan(edit self) {
  finished = @reported_runs()
  @plan = finished.shown_report().plan
  @screen = :plan
  orders = finished.shown_report().orders_given
  if orders > 0 {
    given = orders.with_noun("order on the floor, which isn't", "orders on the floor, which aren't")
    @notice = "Run {finished.shown + 1} had {given} part of the plan."
  }
}
