// The screen on which the manager plans the layout, and each worker's day.
import extra/term_ui as ui
import extra/tui { Frame, Style }
import ./app { App }
import ./clock
import ./draw
import ./forecast { Forecast }
import ./layout_bar
import ./plan { Plan, Slot, slot_count }
import ./posts { Post, WorkerId }

const chart_row = 5
const chart_height = 4
const hours_row = chart_row + chart_height
const registers_row = hours_row + 1 + posts.crew_size
const first_column = 7
const slot_width = 3

pub fn handle_keys(edit app: App) {
  if ui.is_pressed(:up) { app.move_in_roster(-1, 0) }
  if ui.is_pressed(:down) { app.move_in_roster(1, 0) }
  if ui.is_pressed(:left) { app.move_in_roster(0, -1) }
  if ui.is_pressed(:right) { app.move_in_roster(0, 1) }
  for post in plan.all_posts {
    if ui.is_pressed(:char(plan.symbol(post))) { app.write_post(post) }
  }

  if layout_bar.handle_keys(app.plan.layout) is some(changed) { app.plan.layout = changed }
  if ui.is_pressed(:char('f')) { app.screen = :forecast }
  if ui.is_pressed(:char('c')) { app.show_report() }
  if ui.is_pressed(:char('r')) { app.run_day() }
}

pub fn paint(edit frame: Frame, app: App) {
  draw.title_bar(edit frame, "Plan")
  frame.put(0, 2, " ", draw.plain)
  layout_bar.append(edit frame, app.plan.layout)
  draw.heading(edit frame, 4, "Roster")
  draw.right(edit frame, frame.columns - 1, 4, " {hours_text(app.plan)} rostered ", draw.strong)
  paint_demand(edit frame, app.forecast())
  for id in posts.all_workers { paint_worker(edit frame, app, id) }

  frame.put(1, registers_row, "Open", draw.faint)
  for slot, rostered in app.plan.roster {
    open = rostered.of.count(post => post is :register(_))
    frame.put(
      column_of(slot),
      registers_row,
      " {open} ",
      if open == 0 { draw.alarm } else { draw.faint },
    )
  }

  cursor = app.roster_cursor
  frame.put(
    1,
    registers_row + 2,
    "{posts.names[cursor.worker]}, {times_of(cursor.slot)}: ",
    draw.strong,
  )
  frame.append(duty_text(app.plan.roster[cursor.slot].of[cursor.worker]), draw.plain)
  frame.put(1, registers_row + 4, "Workers slow down after 3½ hours without a break.", draw.faint)

  draw.key_row(edit frame, 2, [
    ("↑↓←→", "move"),
    ("1-4", "register"),
    ("s", "shelves"),
    ("h", "help at self-checkouts"),
    ("b", "break"),
    ("o", "off"),
  ])
  draw.key_row(edit frame, 1, [("r", "run the day"), ("f", "forecast"), ("c", "closing report")])
}

fn column_of(slot: Int) -> Int { first_column + slot * slot_width }

fn hours_text(shown: Plan) -> Text {
  slots = shown.slots_rostered()
  if slots % 2 == 0 { (slots / 2).with_noun("hour", "hours") } else { "{slots / 2}.5 hours" }
}

fn times_of(slot: Slot) -> Text {
  "{clock.time_of_day(slot * plan.slot_length)} to {clock.time_of_day((slot + 1) * plan.slot_length)}"
}

// A chart of the items that are expected in each hour, above the roster's columns.
fn paint_demand(edit frame: Frame, expected: Forecast) {
  frame.put(1, hours_row - 1, "Items", draw.faint)
  blocks = [" ", "▁", "▂", "▃", "▄", "▅", "▆", "▇", "█"]
  for hour, demand in expected.hours {
    column = column_of(2 * hour)
    frame.put(column, hours_row, clock.time_of_day(hour * clock.hour), draw.faint)
    if demand.items() == 0 { continue }
    eighths = (demand.items() * chart_height * 8).ceil_div(expected.most_items())
    for level in 0..chart_height {
      block = blocks[(eighths - 8 * level).clamp(0, 8)]
      frame.put(column, hours_row - 1 - level, block.repeat(2 * slot_width - 1), draw.accent)
    }
  }
}

fn paint_worker(edit frame: Frame, app: App, id: WorkerId) {
  row = hours_row + 1 + id
  frame.put(1, row, posts.names[id], draw.plain)
  for slot in 0..slot_count {
    post = app.plan.roster[slot].of[id]
    if app.roster_cursor.worker == id and app.roster_cursor.slot == slot {
      frame.put(column_of(slot), row, "[{plan.symbol(post)}]", draw.chosen)
    } else {
      frame.put(column_of(slot), row, " {plan.symbol(post)} ", style_of(post))
    }
  }
}

table style_of(post: Post) -> Style {
  :register(_) => Style { color: :black, background: :green }
  :kiosks      => Style { color: :black, background: :cyan }
  :shelves     => Style { dim: true }
  :rest        => Style { color: :black, background: :yellow }
  :off         => Style { color: :blue }
}

fn duty_text(post: Post) -> Text {
  match post {
    :register(number) => "at register {number + 1}"
    :kiosks => "helping at the self-checkouts"
    :shelves => "restocking the shelves"
    :rest => "on a break"
    :off => "off"
  }
}
