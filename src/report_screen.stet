// The closing report of one run, above a table that compares all the runs with these shoppers.
import extra/term_ui as ui
import extra/tui { Frame }
import ./app { App }
import ./clock { minute }
import ./draw
import ./layout { Layout }
import ./money_page
import ./report { Report }
import ./runs { Runs }
import ./runs_table
import ./shelves { Aisle }
import ./shoppers

const lists_row = 3
const shelves_column = 42
const hours_row = 11

pub fn handle_keys(edit app: App) {
  if ui.is_pressed(:up) { app.reported_runs().move_shown(-1) }
  if ui.is_pressed(:down) { app.reported_runs().move_shown(1) }
  if ui.is_pressed(:char('m')) { app.shows_money = not app.shows_money }
  if ui.is_pressed(:char('p')) { app.screen = :plan }
  if ui.is_pressed(:char('u')) { app.use_shown_plan() }
  if ui.is_pressed(:char('f')) { app.screen = :forecast }
  if ui.is_pressed(:char('r')) { app.rerun_day() }
}

pub fn paint(edit frame: Frame, app: App) {
  if app.shows_money {
    money_page.paint(edit frame, app.reported_runs(), app.prices())
  } else {
    paint_first_page(edit frame, app.reported_runs())
  }

  if app.next_run_starts_table() {
    warning = "The forecast's hours or day have changed, so the next run starts a new table."
    frame.put(1, frame.rows - 3, warning, draw.warning)
  }

  draw.key_row(edit frame, 2, [
    ("p", "change the plan"),
    ("r", "rerun the day"),
    ("↑↓", "see a run"),
    ("u", "use its plan"),
  ])
  other_page = if app.shows_money { "waits and shelves" } else { "money" }
  draw.key_row(edit frame, 1, [("m", other_page), ("f", "forecast")])
}

fn paint_first_page(edit frame: Frame, finished: Runs) {
  shown = finished.shown_report()
  draw.title_bar(edit frame, "Closing report for {finished.shown_title()}")
  draw.tally(edit frame, 1, shown.tally)
  frame.put(1, 2, "{shown.all_day.gave_up.with_commas()} abandoned a cart, ", draw.plain)
  frame.append("{shown.found_nothing.with_commas()} found nothing to buy, ", draw.plain)
  frame.append(shown.switches.with_noun("switch of line", "switches of line"), draw.plain)
  paint_longest(edit frame, shown)
  paint_shelves(edit frame, shown)
  paint_hours(edit frame, shown)
  paint_runs(edit frame, finished)
}

fn paint_longest(edit frame: Frame, shown: Report) {
  draw.heading(edit frame, lists_row, "Longest waits")
  if shown.longest.is_empty() {
    frame.put(1, lists_row + 1, "Nobody had to wait.", draw.good)
  }

  for position, gone in shown.longest {
    row = lists_row + 1 + position
    frame.put(1, row, clock.span_with_units(gone.visit.waited).pad_start(6), draw.strong)
    frame.append(" {shoppers.name(gone.id).pad_end(7)} ", draw.plain)
    if gone.outcome is :served {
      frame.append("bought", draw.good)
    } else {
      frame.append("  left", draw.bad)
    }

    frame.append(" {gone.visit.cart.items.with_noun("item", "items")} ", draw.plain)
    frame.append("at {clock.time_of_day(gone.time)}", draw.faint)
  }
}

// The aisles that ran out, with how long they stood empty while the doors were open.
fn paint_shelves(edit frame: Frame, shown: Report) {
  frame.put(shelves_column - 1, lists_row, " Shelves left empty ", draw.strong)
  ran_out = Aisle.all.filter(aisle => shown.shelves[Int(aisle)].first_empty is not none)
  if ran_out.is_empty() {
    return frame.put(shelves_column, lists_row + 1, "No shelf ran out.", draw.good)
  }

  frame.put(shelves_column, lists_row + 1, "         first     for  missed at end", draw.faint)
  for position, aisle in ran_out {
    row = lists_row + 2 + position
    shelf = shown.shelves[Int(aisle)]
    frame.put(shelves_column, row, aisle.title, draw.plain)
    first = shelf.first_empty else panic("this shelf ran out")
    draw.right(edit frame, shelves_column + 14, row, clock.time_of_day(first))
    draw.right(edit frame, shelves_column + 22, row, minutes_text(shelf.seconds_empty))
    draw.right(edit frame, shelves_column + 30, row, shelf.missed.with_commas())
    if shelf.stock == 0 {
      draw.right(edit frame, shelves_column + 37, row, "empty", draw.bad)
    } else {
      draw.right(edit frame, shelves_column + 37, row, "{shelf.percent_full()}%")
    }
  }
}

fn minutes_text(seconds: Int) -> Text {
  if seconds < minute { "<1 min" } else { "{(seconds + minute / 2) / minute} min" }
}

expect [0, 59, 89, 90].map(minutes_text) == ["<1 min", "<1 min", "1 min", "2 min"]

fn paint_hours(edit frame: Frame, shown: Report) {
  frame.put(1, hours_row, "Hour", draw.strong)
  frame.put(1, hours_row + 1, "Wait", draw.plain)
  frame.put(1, hours_row + 2, "Gave up", draw.plain)
  for hour, waits in shown.by_hour {
    end = 13 + 6 * hour
    draw.right(edit frame, end, hours_row, "{clock.opening_hour + hour}h", draw.faint)
    if waits.mean is some(mean) {
      style = draw.by_severity(mean, 2 * minute, 5 * minute)
      draw.right(edit frame, end, hours_row + 1, clock.span(mean), style)
    }

    lost = if waits.gave_up > 0 { draw.bad } else { draw.faint }
    draw.right(edit frame, end, hours_row + 2, "{waits.gave_up}", lost)
  }
}

fn layout_text(shown: Layout) -> Text {
  lines = if shown.is_merged { "merged" } else { "separate" }
  express = if shown.express_lanes > 0 {
    ", {shown.express_lanes} ≤{shown.express_limit}"
  } else {
    ""
  }

  "{lines}{express}, {shown.kiosks} self"
}

fn run_columns(described: Str, figures: [Text]) -> Text {
  described.pad_end(24) + figures.map(figure => figure.pad_start(8)).join("")
}

fn paint_runs(edit frame: Frame, finished: Runs) {
  titles: List<Text> = ["Orders", "Served", "Gone", "Mean", "Longest", "Missed"]
  runs_table.paint(edit frame, finished, run_columns("Planned lines", titles), position => {
    run = finished.reports[position]
    figures: List<Text> = [
      "{run.orders_given}",
      "{run.tally.served}",
      "{run.tally.gone_without_buying}",
      if run.all_day.mean is some(mean) { clock.span_with_units(mean) } else { "-" },
      clock.span_with_units(run.longest_wait()),
      "{run.items_missed()}",
    ]

    run_columns(layout_text(run.plan.layout), figures)
  })
}
