// The screen on which the manager enters each hour's customers and typical basket.
import extra/term_ui as ui
import extra/tui { Frame }
import ./app { App }
import ./clock { Hour }
import ./draw
import ./forecast { Field }

const first_row = 5

pub fn handle_keys(edit app: App) {
  // Any key that isn't part of a number ends it, including those that leave this screen.
  ui.intercept_keys(event => {
    if event is not :key(:char('0'..='9' | '.' | ',') | :backspace, _) { app.end_number() }
    false
  })

  field = app.forecast_cursor.field
  if ui.is_pressed(:up) { app.move_in_forecast(-1, field) }
  if ui.is_pressed(:down) or ui.is_pressed(:enter) { app.move_in_forecast(1, field) }
  if ui.is_pressed(:left) { app.move_in_forecast(0, :customers) }
  if ui.is_pressed(:right) { app.move_in_forecast(0, :basket) }
  for digit in 0..10 {
    if ui.is_pressed(:char(Char(u8(48 + digit)))) { app.type_digit(digit) }
  }

  if ui.is_pressed(:char('.')) or ui.is_pressed(:char(',')) { app.refuse_fraction() }
  if ui.is_pressed(:backspace) { app.erase_digit() }
  if ui.is_pressed(:char('+')) or ui.is_pressed(:char('=')) { app.adjust_entry(1) }
  if ui.is_pressed(:char('-')) { app.adjust_entry(-1) }
  if ui.is_pressed(:char('n')) { app.day_number += 1 }
  if ui.is_pressed(:char('N')) { app.go_back_a_day() }
  if ui.is_pressed(:char('p')) { app.screen = :plan }
  if ui.is_pressed(:char('r')) { app.run_day() }
}

pub fn paint(edit frame: Frame, app: App) {
  draw.title_bar(edit frame, "Forecast for day {app.day_number}")
  frame.put(1, 2, "How many come in each hour, and how many items do they buy?", draw.plain)
  frame.put(3, first_row - 1, "Hour   Customers   Typical basket   Items to scan", draw.strong)
  for hour in 0..clock.open_hours { paint_hour(edit frame, app, hour) }

  total_row = first_row + clock.open_hours
  draw.right(edit frame, 7, total_row, "Day", draw.strong)
  draw.right(edit frame, 18, total_row, app.forecast.customers().with_commas(), draw.strong)

  draw.key_row(edit frame, 2, [
    ("↑↓←→", "move"),
    ("0-9", "type a number"),
    ("+ -", "adjust"),
    ("n", "next day, with other shoppers"),
  ])
  draw.key_row(edit frame, 1, [("N", "previous day"), ("r", "run the day"), ("p", "plan")])
}

fn paint_hour(edit frame: Frame, app: App, hour: Hour) {
  row = first_row + hour
  cursor = app.forecast_cursor
  draw.right(edit frame, 7, row, clock.time_of_day(hour * clock.hour), draw.faint)
  for field in Field.all {
    is_chosen = cursor.hour == hour and cursor.field == field
    number = "{app.forecast.get(hour, field)}".pad_start(3)
    end = if field is :customers { 19 } else { 36 }
    if is_chosen {
      draw.right(edit frame, end, row, "[{number}]", draw.chosen)
    } else {
      draw.right(edit frame, end - 1, row, number)
    }
  }

  items = app.forecast.hours[hour].items()
  frame.put(39, row, draw.bar(items, app.forecast.most_items(), 32), draw.accent)
  frame.append(" {items.with_commas()}", draw.faint)
}
