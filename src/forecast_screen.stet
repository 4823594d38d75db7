// The screen on which the manager enters each hour's customers and typical basket.
import extra/term_ui as ui
import extra/tui { Frame, Style }
import ./app { App }
import ./clock { Hour }
import ./draw
import ./forecast { Field }
import ./money { Price }

const first_row = 5
const prices_row = first_row + clock.open_hours + 2
const price_column = 29

pub fn handle_keys(edit app: App) {
  // Any key that isn't part of a number ends it, including those that leave this screen. Enter
  // often follows before she has looked up, so a refused number's warning outlasts it.
  ui.intercept_keys(event => {
    if event is :key(:enter, _) { app.repeat_refusal() }
    if event is not :key(:char('0'..='9' | '.' | ',') | :backspace, _) { app.end_number() }
    false
  })

  if app.price_cursor?.price is some(price) {
    handle_price_keys(edit app, price)
  } else {
    handle_hour_keys(edit app)
  }

  if ui.is_pressed(:left) { app.move_in_forecast(0, :customers) }
  if ui.is_pressed(:right) { app.move_in_forecast(0, :basket) }
  for price in Price.all {
    if ui.is_pressed(:char(key_of(price))) { app.move_to_price(price) }
  }

  if ui.is_pressed(:char('n')) { app.day_number += 1 }
  if ui.is_pressed(:char('N')) { app.go_back_a_day() }
  if ui.is_pressed(:char('p')) { app.screen = :plan }
  if ui.is_pressed(:char('c')) { app.show_report() }
  if ui.is_pressed(:char('r')) { app.run_day() }
}

table key_of(price: Price) -> Char {
  :wage   => 'w'
  :margin => 'm'
}

fn handle_hour_keys(edit app: App) {
  field = app.forecast_cursor.field
  if ui.is_pressed(:up) { app.move_in_forecast(-1, field) }
  if ui.is_pressed(:down) or ui.is_pressed(:enter) { app.move_in_forecast(1, field) }
  for digit in 0..10 {
    if ui.is_pressed(:char(Char(u8(48 + digit)))) { app.type_digit(digit) }
  }

  if ui.is_pressed(:char('.')) or ui.is_pressed(:char(',')) { app.refuse_fraction() }
  if ui.is_pressed(:backspace) { app.erase_digit() }
  if ui.is_pressed(:char('+')) or ui.is_pressed(:char('=')) { app.adjust_entry(1) }
  if ui.is_pressed(:char('-')) { app.adjust_entry(-1) }
}

fn handle_price_keys(edit app: App, price: Price) {
  if ui.is_pressed(:up) { app.move_from_price(price, -1) }
  if ui.is_pressed(:down) or ui.is_pressed(:enter) { app.move_from_price(price, 1) }
  for key in "0123456789.".chars {
    if ui.is_pressed(:char(key)) { app.type_in_price(key) }
  }

  if ui.is_pressed(:char(',')) { app.type_in_price('.') }
  if ui.is_pressed(:backspace) { app.erase_in_price() }
  if ui.is_pressed(:char('+')) or ui.is_pressed(:char('=')) { app.adjust_price(price, 0.01) }
  if ui.is_pressed(:char('-')) { app.adjust_price(price, -0.01) }
}

pub fn paint(edit frame: Frame, app: App) {
  draw.title_bar(edit frame, "Forecast for day {app.day_number}")
  frame.put(1, 2, "How many come in each hour, and how many items do they buy?", draw.plain)
  frame.put(3, first_row - 1, "Hour   Customers   Typical basket   Items to scan", draw.strong)
  for hour in 0..clock.open_hours { paint_hour(edit frame, app, hour) }

  total_row = first_row + clock.open_hours
  draw.right(edit frame, 7, total_row, "Day", draw.strong)
  draw.right(edit frame, 18, total_row, app.forecast.customers().with_commas(), draw.strong)
  for price in Price.all { paint_price(edit frame, app, price) }

  draw.key_row(edit frame, 2, [
    ("↑↓←→", "move"),
    ("0-9", "type a number"),
    ("+ -", "adjust"),
    ("n", "next day, with other shoppers"),
  ])
  draw.key_row(edit frame, 1, [
    ("N", "previous day"),
    ("r", "run the day"),
    ("p", "plan"),
    ("c", "closing report"),
  ])
}

fn paint_hour(edit frame: Frame, app: App, hour: Hour) {
  row = first_row + hour
  cursor = app.forecast_cursor
  draw.right(edit frame, 7, row, clock.time_of_day(hour * clock.hour), draw.faint)
  for field in Field.all {
    is_chosen = app.price_cursor is none and cursor.hour == hour and cursor.field == field
    number = "{app.forecast.get(hour, field)}".pad_start(3)
    end = if field is :customers { 19 } else { 36 }
    if is_chosen {
      draw.right(edit frame, end, row, "[{number}]", draw.chosen)
    } else {
      draw.right(edit frame, end - 1, row, number)
    }
  }

  items = app.forecast.hours[hour].items()
  frame.put(39, row, draw.bar(items, app.forecast.most_items(), 32), draw.accent)
  frame.append(" {items.with_commas()}", draw.faint)
}

fn paint_price(edit frame: Frame, app: App, price: Price) {
  row = prices_row + Int(price)
  frame.put(3, row, "{key_of(price)}", draw.key)
  frame.append(" {price.title}", draw.plain)
  number = money.text(app.prices.get(price)).pad_start(5)
  if app.price_cursor is some(entry) and entry.price == price {
    frame.put(price_column, row, "[{number}]", draw.chosen)

    // The decimals are faint until they're typed, or nothing would show that a point was taken.
    typed = number.size - entry.untyped()
    frame.put(price_column + 1 + typed, row, number[typed..], Style { reverse: true, dim: true })
  } else {
    frame.put(price_column + 1, row, number, draw.plain)
  }
}
