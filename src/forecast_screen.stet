// The screen on which the manager enters each hour's customers and typical basket.
import extra/term_ui as ui
import extra/tui { Frame, Style }
import ./app { App }
import ./cell { Cell }
import ./clock { Hour }
import ./draw
import ./form { Form }
import ./money { Price }

const first_row = 5
const prices_row = first_row + clock.open_hours + 2

// The columns just before which the cells end. The prices are below the baskets.
const customers_end = 19
const basket_end = 36

pub fn handle_keys(edit app: App) {
  // Any key that isn't part of a number ends it, including those that leave this screen. Enter
  // often follows before she has looked up, so a refused number's warning outlasts it.
  ui.intercept_keys(event => {
    if event is :key(:enter, _) and app.form.refusal() is some(refusal) { app.warn_of(refusal) }
    if event is not :key(:char('0'..='9' | '.' | ',') | :backspace, _) { app.form.end_number() }
    false
  })

  handle_number_keys(edit app)
  if ui.is_pressed(:up) { app.form.move_by_rows(-1) }
  if ui.is_pressed(:down) or ui.is_pressed(:enter) { app.form.move_by_rows(1) }
  if ui.is_pressed(:left) { app.form.move_to_field(:customers) }
  if ui.is_pressed(:right) { app.form.move_to_field(:basket) }
  for price in Price.all {
    if ui.is_pressed(:char(key_of(price))) { app.form.move_to_price(price) }
  }

  if ui.is_pressed(:char('n')) { app.day_number += 1 }
  if ui.is_pressed(:char('N')) { app.go_back_a_day() }
  if ui.is_pressed(:char('p')) { app.screen = :plan }
  if ui.is_pressed(:char('c')) { app.show_report() }
  if ui.is_pressed(:char('r')) { app.run_day() }
}

table key_of(price: Price) -> Char {
  :wage   => 'w'
  :margin => 'm'
}

fn handle_number_keys(edit app: App) {
  for key in "0123456789.".chars {
    if ui.is_pressed(:char(key)) { app.type_in_form(key) }
  }

  if ui.is_pressed(:char(',')) { app.type_in_form('.') }
  if ui.is_pressed(:backspace) { app.form.erase() }
  if ui.is_pressed(:char('+')) or ui.is_pressed(:char('=')) { app.adjust_in_form(1) }
  if ui.is_pressed(:char('-')) { app.adjust_in_form(-1) }
}

pub fn paint(edit frame: Frame, app: App) {
  draw.title_bar(edit frame, "Forecast for day {app.day_number}")
  frame.put(1, 2, "How many come in each hour, and how many items do they buy?", draw.plain)
  frame.put(3, first_row - 1, "Hour   Customers   Typical basket   Items to scan", draw.strong)
  for hour in 0..clock.open_hours { paint_hour(edit frame, app.form, hour) }

  total_row = first_row + clock.open_hours
  draw.right(edit frame, 7, total_row, "Day", draw.strong)
  draw.right(edit frame, 18, total_row, app.forecast().customers().with_commas(), draw.strong)
  for price in Price.all { paint_price(edit frame, app.form, price) }

  draw.key_row(edit frame, 2, [
    ("↑↓←→", "move"),
    ("0-9", "type a number"),
    ("+ -", "adjust"),
    ("n", "next day, with other shoppers"),
  ])
  draw.key_row(edit frame, 1, [
    ("N", "previous day"),
    ("r", "run the day"),
    ("p", "plan"),
    ("c", "closing report"),
  ])
}

fn paint_hour(edit frame: Frame, shown: Form, hour: Hour) {
  row = first_row + hour
  draw.right(edit frame, 7, row, clock.time_of_day(hour * clock.hour), draw.faint)
  paint_cell(edit frame, customers_end, row, shown, :demand(hour, :customers), width: 3)
  paint_cell(edit frame, basket_end, row, shown, :demand(hour, :basket), width: 3)
  expected = shown.numbers.forecast
  items = expected.hours[hour].items()
  frame.put(39, row, draw.bar(items, expected.most_items(), 32), draw.accent)
  frame.append(" {items.with_commas()}", draw.faint)
}

fn paint_price(edit frame: Frame, shown: Form, price: Price) {
  row = prices_row + Int(price)
  frame.put(3, row, "{key_of(price)}", draw.key)
  frame.append(" {price.title}", draw.plain)
  paint_cell(edit frame, basket_end, row, shown, :price(price), width: 5)
}

fn paint_cell(edit frame: Frame, end: Int, row: Int, shown: Form, painted: Cell, width: Size) {
  number = shown.numbers.text(painted).pad_start(width)
  if painted != shown.cell() { return draw.right(edit frame, end - 1, row, number) }
  draw.right(edit frame, end, row, "[{number}]", draw.chosen)

  // The decimals are faint until they're typed, or nothing would show that a point was taken.
  untyped = number.last_bytes(shown.untyped())
  draw.right(edit frame, end - 1, row, untyped, Style { reverse: true, dim: true })
}
