// The report's second page: what one run earned and cost, above a table that prices all the runs.
import extra/tui { Frame, Style }
import ./clock
import ./draw
import ./money { Accounts, Money, Prices }
import ./posts
import ./report { Report }
import ./runs { Runs }
import ./runs_table

const lists_row = 2
const result_row = 9
const returned_row = 13
const pay_column = 51

// The columns just before which the figures end.
const items_end = 31
const margin_end = 46
const time_end = 68
const pay_end = 79

pub fn paint(edit frame: Frame, finished: Runs, prices: Prices) {
  priced = finished.reports.map(run => Accounts.of(run, prices))
  shown = finished.shown_report()
  draw.title_bar(edit frame, "Money for {finished.shown_title()}")
  frame.put(1, 1, "At a wage of {prices.wage} an hour, ", draw.plain)
  frame.append("and a margin of {prices.margin} on an item", draw.plain)
  paint_items(edit frame, shown, prices)
  paint_pay(edit frame, shown, priced[finished.shown])
  paint_result(edit frame, shown, priced[finished.shown])
  paint_returned(edit frame, shown)
  paint_runs(edit frame, finished, priced)
}

fn paint_items(edit frame: Frame, shown: Report, prices: Prices) {
  draw.heading(edit frame, lists_row, "What shoppers came for")
  draw.right(edit frame, items_end, lists_row + 1, "Items", draw.faint)
  draw.right(edit frame, margin_end, lists_row + 1, "Margin", draw.faint)
  lines: [(Str, Int, Style); 4] = [
    ("Sold", shown.items_sold, draw.plain),
    ("Left in carts", shown.items_left_in_carts, draw.plain),
    ("Missed on shelves", shown.items_missed(), draw.plain),
    ("Total", shown.items_wanted(), draw.strong),
  ]

  for position, (title, items, style) in lines {
    row = lists_row + 2 + position
    paint_amount(edit frame, row, title, prices.margin_on(items), style)
    draw.right(edit frame, items_end, row, items.with_commas(), style)
  }
}

fn paint_amount(edit frame: Frame, row: Int, title: Str, amount: Money, style: Style = draw.plain) {
  frame.put(1, row, title, style)
  draw.right(edit frame, margin_end, row, money.text(amount), style)
}

fn paint_pay(edit frame: Frame, shown: Report, accounts: Accounts) {
  frame.put(pay_column - 1, lists_row, " Staff ", draw.strong)
  draw.right(edit frame, time_end, lists_row + 1, "Paid time", draw.faint)
  draw.right(edit frame, pay_end, lists_row + 1, "Pay", draw.faint)
  var lines: List<(Str, Int, Money, Style)> = []
  for id, name in posts.names {
    lines.push((name, shown.paid_minutes[id], accounts.pay[id], draw.plain))
  }

  lines.push(("Total", shown.paid_minutes.sum(), accounts.wages, draw.strong))
  for position, (name, minutes, pay, style) in lines {
    row = lists_row + 2 + position
    frame.put(pay_column, row, name, style)
    draw.right(edit frame, time_end, row, clock.hours_and_minutes(minutes), style)
    draw.right(edit frame, pay_end, row, money.text(pay), style)
  }
}

fn paint_result(edit frame: Frame, shown: Report, accounts: Accounts) {
  cases = shown.cases_to_refill().with_noun("case", "cases")
  style = Style { ..(if accounts.result < 0 { draw.bad } else { draw.good }), bold: true }
  paint_amount(edit frame, result_row, "Margin on the items sold", accounts.margin_made)
  paint_amount(edit frame, result_row + 1, "Less the wages", accounts.wages)
  paint_amount(edit frame, result_row + 2, "Less the refill of {cases}", accounts.refill)
  paint_amount(edit frame, result_row + 3, "Result", accounts.result, style)
}

fn paint_returned(edit frame: Frame, shown: Report) {
  returned = shown.items_returned().with_noun("item", "items")
  frame.put(
    1,
    returned_row,
    "{returned} from abandoned carts went back on the shelves.",
    draw.plain,
  )
}

fn run_columns(orders: Str, figures: [Text]) -> Text {
  orders.pad_start(6) + figures.map(figure => figure.pad_start(14)).join("")
}

fn paint_runs(edit frame: Frame, finished: Runs, priced: [Accounts]) {
  proved require not priced.is_empty()

  best = money.best_of(priced)
  titles: List<Text> = ["Paid time", "Wages", "Margin lost", "Result"]
  runs_table.paint(edit frame, finished, run_columns("Orders", titles), position => {
    (run, accounts) = (finished.reports[position], priced[position])
    figures: List<Text> = [
      clock.hours_and_minutes(run.paid_minutes.sum()),
      money.text(accounts.wages),
      money.text(accounts.margin_lost),
      money.text(accounts.result),
    ]

    run_columns("{run.orders_given}", figures) + if position == best { "  ◂ best" } else { "" }
  })

  // The marked row may have scrolled out of sight.
  draw.right(edit frame, frame.columns - 1, runs_table.top, " Run {best + 1} is best ", draw.strong)
}
