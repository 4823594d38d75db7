// Explains the floor and the rules of the shop, and on a second page, shifts and money.
import extra/term_ui as ui
import extra/tui { Frame }
import ./app { App }
import ./draw

const floor_key = [
  ("[ 12]", "items left to scan at a checkout"),
  ("── 8 23", "the baskets in its line, which turn red as patience runs out"),
  ("»8", "a shopper who has switched lines"),
  ("!8", "a shopper who's about to abandon their cart"),
  ("●●●", "shoppers in an aisle, below a bar that shows its stock"),
  ("→", "the post that a worker is walking to, or has yet to set off for"),
]

const advice = [
  "Shoppers join the line that looks quickest. They can't foresee a price check.",
  "Opening a register pulls a worker from restocking, and the shelves run down.",
  "An abandoned cart's goods go back on sale if they fit, except dairy and frozen.",
  "A merged line feeds every open register that isn't an express lane.",
  "A self-checkout that calls for help stands still until a worker comes. With",
  "nobody posted there, a restocker notices after a minute and drops their work.",
  "Workers slow down after 3½ hours. A break from the floor lasts 15 minutes.",
  "An order on the floor stands until the roster next moves that worker.",
  "Every rerun meets the same shoppers, until you change the forecast.",
  "On the floor and in the plan, E, L and K go the other way from e, l and k.",
  "In the forecast, n goes on to the next day's shoppers, and N goes back a day.",
]

const shifts = [
  "In the roster, o means off. Someone who's off does nothing and takes no orders.",
  "Coming on takes a 30-second walk, except at 8:00. Going off, a worker finishes",
  "with a shopper, drops a case and leaves. Time off rests them as a break does.",
  "On the floor, o sends the picked worker home for the day, whatever the roster.",
  "Whoever is still on at 20:00 stays until the last shopper has left.",
]

const money = [
  "In the forecast, w picks the hourly wage and m the margin on an item. They take",
  "a point or a comma, change nothing on the floor, and price every run again.",
  "Each second in the shop is paid, with walks, breaks and time after 20:00. The",
  "day is rounded up to a minute, and anyone who was in gets at least three hours.",
  "The refill costs two minutes' wage for each whole case that would fit on a",
  "shelf at the end. It and each worker's pay go to the nearest cent, halves up.",
  "The result is the margin on the items sold, less the wages and the refill.",
  "The margin lost is on the items left in carts and missed on the shelves.",
  "All of an abandoned cart counts as left, even what went back on the shelves.",
  "In the report, m turns to the money page and back. It marks the best result.",
]

pub fn handle_keys(edit app: App) {
  if ui.is_pressed(:char('m')) {
    app.overlay = if app.overlay == :help { :money_help } else { :help }
  }

  if ui.is_pressed(:escape) or ui.is_pressed(:char('?')) or ui.is_pressed(:char('q')) {
    app.overlay = none
  }
}

pub fn paint(edit frame: Frame) {
  draw.title_bar(edit frame, "Help")
  draw.heading(edit frame, 2, "Reading the floor")
  for position, (mark, meaning) in floor_key {
    draw.right(edit frame, 10, 3 + position, mark, draw.key)
    frame.put(12, 3 + position, meaning, draw.plain)
  }

  paint_section(edit frame, 4 + floor_key.size, "How the shop works", advice)
  paint_keys(edit frame, "shifts and money")
}

pub fn paint_money(edit frame: Frame) {
  draw.title_bar(edit frame, "Help")
  paint_section(edit frame, 2, "Shifts", shifts)
  paint_section(edit frame, 4 + shifts.size, "Money", money)
  paint_keys(edit frame, "the floor and the shop")
}

fn paint_section(edit frame: Frame, top: Int, title: Str, lines: [Str]) {
  draw.heading(edit frame, top, title)
  for position, line in lines { frame.put(1, top + 1 + position, line, draw.plain) }
}

fn paint_keys(edit frame: Frame, other_page: Str) {
  draw.key_row(edit frame, 2, [("m", other_page)])
  draw.key_row(edit frame, 1, [("Esc", "back")])
}

expect (advice[..] + shifts[..] + money[..]).all(line => line.char_count() < 80)
