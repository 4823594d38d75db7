// Draws each checkout on a row, with its line stretching away to the right. A shopper is drawn as
// the number of items in their basket.
import extra/tui { Frame, Style }
import ./clock
import ./crowd { Visit }
import ./day { Day }
import ./draw
import ./layout { Kiosk, Line, Register, Station, kiosk_count, register_count }
import ./layout_bar
import ./posts

pub const kiosk_letters: [Str; kiosk_count] = ["A", "B", "C"]

const status_column = 9
const limit_column = 28
const basket_column = 32
const line_column = 38

pub fn paint(edit frame: Frame, top: Int, today: Day) {
  draw.heading(edit frame, top, "Lines")
  frame.append(" ", draw.plain)
  layout_bar.append(edit frame, today.layout)
  var stations = List<Station>()
  for number in 0..register_count {
    paint_register(edit frame, top + 1 + stations.size, today, number)
    stations.push(:register(number))
  }

  for number in 0..kiosk_count {
    paint_kiosk(edit frame, top + 1 + stations.size, today, number)
    stations.push(:kiosk(number))
  }

  // The rows of the open stations that each line leads to.
  var rows = Map<Line, List<Int>>()
  open = today.open_stations()
  for position, station in stations {
    if not open.has(station) { continue }
    rows.get_or_insert(today.layout.line_to(station), []).push(top + 1 + position)
  }

  for line, reached in rows { paint_line(edit frame, reached, today.standing_in(line)) }
  paint_stranded(edit frame, top + 1 + stations.size, today)
}

fn paint_register(edit frame: Frame, row: Int, today: Day, number: Register) {
  is_open = today.posts.is_open(number)
  cashier = today.workers.find_where(member => member.job == :checking(number))
  frame.put(1, row, "{number + 1}", if is_open { draw.key } else { draw.faint })
  if cashier is some(id) { frame.put(3, row, posts.names[id], draw.plain) }
  if today.layout.is_express(number) {
    frame.put(limit_column, row, "≤{today.layout.express_limit}", draw.accent)
  }

  status = match (is_open, cashier) {
    (true, some(_)) => ""
    (true, none) => "opening"
    (false, some(_)) => "closing"
    (false, none) => "closed"
  }

  frame.put(status_column, row, status, draw.faint)
  paint_payer(edit frame, row, today, :register(number), is_open)
}

fn paint_kiosk(edit frame: Frame, row: Int, today: Day, number: Kiosk) {
  is_on = number < today.layout.kiosks
  frame.put(1, row, "{kiosk_letters[number]} self", if is_on { draw.plain } else { draw.faint })
  if not is_on { frame.put(status_column, row, "off", draw.faint) }
  paint_payer(edit frame, row, today, :kiosk(number), is_on)
}

// Shows the items that are left to scan, and any stall with how long it has lasted.
fn paint_payer(edit frame: Frame, row: Int, today: Day, station: Station, is_open: Bool) {
  at = today.payer_at(station) else {
    if is_open { frame.put(basket_column, row, "[   ]", draw.faint) }
    return
  }

  checkout = today.checkout_of(at)
  left = checkout.unscanned(today.crowd.inside[at].visit.cart.items)
  frame.put(
    basket_column,
    row,
    if left == 0 { "[pay]" } else { "[{"{left}".pad_start(3)}]" },
    draw.strong,
  )
  stall = checkout.stall else return
  text = "{stall.trouble.title} {clock.span(today.now - stall.since)}"
  if checkout.calling_since() is none {
    frame.put(status_column, row, text, draw.warning)
  } else {
    frame.put(3, row, "HELP! {text}", draw.alarm)
  }
}

// A bracket joins the rows that share this line, and the line stands on the first of them.
fn paint_line(edit frame: Frame, rows: [Int], waiting: [Visit]) {
  first = rows[0]
  last = rows[rows.size - 1]
  for row in first..=last {
    joint = if first == last {
      "──"
    } else if row == first {
      "─┬"
    } else if row == last {
      "─┘"
    } else if rows.has(row) {
      "─┤"
    } else {
      " │"
    }

    frame.put(line_column - 1, row, joint, draw.faint)
  }

  paint_baskets(edit frame, first, waiting)
}

fn paint_stranded(edit frame: Frame, row: Int, today: Day) {
  stranded = today.standing_in(none)
  if stranded.is_empty() { return }
  frame.put(3, row, "No open line for these shoppers:", draw.bad)
  paint_baskets(edit frame, row, stranded)
}

// A basket turns from green to red as its owner's patience runs out.
fn paint_baskets(edit frame: Frame, row: Int, waiting: [Visit]) {
  var column = line_column + 1
  for position, visit in waiting {
    basket = "{visit.cart.items}".pad_start(2)
    if column + 1 + basket.size > frame.columns - 6 {
      return frame.put(column, row, " +{waiting.size - position}", draw.bad)
    }

    percent_spent = 100 * visit.waited / visit.habits.patience
    style = draw.by_severity(percent_spent, 40, 75)
    mark = if percent_spent >= 75 { "!" } else if visit.switches > 0 { "»" } else { " " }
    frame.put(column, row, mark, style)
    frame.append(basket, Style { ..style, reverse: true })
    column += 1 + basket.size
  }
}
