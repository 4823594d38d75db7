// The styles and small drawings that the screens share.
import extra/tui { Frame, Style }
import ./crowd { Tally }

pub const plain = Style {}
pub const faint = Style { dim: true }
pub const strong = Style { bold: true }
pub const accent = Style { color: :cyan }
pub const chosen = Style { reverse: true, bold: true }
pub const key = Style { color: :cyan, bold: true }
pub const good = Style { color: :green }
pub const warning = Style { color: :yellow }
pub const bad = Style { color: :red }
pub const alarm = Style { color: :red, reverse: true, bold: true }

pub fn by_severity(value: Int, warning_from: Int, bad_from: Int) -> Style {
  if value >= bad_from { bad } else if value >= warning_from { warning } else { good }
}

// Writes text that ends just before the column `end`.
pub fn right(edit frame: Frame, end: Int, row: Int, text: Str, style: Style = plain) {
  frame.put(end - text.char_count(), row, text, style)
}

// The top row of every screen.
pub fn title_bar(edit frame: Frame, title: Str) {
  frame.put(0, 0, " Open Another Register ", chosen)
  frame.append("  {title}", strong)
}

// A rule across the screen, with a title.
pub fn heading(edit frame: Frame, row: Int, title: Str) {
  frame.put(0, row, "─".repeat(frame.columns), faint)
  frame.put(0, row, " {title} ", strong)
}

pub fn tally(edit frame: Frame, row: Int, counts: Tally) {
  frame.put(1, row, "{counts.entered.with_commas()} entered", strong)
  frame.append(" = {counts.inside.with_commas()} inside + ", plain)
  frame.append("{counts.served.with_commas()} served", good)
  frame.append(" + ", plain)
  lost = counts.gone_without_buying
  frame.append("{lost.with_commas()} gone without buying", if lost > 0 { bad } else { plain })
}

// A bar that's `width` cells long when `value` is `full`. Only zero draws nothing.
pub fn bar(value: Int, full: Int, width: Int) -> Text {
  if value == 0 { "" } else { "■".repeat((value * width).ceil_div(full)) }
}

// Lists keys with what they do, on the last rows of the screen.
pub fn key_row(edit frame: Frame, rows_from_bottom: Int, keys: [(Str, Str)]) {
  frame.put(0, frame.rows - rows_from_bottom, " ", plain)
  for (name, action) in keys { append_key(edit frame, name, action) }
}

pub fn append_key(edit frame: Frame, name: Str, action: Str) {
  frame.append(name, key)
  frame.append(" {action}  ", plain)
}

expect bar(0, 0, 4) == "" and bar(1, 100, 4) == "■" and bar(100, 100, 4) == "■■■■"
