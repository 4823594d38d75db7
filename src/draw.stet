// The styles and small drawings that the screens share.
import extra/tui { Frame, Style }

pub const plain = Style {}
pub const faint = Style { dim: true }
pub const strong = Style { bold: true }
pub const accent = Style { color: :cyan }
pub const chosen = Style { reverse: true, bold: true }
pub const warning = Style { color: :yellow }

// Writes text that ends just before the column `end`.
pub fn right(edit frame: Frame, end: Int, row: Int, text: Str, style: Style = plain) {
  frame.put(end - text.char_count(), row, text, style)
}

// The top row of every screen.
pub fn title_bar(edit frame: Frame, title: Str) {
  frame.put(0, 0, " Open Another Register ", chosen)
  frame.append("  {title}", strong)
}

// A bar that's `width` cells long when `value` is `full`. Only zero draws nothing.
pub fn bar(value: Int, full: Int, width: Int) -> Text {
  if value == 0 { "" } else { "■".repeat((value * width).ceil_div(full)) }
}

// Lists keys with what they do, on the last rows of the screen.
pub fn key_row(edit frame: Frame, rows_from_bottom: Int, keys: [(Str, Str)]) {
  frame.put(0, frame.rows - rows_from_bottom, " ", plain)
  for (key, action) in keys {
    frame.append(key, Style { color: :cyan, bold: true })
    frame.append(" {action}  ", plain)
  }
}

expect bar(0, 0, 4) == "" and bar(1, 100, 4) == "■" and bar(100, 100, 4) == "■■■■"
