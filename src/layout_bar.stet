// A row that shows the layout and the keys that change it, both in the plan and on the floor.
import extra/term_ui as ui
import extra/tui { Frame }
import ./draw
import ./layout { Layout }

const limit_step = 5

// Returns the layout that a key asks for. Each key goes round its choices, and its capital goes the
// other way.
pub fn handle_keys(current: Layout) -> Layout? {
  if ui.is_pressed(:char('m')) {
    return Layout { ..current, is_merged: not current.is_merged }
  }

  if step_from_keys('e', 'E') is some(step) {
    lanes = (current.express_lanes + step).floor_mod(layout.max_express_lanes + 1)
    return Layout { ..current, express_lanes: lanes }
  }

  if step_from_keys('l', 'L') is some(step) {
    next = current.express_limit + step * limit_step
    other_end = if step > 0 { limit_step } else { layout.max_express_limit }
    return Layout { ..current, express_limit: layout.ExpressLimit.of(next) else other_end }
  }

  if step_from_keys('k', 'K') is some(step) {
    return Layout { ..current, kiosks: (current.kiosks - step).floor_mod(layout.kiosk_count + 1) }
  }

  none
}

fn step_from_keys(forward: Char, back: Char) -> Int? {
  if ui.is_pressed(:char(forward)) { 1 } else if ui.is_pressed(:char(back)) { -1 } else { none }
}

table express_text(lanes: layout.ExpressLanes) -> Str {
  0    => "no express"
  1    => "express at 4"
  else => "express at 3, 4"
}

// Writes on from where the last text ended.
pub fn append(edit frame: Frame, shown: Layout) {
  draw.append_key(edit frame, "m", if shown.is_merged { "merged line" } else { "separate lines" })
  draw.append_key(edit frame, "e", express_text(shown.express_lanes))
  draw.append_key(edit frame, "l", "limit {shown.express_limit}")
  draw.append_key(edit frame, "k", "self-checkouts: {shown.kiosks}")
}
