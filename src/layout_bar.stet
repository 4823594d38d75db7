// A row that shows the layout and the keys that change it, both in the plan and on the floor.
import extra/term_ui as ui
import extra/tui { Frame }
import ./draw
import ./layout { Layout }

const limit_step = 5

// Returns the layout that a key asks for. Each key goes round its choices.
pub fn handle_keys(current: Layout) -> Layout? {
  if ui.is_pressed(:char('m')) {
    return Layout { ..current, is_merged: not current.is_merged }
  }

  if ui.is_pressed(:char('e')) {
    return Layout {
      ..current,
      express_lanes: (current.express_lanes + 1) % (layout.max_express_lanes + 1),
    }
  }

  if ui.is_pressed(:char('l')) {
    next = current.express_limit + limit_step
    return Layout { ..current, express_limit: layout.ExpressLimit.of(next) else limit_step }
  }

  if ui.is_pressed(:char('k')) {
    return Layout { ..current, kiosks: (current.kiosks - 1).floor_mod(layout.kiosk_count + 1) }
  }

  none
}

table express_text(lanes: layout.ExpressLanes) -> Str {
  0    => "no express"
  1    => "express at 4"
  else => "express at 3, 4"
}

// Writes on from where the last text ended.
pub fn append(edit frame: Frame, shown: Layout) {
  draw.append_key(edit frame, "m", if shown.is_merged { "merged line" } else { "separate lines" })
  draw.append_key(edit frame, "e", express_text(shown.express_lanes))
  draw.append_key(edit frame, "l", "limit {shown.express_limit}")
  draw.append_key(edit frame, "k", "self-checkouts: {shown.kiosks}")
}
