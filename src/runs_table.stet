// The table of runs, at the foot of both of the report's pages.
import extra/tui { Frame }
import ./draw
import ./runs { Runs }

pub const top = 14

// `figures` gives the row for the run at a position. The table scrolls to keep the shown run in
// sight.
pub fn paint(edit frame: Frame, finished: Runs, titles: Str, figures: fn(Size) -> Text) {
  draw.heading(edit frame, top, "Runs with the same shoppers")
  frame.put(0, top + 1, " Run  {titles}", draw.faint)
  room = max(frame.rows - 3 - (top + 2), 1)
  first = max(min(finished.shown, finished.reports.size - room), 0)
  for position in first..min(first + room, finished.reports.size) {
    frame.put(
      0,
      top + 2 + position - first,
      " {"{position + 1}".pad_start(3)}  {figures(position)}",
      if position == finished.shown { draw.chosen } else { draw.plain },
    )
  }
}
