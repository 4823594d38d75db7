// The table of runs, at the foot of both of the report's pages.
import extra/tui { Frame }
import ./app { App }
import ./draw

pub const top = 14

// `figures` gives the row for the run at a position. The table scrolls to keep the shown run in
// sight.
pub fn paint(edit frame: Frame, app: App, titles: Str, figures: fn(Size) -> Text) {
  draw.heading(edit frame, top, "Runs with the same shoppers")
  frame.put(0, top + 1, " Run  {titles}", draw.faint)
  room = max(frame.rows - 3 - (top + 2), 1)
  first = max(min(app.shown_run, app.runs.size - room), 0)
  for position in first..min(first + room, app.runs.size) {
    frame.put(
      0,
      top + 2 + position - first,
      " {"{position + 1}".pad_start(3)}  {figures(position)}",
      if position == app.shown_run { draw.chosen } else { draw.plain },
    )
  }
}
