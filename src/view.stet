// Shows the current screen, and handles the keys that work on all of them.
import extra/term_ui as ui
import ./app { App }
import ./draw
import ./forecast_screen

// This runs again after every key or timer, so it changes the state only inside a handler.
pub fn show(edit app: App) {
  // A notice lasts until the next key.
  ui.intercept_keys(_ => {
    app.notice.clear()
    false
  })

  forecast_screen.handle_keys(edit app)
  if ui.is_pressed(:char('q')) { ui.quit() }

  ui.canvas((edit frame) => {
    forecast_screen.paint(edit frame, app)
    frame.put(1, frame.rows - 3, app.notice, draw.warning)
  })
}
