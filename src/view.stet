// Shows the current screen, and handles the keys that work on all of them.
import extra/term_ui as ui
import ./app { App }
import ./draw
import ./floor_screen
import ./forecast_screen
import ./plan_screen
import ./report_screen

// This runs again after every key or timer, so it changes the state only inside a handler.
pub fn show(edit app: App) {
  // A notice lasts until the next key.
  ui.intercept_keys(_ => {
    app.notice.clear()
    false
  })

  match app.screen {
    :forecast => forecast_screen.handle_keys(edit app)
    :plan => plan_screen.handle_keys(edit app)
    :report => report_screen.handle_keys(edit app)
    :floor => floor_screen.handle_keys(edit app)
  }

  if ui.is_pressed(:char('q')) { ui.quit() }

  ui.canvas((edit frame) => {
    match app.screen {
      :forecast => forecast_screen.paint(edit frame, app)
      :plan => plan_screen.paint(edit frame, app)
      :report => report_screen.paint(edit frame, app)
      :floor => floor_screen.paint(edit frame, app.floor else panic("no day is running"))
    }

    frame.put(1, frame.rows - 3, app.notice, draw.warning)
  })
}
