// Shows the current screen, and handles the keys that work on all of them.
import extra/term_ui as ui
import extra/tui { Frame }
import ./app { App }
import ./draw
import ./floor_screen
import ./forecast_screen
import ./help_screen
import ./plan_screen
import ./report_screen

const min_columns = 80
const min_rows = 24

// This runs again after every key or timer, so it changes the state only inside a handler.
pub fn show(edit app: App) {
  // A notice lasts until the next key.
  ui.intercept_keys(_ => {
    app.notice.clear()
    false
  })

  ui.with_size((columns, rows) => {
    if columns >= min_columns and rows >= min_rows { return show_in_full(edit app) }
    ui.text(
      "The shop needs a terminal of {min_columns} by {min_rows}. Enlarge it, or press q to quit."
    )
    if ui.is_pressed(:char('q')) { ui.quit() }
  })
}

// The floor's clock is among its keys, so the day waits while anything is in front of it.
fn show_in_full(edit app: App) {
  match app.overlay {
    none => handle_keys(edit app)
    some(:help | :money_help) => help_screen.handle_keys(edit app)
    some(:ask_to_quit) => if is_confirmed(edit app, "Quit? Nothing is saved.") { ui.quit() }
    some(:ask_to_stop) => if is_confirmed(edit app, "Stop this day and go back to the plan?") {
      app.stop_day()
    }
    some(:ask_to_start_table) => {
      if is_confirmed(edit app, "Run day {app.day_number} and start a new table?") { app.run_day() }
    }
  }

  ui.canvas((edit frame) => paint(edit frame, app))
}

fn handle_keys(edit app: App) {
  match app.screen {
    :forecast => forecast_screen.handle_keys(edit app)
    :plan => plan_screen.handle_keys(edit app)
    :floor => floor_screen.handle_keys(edit app)
    :report => report_screen.handle_keys(edit app)
  }

  if ui.is_pressed(:char('?')) { app.overlay = :help }
  if ui.is_pressed(:char('q')) { app.overlay = :ask_to_quit }
}

fn is_confirmed(edit app: App, question: Str) -> Bool {
  var is_yes = false
  ui.dialog("confirm", question, () => {
    is_yes = ui.is_pressed(:char('y'), help: "yes")
    if is_yes or ui.is_pressed(:char('n'), help: "no") or ui.is_pressed(:escape) {
      app.overlay = none
    }

    ui.key_help()
  })

  is_yes
}

fn paint(edit frame: Frame, app: App) {
  if app.overlay is some(:help) { return help_screen.paint(edit frame) }
  if app.overlay is some(:money_help) { return help_screen.paint_money(edit frame) }
  match app.screen {
    :forecast => forecast_screen.paint(edit frame, app)
    :plan => plan_screen.paint(edit frame, app)
    :floor => floor_screen.paint(edit frame, app.floor else panic("no day is running"))
    :report => report_screen.paint(edit frame, app)
  }

  // Each screen ends with its last row of keys.
  draw.append_key(edit frame, "?", "help")
  draw.append_key(edit frame, "q", "quit")
  if app.screen is :floor {
    floor_screen.paint_notice(edit frame, app.notice)
  } else {
    frame.put(1, frame.rows - 3, app.notice, draw.warning)
  }
}
