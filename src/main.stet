// register
//
// Runs the shop on the terminal until the manager quits.
import cli
import io
import screen_io { ScreenIo }
import terminal
import extra/term_ui as ui
import ./app { App }
import ./day { Day }
import ./shelves { Shelf }
import ./shoppers { Luck }
import ./view

// Nobody gets a turn outside of a second, and no worker's job is done outside of their turn.
claim never uses Day.work except [Day.step]
claim never uses Day.run_register except [Day.work]
claim never uses Day.sorted_out except [Day.work]
claim never uses Shelf.add_case except [Day.work]

// Goods only go back on a shelf as their shopper leaves.
claim never uses Shelf.put_back except [Day.see_out]

// Nothing else reads a shopper's luck, and these two are proved to give none of it away early.
claim never uses Luck.at except [Day.scan, Day.sorted_out]

// Tries line layouts, express lanes and staff breaks against a grocery's day of shoppers.
data Options is cli.Cli {}

// How long the program has to finish after a signal such as SIGTERM.
const time_to_stop = 5s

// Takes over the terminal, runs the view until it ends, and then puts the terminal back.
fn run_on_screen(edit app: App) -> ui.Ending {
  (ending, received) = terminal.full_screen(time_to_stop, screen => with ScreenIo = screen.io() {
    ui.run(edit app, (edit draft, edit provider) => with ui.View = edit provider {
      view.show(edit draft)
    })
  })

  // If a signal stopped the program, it exits by that signal once main has returned.
  if received is some(signal) { Signals.exit_with_signal(signal) }
  ending
}

fn main() -> u8 {
  _ = cli.read<Options>("register") catch e { return cli.report(e) }
  var app = App {}
  ending = run_on_screen(edit app) catch e {
    return io.report(1, "register: can't use the terminal: {e}")
  }

  match ending {
    :quit => 0
    :interrupted => 130  // as a shell reports Ctrl-C
  }
}
